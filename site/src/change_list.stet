// Where the chapter differs from its original, for the writer to carry back.
import icons { Icon }
import widgets/toasts

import ./changes { Change }
import ./editor
import ./keeping
import ./manuscript
import ./marking { Part }
import ./report
import ./revising

live lack_of_room = if keeping.is_original_dropped {
  "There’s no room to save this chapter’s original, so its list of changes will go when you reload."
} else {
  "There’s no room to save every original, so some changes may not be listed after a reload."
}

task warn_of_dropped_originals {
  run while keeping.is_any_original_dropped
  restart on @lack_of_room

  toasts.show(@lack_of_room, kind: :warning, duration: 15s)
}

action copy_changes() {
  skip if running

  if await Clipboard.write(changes.as_text(manuscript.changes)) {
    toasts.show("Copied the changes.", kind: :success)
  } else {
    toasts.show("This browser wouldn’t copy them.", kind: :error)
  }
}

pub view ChangeList() {
  if keeping.is_any_original_dropped { <p class="alert warning">{@lack_of_room}</p> }
  <p class="glow">
    "The glow was " <b>{manuscript.original_glow}</b> " in the original, and is "
    <b>{report.glow(manuscript.cave, manuscript.runs)}</b> " now."
  </p>
  if manuscript.changes.is_empty() {
    <p class="no-changes">
      <strong>"No changes."</strong>
      "The chapter is the same as its original. What you rewrite will be listed here."
    </p>
  } else {
    <div class="actions">
      <button class="small" on.click={copy_changes()}>"Copy the changes"</button>
      <button class="small" on.click={revising.carry_over()}>"I've carried these over"</button>
    </div>
  }
  for i, change in manuscript.changes key i row_height 150 {
    <ChangeCard number={i + 1} change={change}/>
  }
}

view ChangeCard(number: Int, change: Change) {
  live marked = marking.compare(change.was, change.now)

  fn open() {
    editor.open(change.segments.from, count: change.segments.size())
  }

  <div class="change-row">
    <article class="change" aria-current={manuscript.chosen.overlaps(change.segments)}>
      <header>
        <h3>"Paragraph {change.paragraph}"</h3>
        <button
          class="ghost small"
          aria-label="Put back change {number}"
          on.click={revising.put_back(change)}
        >
          <Icon name={icons.undo_2}/>"Put back"
        </button>
      </header>
      <dl>
        if change.after is some(sentence) {
          <dt>"After"</dt>
          <dd class="after">{sentence}</dd>
        }
        <dt>"Was"</dt>
        <dd class="was"><Wording parts={@marked.0} is_new={false}/></dd>
        <dt>"Now"</dt>
        <dd class="now">
          if change.segments.size() > 0 {
            <button class="plain" on.click={open()}>
              <Wording parts={@marked.1} is_new={true}/>
            </button>
          } else {
            <Wording parts={@marked.1} is_new={true}/>
          }
        </dd>
      </dl>
    </article>
  </div>
}

view Wording(parts: List<Part>, is_new: Bool) {
  if parts.is_empty() { <i>{changes.nothing}</i> }
  for i, part in parts key i {
    if not part.is_marked {
      {part.text}
    } else if is_new {
      <ins>{part.text}</ins>
    } else {
      <del>{part.text}</del>
    }
  }
}
