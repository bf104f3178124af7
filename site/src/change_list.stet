// Where the chapter differs from its original, for the writer to carry back.
import widgets/toasts

import ./changes { Change }
import ./keeping
import ./manuscript
import ./marking { Part }

live lack_of_room = if keeping.is_original_dropped {
  "There’s no room to save this chapter’s original, so its list of changes will go when you reload."
} else {
  "There’s no room to save every original, so other chapters’ changes may not be listed after a reload."
}

task warn_of_dropped_originals {
  run while keeping.is_any_original_dropped
  restart on @lack_of_room

  toasts.show(@lack_of_room, kind: :warning, duration: 15s)
}

pub view ChangeList() {
  if keeping.is_any_original_dropped { <p class="alert warning">{@lack_of_room}</p> }
  if manuscript.changes.is_empty() {
    <p class="no-changes">
      <strong>"No changes."</strong>
      "The chapter is the same as its original. What you rewrite will be listed here."
    </p>
  }
  for number, change in manuscript.changes key number row_height 150 {
    <ChangeCard change={change}/>
  }
}

view ChangeCard(change: Change) {
  live marked = marking.compare(change.was, change.now)

  <div class="change-row">
    <article class="change">
      <header><h3>"Paragraph {change.paragraph}"</h3></header>
      <dl>
        if change.after is some(sentence) {
          <dt>"After"</dt>
          <dd class="after">{sentence}</dd>
        }
        <dt>"Was"</dt>
        <dd class="was"><Wording parts={@marked.0} is_new={false}/></dd>
        <dt>"Now"</dt>
        <dd class="now"><Wording parts={@marked.1} is_new={true}/></dd>
      </dl>
    </article>
  </div>
}

view Wording(parts: List<Part>, is_new: Bool) {
  if parts.is_empty() { <i>{changes.nothing}</i> }
  for i, part in parts key i {
    if not part.is_marked {
      {part.text}
    } else if is_new {
      <ins>{part.text}</ins>
    } else {
      <del>{part.text}</del>
    }
  }
}
