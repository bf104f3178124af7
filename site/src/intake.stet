// The ways for a chapter to come in: through the dialog, as a file, or pasted straight onto the
// page.
import icons { Icon }
import uploads
import widgets/dialog
import widgets/toasts

import ./arrivals
import ./chapters { Chapter }
import ./dialog_field
import ./field_undo { TextArea }
import ./keeping
import ./manuscript
import ./offer
import ./report
import ./shelf

fn start_from_current() {
  dialog_field.copy_chapter()
  Window.focus("chapter")

  // The caret is at the end, but a field that has just been replaced shows its top.
  Window.scroll("chapter", 0, Int(i32.max_value()))
}

pub fn paste(event: TextEvent) {
  // Formatted text may come with a picture of itself, but a file's text is only its name.
  is_file = not event.files.is_empty() and event.html.is_empty()
  if event.in_text_field or event.text.is_empty() or is_file { return }
  event.stop_propagation()
  if bring_in(event.text) {
    toasts.show("Growing what you pasted. Undo brings back the last chapter.")
  }
}

pub action open_files(files: List<File>) {
  queue if running

  file = files.first() else return
  text = await Files.read_text(file)
  if text is some(plain) and not plain.has(0) {
    _ = bring_in(plain)
  } else {
    toasts.show(
      "{Files.name(file)} isn’t plain text. Copy its words and paste them instead.",
      kind: :error,
    )
  }
}

fn bring_in(text: Str, source: Chapter? = none) -> Bool {
  is_in = arrivals.bring_in(text, source)
  if is_in {
    dialog_field.close()
  } else {
    toasts.show("There are no words in that.", kind: :warning)
  }

  is_in
}

fn grow_contents() {
  typed = copy dialog_field.contents
  if bring_in(typed.text, source: typed.source()) { dialog_field.clear() }
}

fn bring_back(text: Text) {
  arrivals.bring_back(text)
  dialog_field.close()
}

task offer_line_breaks {
  run while offer.is_standing
  restart on arrivals.count

  notice = "Some of your lines were joined."
  if await toasts.show_with_button(notice, "Keep my line breaks", duration: 0s) {
    arrivals.keep_line_breaks()
  } else {
    offer.withdraw()
  }
}

pub view ChapterDialog() {
  if dialog_field.is_open {
    <dialog.Dialog class="intake" aria-labelledby="intake-title" on.close={dialog_field.close()}>
      <form on.submit={grow_contents()}>
        <h2 id="intake-title">"Grow a cave from your writing"</h2>
        <TextArea
          id="chapter"
          class="chapter"
          autofocus
          aria-label="Your chapter"
          placeholder="Paste a chapter here. It stays in this browser, and isn’t sent anywhere."
          text={dialog_field.contents.text}
          on.input={dialog_field.retype(value)}
        />
        <div class="row">
          <uploads.FileButton
            class="ghost small"
            accept=".txt,.md,text/plain"
            multiple={false}
            on.files={open_files(value)}
          >
            <Icon name={icons.file_text}/>"Open a text file"
          </uploads.FileButton>
          if dialog_field.contents.text.is_empty() {
            <button type="button" class="ghost small" on.click={start_from_current()}>
              <Icon name={icons.pencil}/>"Edit the current text"
            </button>
            <button type="button" class="ghost small" on.click={_ = bring_in(shelf.sample)}>
              <Icon name={icons.book_open}/>"Use the sample"
            </button>
          }
        </div>
        if not arrivals.earlier.is_empty() { <EarlierChapters/> }
        if dialog_field.contents.is_behind(manuscript.text) {
          <p class="alert warning" role="alert">
            "The chapter has changed since you copied it. Growing this takes out your later changes."
          </p>
        }
        <footer>
          <button type="button" on.click={dialog_field.close()}>"Close"</button>
          <button class="primary" disabled={dialog_field.contents.text.is_blank()}>
            "Grow it"
          </button>
        </footer>
      </form>
    </dialog.Dialog>
  }
}

view EarlierChapters() {
  <section class="earlier" aria-labelledby="earlier-title">
    <h3 id="earlier-title">"Bring back an earlier chapter"</h3>
    <ul>
      for text in arrivals.earlier {
        <li>
          <button type="button" class="plain" on.click={bring_back(text)}>
            <span class="opening">{report.opening(text)}</span>
            " "
            <small>{report.length_of(text)}</small>
          </button>
        </li>
      }
    </ul>
    if not keeping.is_shelf_saved {
      <small class="warning">
        "There’s no room to save them all, so some will go when you reload."
      </small>
    }
  </section>
}
