// On Linux, the middle button pastes the last selection wherever the focus is. Outside a text
// field, that would replace the chapter.
import browser

// The browser counts the buttons from the left, starting at 0.
const middle = 1

// True just after that button has been let go, anywhere but in the field that has the focus.
var is_stray_click = false

// The paste is refused, and not the click, because a disabled button sends no mouse event that
// could be.
pub fn refuse_stray_pastes() {
  window.on_pointerup(event => note_release(event), capture: true)

  // While another button is held, this one's release comes as a move.
  window.on_pointermove(event => note_release(event), capture: true)

  // Ctrl+V can get in ahead of the timer below.
  window.on_keydown(_ => @is_stray_click = false, capture: true)
  window.on_paste(
    event => if @is_stray_click {
      event.prevent_default()
      event.stop_propagation()
    },
    capture: true,
  )
}

fn note_release(event: browser.PointerEvent) {
  if event.button != middle { return }
  is_in_field = event.target?.as<Element>()?.matches(":is(textarea, [type=text]):focus") else false
  @is_stray_click = not is_in_field

  // The browser pastes as part of the release, before any timer can run. So a timer with no delay
  // ends the refusal just after that paste, and a later one from the menu is taken.
  _ = window.set_timeout(() => @is_stray_click = false)
}
