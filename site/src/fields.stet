// Stops the browser from putting text where the writer didn't type or paste it.
import browser

// The browser goes on applying a field's steps of undo after the page has put other text in. So
// this text area is then replaced, and its steps go with it.
pub view TextArea(text: Str, on.input: Text, ...textarea) {
  var typed = Text(text)
  var fillings = 0

  task follow_text {
    restart on text

    if text != @typed { (@typed, @fillings) = (text, @fillings + 1) }
  }

  <textarea
    key={@fillings}
    value={text}
    on.input={
      @typed = value
      on.input(value)
    }
    ...
  ></textarea>
}

// Goes round a widget that puts text in its own <input>. That can't be replaced, so its steps are
// dropped where it stands.
pub view FieldWidget(children: view()) {
  var typed = ""

  action follow_text(input: HTMLInputElement) {
    overlap if running

    await next_draw()
    if input.value != @typed { drop_steps(input) }
    @typed = input.value
  }

  fn watch(frame: HTMLElement) {
    input = frame.query_selector("input") else panic("the widget has an input")

    // These come before the widget has acted, and the rest come after.
    frame.on_input(_ => @typed = input.value, capture: true)
    frame.on_keydown(_ => follow_text(input), capture: true)
    frame.on_keyup(_ => follow_text(input))
    frame.on_input(_ => follow_text(input))
    frame.on_click(_ => follow_text(input))
    frame.on_paste(_ => follow_text(input))

    // Leaving enters the text, and its steps would then be in the way of another field's.
    frame.on_focusout(_ => if document.has_focus() { drop_steps(input) })
  }

  <div on.mount={watch(element)}>children()</div>
}

// For another type, the browser rebuilds the inside of the field, but keeps its text and focus.
fn drop_steps(input: HTMLInputElement) {
  input.type = "search"
  input.type = "text"
}

// For the page's `on.beforeinput`. Once a field's own steps run out, the browser goes on to
// another's.
pub fn confine_undo(event: TextEvent) {
  if event.input_type is not ("historyUndo" | "historyRedo") { return }
  field = browser.event_of(event.handle)?.target?.as<Element>() else return
  if not field.is_same_node(document.active_element) { event.prevent_default() }
}

// True just after the middle button has been let go, anywhere but in the field that has the focus.
var is_stray_click = false

// On Linux, that button pastes the last selection wherever the focus is. The paste is refused, and
// not the click, because a disabled button sends no mouse event that could be.
pub fn confine_middle_button() {
  window.on_pointerup(event => note_button(event), capture: true)

  // While another button is held, this one's release comes as a move.
  window.on_pointermove(event => note_button(event), capture: true)
  window.on_keydown(_ => @is_stray_click = false, capture: true)
  window.on_paste(
    event => if @is_stray_click {
      event.prevent_default()
      event.stop_propagation()
    },
    capture: true,
  )
}

fn note_button(event: browser.PointerEvent) {
  if event.button != 1 { return }
  is_in_field = event.target?.as<Element>()?.matches(":is(textarea, [type=text]):focus") else false
  @is_stray_click = not is_in_field
  _ = window.set_timeout(() => @is_stray_click = false)
}
