// Keeps the browser's own undo and redo to what the writer did to a field's present text.
import browser

// The browser goes on applying a field's steps of undo after the page has put other text in. So
// this text area is then replaced, and its steps go with it.
pub view TextArea(text: Str, on.input: Text, ...textarea) {
  var typed = Text(text)
  var fillings = 0

  task follow_text {
    restart on text

    if text != @typed { (@typed, @fillings) = (text, @fillings + 1) }
  }

  <textarea
    key={@fillings}
    value={text}
    on.input={
      @typed = value
      on.input(value)
    }
    ...
  ></textarea>
}

// Does the same for a widget that puts text in an <input> of its own, such as MultiSelect. That
// can't be replaced, so this goes round the widget, and drops the steps where the field stands.
pub view ConfinedUndo(children: view()) {
  var typed = ""

  action follow_text(input: HTMLInputElement) {
    overlap if running

    await next_draw()
    if input.value != @typed { drop_steps(input) }
    @typed = input.value
  }

  fn watch(frame: HTMLElement) {
    input = frame.query_selector("input") else panic("the widget has an input")

    // These come before the widget has acted, and the rest come after.
    frame.on_input(_ => @typed = input.value, capture: true)
    frame.on_keydown(_ => follow_text(input), capture: true)
    frame.on_keyup(_ => follow_text(input))
    frame.on_input(_ => follow_text(input))
    frame.on_click(_ => follow_text(input))
    frame.on_paste(_ => follow_text(input))

    // Leaving enters the text, and its steps would then be in the way of another field's.
    frame.on_focusout(_ => if document.has_focus() { drop_steps(input) })
  }

  <div on.mount={watch(element)}>children()</div>
}

// For another type, the browser rebuilds the inside of the field, but keeps its text and focus.
fn drop_steps(input: HTMLInputElement) {
  input.type = "search"
  input.type = "text"
}

// For the page's `on.beforeinput`. Once a field's own steps run out, the browser goes on to
// another's.
pub fn keep_to_focus(event: TextEvent) {
  if event.input_type is not ("historyUndo" | "historyRedo") { return }
  field = browser.event_of(event.handle)?.target?.as<Element>() else return
  if not field.is_same_node(document.active_element) { event.prevent_default() }
}
