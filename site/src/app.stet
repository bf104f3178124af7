// The Sentence Cave grows a chapter into mineral strands that show its rhythm.
import icons { Icon }
import uploads
import extra/panes { Pane, Panes }
import widgets/shortcuts
import widgets/toasts
import widgets/tooltips

import ./dialog_field
import ./field_undo
import ./intake
import ./manuscript
import ./middle_button
import ./notebook { Notebook }
import ./revising
import ./stage { Stage }

type Command = undo | redo

const commands = [
  shortcuts.Command { id: Command.undo, label: "Undo", keys: "mod+z" },
  shortcuts.Command { id: Command.redo, label: "Redo", keys: "mod+shift+z" },
]

fn run(command: Command) {
  match command {
    :undo => revising.undo()
    :redo => revising.redo()
  }
}

action copy_text() {
  skip if running

  if await Clipboard.write(manuscript.text) {
    toasts.show("Copied the whole chapter.", kind: :success)
  } else {
    toasts.show("This browser wouldn’t copy it.", kind: :error)
  }
}

view Page() {
  var listener = shortcuts.Listener()

  // Pastes are heard in two places. When nothing has the focus, only the outermost element hears
  // one.
  <div
    class="dark"
    on.keydown={if @listener.press(event, commands) is some(command) { run(command) }}
    on.mount={middle_button.refuse_stray_pastes()}
    on.beforeinput={field_undo.keep_to_focus(event)}
    on.paste={intake.paste(event)}
  >
    <uploads.DropZone class="whole-page" on.files={intake.open_files(value)}>
      // Any other would meet the zone on its way out, and be taken for its picture alone. So it's
      // heard here first, and goes no further if its text comes in.
      <div class="app dark" on.paste={intake.paste(event)}>
        <Header/>
        <main><Workspace/></main>
        <intake.ChapterDialog/>
        <toasts.ToastList/>
        <tooltips.Tooltips/>
      </div>
    </uploads.DropZone>
  </div>
}

const narrowest_for_two = 760

const side_by_side = [
  Pane { label: "Cave", least: 320 },
  Pane { label: "Notebook", size: 400, least: 340 },
]

const stacked = [Pane { label: "Cave", least: 120 }, Pane { label: "Notebook", least: 120 }]

view Workspace() {
  var is_narrow = Window.size().0 < narrowest_for_two

  task follow_window {
    loop {
      await Window.wait_for(["resize"])
      @is_narrow = Window.size().0 < narrowest_for_two
    }
  }

  <Panes panes={if @is_narrow { stacked } else { side_by_side }} is_stacked={@is_narrow}>
    view pane(index) {
      if index == 0 { <Stage/> } else { <Notebook/> }
    }
  </Panes>
}

view Header() {
  <header>
    <h1>"The Sentence Cave"</h1>
    <p class="tagline">"See the rhythm of your prose, and where it starts to drone."</p>
    <button
      class="ghost icon end"
      aria-label="Undo"
      data-tip="Undo"
      disabled={not revising.can_undo}
      on.click={run(:undo)}
    >
      <Icon name={icons.undo_2}/>
    </button>
    <button
      class="ghost icon"
      aria-label="Redo"
      data-tip="Redo"
      disabled={not revising.can_redo}
      on.click={run(:redo)}
    >
      <Icon name={icons.redo_2}/>
    </button>
    <button
      class="ghost icon"
      aria-label="Copy the text"
      data-tip="Copy the text"
      on.click={copy_text()}
    >
      <Icon name={icons.files}/>
    </button>
    <button class="primary" aria-label="Paste a chapter" on.click={dialog_field.open()}>
      <Icon name={icons.clipboard_paste}/><span class="wide-only">"Paste a chapter"</span>
    </button>
  </header>
}
