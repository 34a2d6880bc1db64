// Greenhouse Hoop Bender. The rules are in rules/, and the design that they work on is in
// workshop.stet.
import icons { Icon }
import widgets/shortcuts { Command }
import widgets/toasts
import widgets/tooltips
import ./figures { Figures }
import ./improve { ImproveButton }
import ./presets { Presets }
import ./replay
import ./scene/scene { Scene }
import ./set_aside { SetAside }
import ./settings/settings { Settings }
import ./sharing
import ./sheet/sheet { Sheet }
import ./workshop

type Shortcut = undo | redo | cancel

const commands = [
  Command { id: Shortcut.undo, label: "Undo", keys: "mod+z" },
  Command { id: Shortcut.redo, label: "Redo", keys: "mod+shift+z" },
  Command { id: Shortcut.cancel, label: "Cancel", keys: "escape" },
]

var listener = shortcuts.Listener()

fn press(event: KeyEvent) {
  shortcut = @listener.press(event, commands) else return
  match shortcut {
    :undo => workshop.undo()
    :redo => workshop.redo()
    :cancel => {
      workshop.drop_draft()
      replay.stop()
    }
  }
}

action print() {
  skip if running

  settle()
  await next_draw()
  Window.print()
}

// The browser's own Print command has to get a finished hoop too.
task settle_before_printing {
  loop {
    await Window.wait_for(["beforeprint"])
    settle()
  }
}

fn settle() {
  workshop.keep_draft()
  replay.stop()
}

view Page() {
  <div class="page" on.keydown={press(event)}>
    <Masthead/>
    <main>
      <div class="workspace">
        <div class="bench">
          <div class="toolbar">
            <Presets/>
            <div class="tools">
              <replay.ReplayButton/>
              <ImproveButton/>
            </div>
          </div>
          <Scene/>
          <Figures/>
          <SetAside/>
        </div>
        <Settings/>
      </div>
      if workshop.shelter is some(shelter) { <Sheet shelter={shelter} design={workshop.design}/> }
    </main>
    <toasts.ToastList/>
    <tooltips.Tooltips/>
  </div>
}

view Masthead() {
  <header class="masthead">
    <img src="/icon.svg" alt="" width="40" height="40"/>
    <hgroup>
      <h1>"Greenhouse Hoop Bender"</h1>
      <p>"Pull a hoop into shape. The pipe stays the same length."</p>
    </hgroup>
    <div class="actions">
      <button
        class="ghost icon"
        aria-label="Undo"
        data-tip="Undo"
        disabled={not workshop.can_undo}
        on.click={workshop.undo()}
      >
        <Icon name={icons.undo_2}/>
      </button>
      <button
        class="ghost icon"
        aria-label="Redo"
        data-tip="Redo"
        disabled={not workshop.can_redo}
        on.click={workshop.redo()}
      >
        <Icon name={icons.redo_2}/>
      </button>
      <button class="ghost" on.click={sharing.copy_link()}>
        <Icon name={icons.link}/>"Copy link"
      </button>
      <button class="primary" disabled={workshop.shelter is none} on.click={print()}>
        <Icon name={icons.printer}/>"Print sheet"
      </button>
    </div>
  </header>
}
