// Keyboard shortcuts, since a wash won't wait while the painter hunts for a button.
import widgets/shortcuts { Command, Listener, Sheet }
import ../physics/brush { dripping }
import ../state/choices
import ../state/dialogs
import ../state/easel
import ../state/frames
import ../state/moment

type Shortcut = brush | tissue | drop | dryer | dampness | keep | go_back | compare | pause

const commands: List<Command<Shortcut>> = [
  Command { id: :brush, label: "Take the brush", keys: "b" },
  Command { id: :tissue, label: "Take the tissue", keys: "t" },
  Command { id: :drop, label: "Fill with clean water", keys: "w" },
  Command { id: :dryer, label: "Hair dryer on or off", keys: "h" },
  Command { id: :dampness, label: "Show or hide the damp", keys: "d" },
  Command { id: :keep, label: "Keep this moment", keys: "k" },
  Command { id: :go_back, label: "Go back to it", keys: "g" },
  Command { id: :compare, label: "Compare the tries", keys: "c" },
  Command { id: :pause, label: "Pause or resume", keys: "p" },
]

var listener = Listener()

pub fn press(event: KeyEvent) {
  if dialogs.is_open { return }
  shortcut = @listener.press(event, commands) else return
  if event.repeat { return }
  match shortcut {
    :brush => choices.choose(:tool(:brush))
    :tissue => choices.choose(:tool(:tissue))
    :drop => {
      choices.choose(:clean_water)
      choices.choose(:wetness(dripping))
    }
    :dryer => choices.choose(:dryer(not choices.shown.conditions.has_dryer))
    :dampness => frames.show_dampness(not frames.shows_dampness)
    :keep => moment.keep()
    :go_back => moment.go_back()
    :compare => moment.compare()
    :pause => easel.toggle_pause()
  }
}

pub view Keys() {
  <section class="keys">
    <h2>"Keys"</h2>
    <Sheet commands={commands}/>
    <p class="muted">
      "On the sheet, the arrow keys move the tool, more finely with Shift, and Space holds it down."
    </p>
  </section>
}
