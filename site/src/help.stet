// The keyboard's shortcuts, and the dialog that explains the mirror.
import icons { Icon }
import widgets/dialog
import widgets/shortcuts
import ./funhouse
import ./hand { Tool }
import ./taps { Button }

type Shortcut = pick(Tool) | shake | freeze

const commands: List<shortcuts.Command<Shortcut>> = [
  shortcuts.Command { id: Shortcut.pick(:press), label: "Press", keys: "1" },
  shortcuts.Command { id: Shortcut.pick(:pull), label: "Pull", keys: "2" },
  shortcuts.Command { id: Shortcut.pick(:clamp), label: "Clamp", keys: "3" },
  shortcuts.Command { id: Shortcut.shake, label: "Shake", keys: "s" },
  shortcuts.Command { id: Shortcut.freeze, label: "Freeze or thaw", keys: "f" },
]

var listener = shortcuts.Listener()

pub fn obey_shortcut(event: KeyEvent) {
  if event.repeat { return }
  shortcut = @listener.press(event, commands) else return
  match shortcut {
    :pick(tool) => hand.pick(tool)
    :shake => funhouse.shake()
    :freeze => funhouse.toggle_freeze()
  }
}

pub view Help() {
  var is_open = false

  <Button class="small" on.press={@is_open = true}>
    <Icon name={icons.lightbulb}/>"How it works"
  </Button>
  if @is_open {
    <dialog.Dialog class="stack" aria-label="How it works" on.close={@is_open = false}>
      <header class="row">
        <h2>"How it works"</h2>
        <Button class="small end" on.press={@is_open = false}>"Close"</Button>
      </header>
      <p>
        "You look through the figure's eyes. For every dot of the picture, a ray goes out to the "
        "sheet, bounces off the slope that it has there just then, and shows whatever it hits."
      </p>
      <p>
        <b>"Why do heads come in pairs? "</b>
        "You see your head wherever the sheet faces you squarely. A dent adds two such places: one "
        "in its hollow, where the rays cross and turn you over, and one on its shoulder."
      </p>
      <p>
        <b>"What's a folded head? "</b>
        "It's a pair that's still joined. It counts once, and is labeled by the way that most of "
        "its rays run. Only heads on the dotted center line are counted."
      </p>
      <p>
        <b>"Missed a good one? "</b>
        "The mirror remembers its last 30 seconds of motion. Slide Rewind, step with Back and "
        "Forward, or jump to Most heads. The strip charts the heads from where you stand now. "
        "Looking loses nothing, but a thaw plays on from the moment that's shown, and drops the "
        "later ones."
      </p>
      <p>
        <b>"No mouse? "</b>
        "Tab to the mirror, move your hand with the arrow keys, and hold Space to touch it. On "
        "Rewind, the arrow keys step by one moment."
      </p>
      <shortcuts.Sheet commands={commands}/>
    </dialog.Dialog>
  }
}
