// The keyboard's shortcuts, and the help that lists them.
import icons { Icon }
import widgets/dialog
import widgets/shortcuts { Command }
import ./controls
import ./world

type Action = spade_west | spade_east | heap | dig | undo | still | pause | help

const commands: List<Command<Action>> = [
  Command { id: Action.spade_west, label: "Move the spade west", keys: "a" },
  Command { id: Action.spade_east, label: "Move the spade east", keys: "d" },
  Command { id: Action.heap, label: "Heap the mud up", keys: "w" },
  Command { id: Action.dig, label: "Dig the mud out", keys: "s" },
  Command { id: Action.undo, label: "Undo a change to the mud", keys: "mod+z" },
  Command { id: Action.still, label: "Still the water", keys: "c" },
  Command { id: Action.pause, label: "Pause or resume", keys: "p" },
  Command { id: Action.help, label: "Show this help", keys: "?" },
]

var listener = shortcuts.Listener()
var shows_help = false

pub fn press_key(event: KeyEvent) {
  chosen = @listener.press(event, commands) else return controls.press_key(event)
  match chosen {
    :spade_west => controls.walk_spade(-0.8)
    :spade_east => controls.walk_spade(0.8)
    :heap => controls.lift_mud(500)
    :dig => controls.lift_mud(-500)
    :undo => controls.undo()
    :still => if not event.repeat { controls.still() }
    :pause => if not event.repeat { world.set_paused(not world.current.is_paused) }
    :help => open_help()
  }
}

fn open_help() {
  controls.let_go(:help)
  @shows_help = true
}

pub view Help() {
  <button class="ghost icon" aria-label="Help" data-tip="Help" on.click={open_help()}>
    <Icon name={icons.circle_question_mark}/>
  </button>
  if @shows_help {
    <dialog.Dialog aria-label="How to play" on.close={@shows_help = false}>
      // Otherwise Close would get the focus, and a short window would scroll down to it.
      <h2 tabindex="-1" autofocus>"How to play"</h2>
      <p>
        <strong>"Drag the sky"</strong>
        " to blow, or hold ← or →. A longer drag blows harder. Let go, and the wind drops."
        " The arrows blow a gale, or a breeze of 12 kn while you hold Shift."
        " Press or release Shift as you blow to change between them."
      </p>
      <p>
        <strong>"Drag the mud"</strong>
        ", or press in the water, and the bottom comes to meet the spade."
      </p>
      <p>
        <strong>"Drag a hull"</strong>
        " to haul a boat, or press the arrows in her row to haul her a meter."
        " She pushes any boat in her way, and comes off the mud or down it, but never up it."
      </p>
      <p>
        <strong>"Cast off"</strong>
        ", and she drifts with the wind and the current. Otherwise she goes only as far as her"
        " lines reach. " <strong>"Make fast"</strong>
        " ties her to the nearest posts or quays, wherever she lies."
      </p>
      <shortcuts.Sheet commands={commands}/>
      <footer><button class="primary" on.click={@shows_help = false}>"Close"</button></footer>
    </dialog.Dialog>
  }
}
