// The keyboard's shortcuts, and the dialog that explains them and the game.
import widgets/dialog
import widgets/shortcuts { Command }
import ./controls
import ./play

type Shortcut = hop | back | run | undo | redo | hint | help

const commands: List<Command<Shortcut>> = [
  Command { id: Shortcut.hop, label: "Hop", keys: "h" },
  Command { id: Shortcut.back, label: "Go back a turn", keys: "b" },
  Command { id: Shortcut.run, label: "Run or pause", keys: "r" },
  Command { id: Shortcut.undo, label: "Undo", keys: "mod+z" },
  Command { id: Shortcut.redo, label: "Redo", keys: "mod+shift+z" },
  Command { id: Shortcut.hint, label: "Hint", keys: "i" },
  Command { id: Shortcut.help, label: "Help", keys: "?" },
]

var listener = shortcuts.Listener()
var is_open = false

pub fn open() { @is_open = true }

pub fn press(key: KeyEvent) {
  shortcut = @listener.press(key, commands) else return
  match shortcut {
    :hop => play.hop()
    :back => play.go_to_turn(play.game.turn() - 1)
    :run => play.run_or_pause()
    :undo => play.undo_step()
    :redo => play.redo_step()
    :hint => controls.give_hint()
    :help => open()
  }
}

pub view Help() {
  if @is_open {
    <dialog.Dialog class="help" aria-label="The rules" on.close={@is_open = false}>
      <h2 tabindex="-1" autofocus>"How to play"</h2>
      <div class="columns">
        <Rules/>
        <div>
          <shortcuts.Sheet commands={commands}/>
          <p class="muted">
            "In the sky, ← and → choose a space, Enter puffs, and Space hops. To book by keyboard, puff on a later turn and go back."
          </p>
        </div>
      </div>
      <footer><button class="primary" on.click={@is_open = false}>"All aboard"</button></footer>
    </dialog.Dialog>
  }
}

view Rules() {
  <div class="wide">
    <p>
      <b>"Land a ring over every chimney at once, "</b>
      "with none left over, by the last turn. Meet par to earn three stars."
    </p>
    <p>
      <b>"You get one puff a turn. "</b>
      "Click a space in the sky to add a ring, or a ring to disperse it. "
      "Slide along to try other spaces, or click again to take it back."
    </p>
    <p>
      <b>"Then every ring hops "</b>
      "to the nearest empty space ahead, rearmost first. "
      "So long trains outrun short ones, and pass through them whole."
    </p>
    <p>
      <b>"The diagram has a row for each turn. "</b>
      "Its hollow rings show what will happen if you touch nothing more. "
      "Tracks outlines where they should be, to arrive on the last turn. "
      "Click an earlier row, or any turn's number, to go to that turn."
    </p>
    <p>
      <b>"Click a later row to book a puff, "</b>
      "which is made when its turn comes. Slide it along the row, or click it to remove it. "
      "A faint one is idle, since the trains arrive first. "
      "Going back keeps your later puffs as bookings, and Clear plan removes them all."
    </p>
    <p>"On the open line, " <b>"Start from here"</b> " makes the present turn into turn 0."</p>
    <p class="muted">"Mathematicians call this the box-ball system, and its trains solitons."</p>
  </div>
}
