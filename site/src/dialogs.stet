// How to play, and how the winter went.
import widgets/dialog { AlertDialog, Dialog }
import widgets/shortcuts
import ./keys
import ./session
import ./words

pub view Dialogs() {
  if session.game.is_over() { <Reckoning/> } else if session.is_reading { <Help/> }
}

view Reckoning() {
  <AlertDialog
    aria-label="The winter is over"
    on.close={session.begin_winter(session.game.winter.number + 1)}
  >
    <h2>"Winter {session.game.winter.number} is over"</h2>
    <p class="reckoning">{words.reckoning(session.game)}</p>
    <button class="primary" on.click={session.begin_winter(session.game.winter.number + 1)}>
      "Begin the next winter"
    </button>
  </AlertDialog>
}

view Help() {
  <Dialog aria-label="How to play" on.close={session.set_reading(false)}>
    <h2 tabindex="-1" autofocus>"Get every crate through in eight days"</h2>
    <p>
      <b>"Drag from an icebreaker"</b>
      " to draw its lane, or from the ring at a lane's end to draw on. A click on a port or on the ice sends the chosen breaker there, even through a ring. Rubble ridges slow it down."
    </p>
    <p>
      <b>"Captains decide for themselves."</b>
      " A freighter flies the first letter of her port, and sails only if the whole way there, or to a port along it, will stay open. A port's name is lit while a ship is waiting to get there."
    </p>
    <p>
      <b>"Gather the weak hulls."</b>
      " Yellow ships have to keep close behind, so sweep past them before you enter the ice. Blue ones can use a channel for hours. In a cold spell, convoys get short."
    </p>
    <p>
      <b>"A lane is a promise."</b>
      " Once a captain is counting on it, it can't be taken back, and a drag from the breaker goes straight on from the part that it keeps. To sit and watch, press a breaker's wheel, and a pilot will steer it."
    </p>
    <p>
      <b>"A breaker that stops in the ice blocks its channel."</b>
      " Others wait or go around until you move it. So it only stops there once the ships that are due have gone by, even if it's recalled, and never where another breaker will lie."
    </p>
    <shortcuts.Sheet commands={keys.commands}/>
    <p>
      "The arrow keys move the view, + and − zoom it, and 0 shows the whole gulf. Tab goes from port to port."
    </p>
    <button class="primary" on.click={session.set_reading(false)}>"Back to the ice"</button>
  </Dialog>
}
