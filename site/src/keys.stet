// The keyboard's shortcuts.
import extra/gestures
import widgets/shortcuts { Command, Listener }
import ./hail
import ./helm
import ./session { Speed }

pub type Action =
  | choose(breaker: Int)
  | recall
  | pilot
  | toggle(Speed)
  | hail_next
  | hail_previous
  | put_first
  | escape
  | help

pub const commands: List<Command<Action>> = [
  Command { id: Action.choose(0), label: "Choose Sisu", keys: "1" },
  Command { id: Action.choose(1), label: "Choose Ymer", keys: "2" },
  Command { id: Action.choose(2), label: "Choose Tarmo", keys: "3" },
  Command { id: Action.recall, label: "Recall the chosen breaker", keys: "r" },
  Command { id: Action.pilot, label: "Hand it to a pilot, or take it back", keys: "a" },
  Command { id: Action.toggle(:paused), label: "Pause", keys: "p" },
  Command { id: Action.toggle(:fast), label: "Fast forward", keys: "f" },
  Command { id: Action.hail_next, label: "Hail the next freighter", keys: "n" },
  Command { id: Action.hail_previous, label: "Hail the freighter before", keys: "b" },
  Command { id: Action.put_first, label: "Put the hailed port first, or clear it", keys: "m" },
  Command { id: Action.escape, label: "End a hail, or drop a lane", keys: "escape" },
  Command { id: Action.help, label: "How to play", keys: "?" },
]

var listener = Listener()

pub fn press(event: KeyEvent) {
  // No button has a use for the keys that move the view, so they work wherever the focus is.
  for_the_view = KeyEvent { ..event, target_is_self: true }
  if @listener.press(event, commands) is some(wanted) {
    perform(wanted)
  } else if gestures.key(for_the_view, helm.viewport.width, helm.viewport.height) is some(motion) {
    helm.move_view(motion)
  }
}

fn perform(wanted: Action) {
  match wanted {
    :choose(breaker) => session.choose(breaker)
    :recall => session.recall(session.chosen)
    :pilot => session.toggle_pilot(session.chosen)
    :toggle(speed) => session.set_speed(if session.speed == speed { :steady } else { speed })
    :hail_next => hail_another(1)
    :hail_previous => hail_another(-1)
    :put_first => if hail.turn_to_port() is some(port) { session.toggle_first(port) }
    :escape => {
      session.drop_lane()
      hail.end()
    }
    :help => session.set_reading(true)
  }
}

fn hail_another(places: Int) {
  id = hail.step(places)
  helm.bring_into_view(session.poses[id].at)
}
