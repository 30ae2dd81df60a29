// Who is hailed, and so answers in the line of advice. The rest of the page only reports what the
// player did, and all the rules for when a hail begins and ends are here.
//
// A *tap* is by a finger or a pen. Those can't point elsewhere or press Escape, so a hail that's
// tapped has its own ways to end: the next tap on the chart, or any lane that's given.
import ./play/fleet { breaker_count, roster }
import ./rules/cargo { Harbor, Port }

// Both are hailed only while the pointer is over a freighter and a harbor's name has the focus.
data Hail { freighter: Int? = none, harbor: Harbor? = none, is_tapped: Bool = false }
var hail = Hail {}

pub live freighter = @hail.freighter
pub live harbor = @hail.harbor

pub type Speaker = freighter(Int) | harbor(Harbor)

// If both are hailed, the freighter answers, since the pointer came to her later.
pub fn speaker() -> Speaker? {
  if @freighter is some(id) { return :freighter(id) }
  :harbor(try @harbor)
}

pub fn is_touch(event: PointerEvent) -> Bool { event.touch or event.pen }

// Escape ends any hail, and so does a new winter.
pub fn end() { @hail = Hail {} }

pub fn give_a_lane() {
  if @hail.is_tapped { end() }
}

// On the chart.

// The pointer has moved onto a vessel, or onto none. That leaves a harbor hailed, since its name
// may have the focus. Returns false for a pen that's on its way to the tap which will end a hail.
pub fn point_at_chart(vessel: Int?, event: PointerEvent) -> Bool {
  if is_touch(event) and @hail.is_tapped { return false }
  @hail = Hail { freighter: as_freighter(vessel), harbor: @harbor }
  true
}

// What the latest press on the chart will be, unless it turns into a drag or a pinch.
type Press = click | tap | tap_that_ended_a_hail
var press = Press.click

// A harbor's hail ends at the press, so a drag ends it too. A freighter's lasts until the click.
pub fn press_chart(event: PointerEvent) {
  @press = if is_touch(event) { :tap } else { :click }
  hailed = @harbor else return
  leave_name(hailed)
  if @press == :tap { @press = :tap_that_ended_a_hail }
}

// The press was let go where it began, on a vessel or on none. Returns true if all that it does is
// to begin or end a hail, and so it should neither choose a breaker nor send one.
pub fn click_chart(vessel: Int?) -> Bool {
  if @press == :tap_that_ended_a_hail { return true }
  tapped = if @hail.is_tapped { @freighter } else { none }
  end()
  id = as_freighter(vessel) else return vessel is none and tapped is not none
  if id != tapped { @hail = Hail { freighter: id, is_tapped: @press == :tap } }
  true
}

fn as_freighter(vessel: Int?) -> Int? {
  if vessel is some(id) and id >= breaker_count { id } else { none }
}

// On a harbor's name.

pub fn point_at_name(named: Harbor, event: PointerEvent) {
  if not is_touch(event) { @hail = Hail { harbor: named } }
}

pub fn point_away_from_name(named: Harbor, event: PointerEvent) {
  if not is_touch(event) { leave_name(named) }
}

// A finger can't point at a name without sending a breaker, so it taps the hours instead.
pub fn tap_hours(port: Port) { @hail = Hail { harbor: port, is_tapped: true } }

pub fn tab_to_name(named: Harbor) { @hail = Hail { harbor: named } }

pub fn leave_name(named: Harbor) {
  if @harbor == named { @hail = Hail { freighter: @freighter } }
}

// By a key.

// Steps forward or back through the freighters, and around from the last to the first. Returns the
// one that's now hailed.
pub fn step(places: Int) -> Int {
  from = @freighter else (if places > 0 { roster.size - 1 } else { breaker_count })
  id = breaker_count + (from - breaker_count + places).floor_mod(roster.size - breaker_count)
  @hail = Hail { freighter: id }
  id
}

// Returns the port that's hailed, which is about to be marked. It then answers alone, or a
// freighter under the pointer would keep it from telling of a change of cargo.
pub fn turn_to_port() -> Port? {
  port = try Port.of(try @harbor)
  @hail = Hail { harbor: port }
  port
}
