// Who is hailed, and so answers in the line of advice.
import ./rules/cargo { Harbor }

// The freighter that's under the pointer, or that was last tapped or stepped to by a key.
pub var freighter: Int? = none

// The harbor whose name is under the pointer or was reached by Tab, or whose hours were tapped.
pub var harbor: Harbor? = none

// A finger can't point elsewhere or press Escape, so a hail that's tapped needs other ways to end.
pub live is_tapped = @began_with_a_tap and (@freighter is not none or @harbor is not none)
var began_with_a_tap = false

pub fn can_hover(event: PointerEvent) -> Bool { not (event.touch or event.pen) }

// This leaves a harbor hailed, since its name may have the focus.
pub fn hover_over(id: Int?) {
  @freighter = id
  @began_with_a_tap = false
}

pub fn call_freighter(id: Int, by_tap: Bool = false) {
  (@freighter, @harbor, @began_with_a_tap) = (id, none, by_tap)
}

pub fn call_harbor(called: Harbor, by_tap: Bool = false) {
  (@freighter, @harbor, @began_with_a_tap) = (none, called, by_tap)
}

pub fn leave_harbor(left: Harbor) {
  if @harbor == left { @harbor = none }
}

// Returns false if none was hailed.
pub fn leave_any_harbor() -> Bool { @harbor.take() is not none }

pub fn end() { (@freighter, @harbor) = (none, none) }
