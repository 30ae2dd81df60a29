// How well a winter went, and the best that each has gone. The browser keeps these.
import json { Json }
import ./weather { Minute }

// `dark` adds up the minutes that each town was dark, and `finish` is when the winter ended.
pub data Score { dark: Size, crates: Size, finish: Minute }
pub Score is Json

pub fn Score.is_better_than(self, other: Score) -> Bool {
  (@dark, -@crates, @finish) < (other.dark, -other.crates, other.finish)
}

pub type WinterNumber = Int where it >= 1

pub type Bests { pub readonly by_winter: Map<WinterNumber, Score> = Map() }
pub Bests is Json

pub fn Bests.new() -> Bests { Bests {} }

pub fn Bests.record(edit self, winter: WinterNumber, score: Score) {
  if @by_winter.get(winter) is some(best) and not score.is_better_than(best) { return }
  @by_winter[winter] = score
}

pub fn Bests.first_without_one(self) -> WinterNumber {
  var winter: WinterNumber = 1
  while @by_winter.has(winter) { winter += 1 }
  winter
}
