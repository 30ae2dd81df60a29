// How well a winter went, and the best that each has gone. The browser keeps these.
import json { Json }
import ./weather { Minute }

// `dark` adds up the minutes that each town was dark, and `finish` is when the winter ended.
pub data Score { dark: Size, crates: Size, finish: Minute }
pub Score is Json

pub fn Score.is_better_than(self, other: Score) -> Bool {
  claim result == beats(self, other)

  (@dark, -@crates, @finish) < (other.dark, -other.crates, other.finish)
}

// Less dark time is better, then more crates, then an earlier finish.
spec fn beats(score: Score, other: Score) -> Bool {
  if score.dark != other.dark { return score.dark < other.dark }
  if score.crates != other.crates { return score.crates > other.crates }
  score.finish < other.finish
}

pub type WinterNumber = Int where it >= 1

pub type Bests { pub readonly by_winter: Map<WinterNumber, Score> = Map() }
  // A best is never lost, and is only ever replaced by a better one.
  claim every method {
    every winter, was in old @by_winter {
      @by_winter.get(winter) is some(best) and (best == was or beats(best, was))
    }
  }

pub Bests is Json

pub fn Bests.new() -> Bests { Bests {} }

pub fn Bests.record(edit self, winter: WinterNumber, score: Score) {
  spec is_best = (old @by_winter).get(winter) is not some(_)
    or beats(score, (old @by_winter).get(winter) else score)
  claim if is_best { @by_winter.get(winter) == score } else { identical(self, old self) }
  claim every other: WinterNumber {
    other == winter or @by_winter.get(other) == (old @by_winter).get(other)
  }

  if @by_winter.get(winter) is some(best) and not score.is_better_than(best) { return }
  @by_winter[winter] = score
}

pub fn Bests.first_without_one(self) -> WinterNumber {
  claim not @by_winter.has(result) and every earlier in 1..result { @by_winter.has(earlier) }

  var winter: WinterNumber = 1
  while @by_winter.has(winter) { winter += 1 }
  winter
}
