// A town's stores, which are measured by the minutes that they'll keep its lamps burning.
import ./weather { hour }

pub const minutes_a_crate = 12 * hour

// `lit` and `dark` add up the minutes that the town has spent each way, and `went_dark` is when its
// stores last ran out.
pub type Store {
  pub readonly began_with: Int,
  pub readonly left: Int,
  pub readonly crates: Int = 0,
  pub readonly lit: Int = 0,
  pub readonly dark: Int = 0,
  pub readonly went_dark: Int = 0,
}
  // Dark time is never taken from the stores, which can't be overdrawn.
  claim @left == @began_with + @crates * 12 * hour - @lit
  claim @left >= 0 and @lit >= 0 and @dark >= 0

pub fn Store.new(minutes: Int) -> Store {
  require minutes > 0

  Store { began_with: minutes, left: minutes }
}

pub fn Store.is_dark(self) -> Bool { @left == 0 }

// When they'll run out if no more crates come. For a town that's dark, that's now.
pub fn Store.lasts_until(self) -> Int { @lit + @dark + @left }

pub fn Store.burn_a_minute(edit self) {
  claim has_burned_a_minute(old self, self)

  if @is_dark() {
    @dark += 1
    return
  }

  @left -= 1
  @lit += 1
  if @is_dark() { @went_dark = @lit + @dark }
}

// The minute counts once: as dark if the stores were empty, and otherwise as lit.
pub spec fn has_burned_a_minute(was: Store, store: Store) -> Bool {
  store.began_with == was.began_with
    and if was.left == 0 {
      store.dark == was.dark + 1 and store.lit == was.lit
    } else {
      store.dark == was.dark and store.lit == was.lit + 1
    }
}

pub fn Store.take_in(edit self, crates: Int) {
  require crates >= 0

  @crates += crates
  @left += crates * minutes_a_crate
}
