// The cold, and how much ice it makes. The forecast is never wrong, so captains can plan by it.

// Time is counted in minutes from the start of the winter. The bound is some two thousand years,
// and is only there to keep the sums below from overflowing.
pub type Minute = Int where 0 <= it <= 1_000_000_000

pub const hour = 60
pub const day = 24 * hour

// Ice is measured in micrometers, so that a minute's growth is a whole number.
pub const centimeter = 10_000

// Degrees below freezing. It never thaws.
pub const mildest = 8
pub const bitterest = 34
pub type Cold = Int where mildest <= it <= bitterest

// What a minute adds to a channel, for each degree below freezing.
const growth_per_degree = 40

// `extra[m]` adds up, for the minutes before m, the degrees by which each was colder than the
// mildest. Past the end of the forecast, the weather stays at its mildest.
pub type Weather { extra: List<u32> } where extra.size > 0
  claim every later in 0..@extra.size {
    every earlier in 0..later { @extra[earlier] <= @extra[later] }
  }

pub fn Weather.new(hourly: [Cold]) -> Weather {
  var extra: List<u32> = [0]
  for minute in 0..hourly.size * hour {
    extra.push(extra[extra.size - 1] + u32(hourly[minute / hour] - mildest))
  }

  Weather { extra }
}

// How much ice grows on broken water between two times.
pub fn Weather.growth(self, from: Minute, to: Minute) -> Int {
  (@degree_minutes(to) - @degree_minutes(from)) * growth_per_degree
}

// The last minute at which water that was broken at `from` has no more ice than `limit`.
pub fn Weather.last_minute_within(self, limit: Int, from: Minute) -> Minute {
  require limit >= 0
  claim every time: Minute { (@growth(from, time) <= limit) == (time <= result) }

  var within = from, beyond = from + limit / (mildest * growth_per_degree) + 1
  while within + 1 < beyond {
    middle = (within + beyond) / 2
    if @growth(from, middle) <= limit { within = middle } else { beyond = middle }
  }

  within
}

pub fn Weather.cold_at(self, time: Minute) -> Int {
  @degree_minutes(time + 1) - @degree_minutes(time)
}

fn Weather.degree_minutes(self, until: Minute) -> Int {
  until * mildest + @extra[until.clamp(0, @extra.size - 1)]
}

pub proof fn ice_grows_every_minute(weather: Weather, from: Minute, to: Minute) {
  claim if from < to { weather.growth(from, to) > 0 }
}
