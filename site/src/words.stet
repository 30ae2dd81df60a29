// What the page says about the game. The facts are worked out in play/, and only worded here.
import ./play/chart
import ./play/draft { Draft }
import ./play/fleet { roster }
import ./play/game { CargoChange, Game }
import ./play/outlook { Relief }
import ./play/winter
import ./rules/bests { Score }
import ./rules/cargo { Harbor, Port }
import ./rules/grid { Cell }
import ./rules/passage { Hull }
import ./rules/weather { Minute, Weather, centimeter, day, hour }

pub fn clock(time: Minute) -> Text {
  "{((time / hour + winter.first_hour) % 24).zero_pad(2)}:{(time % hour).zero_pad(2)}"
}

// A day runs from morning to morning, and the winter's last minute belongs to its last day.
pub fn day_number(time: Minute) -> Int { min(time / day + 1, winter.days) }

// A time that's still to come in this winter. It names the day if the clock alone could mislead.
fn due(game: Game, time: Minute) -> Text {
  proved require time <= winter.length

  if time < game.traffic.now + 23 * hour { return clock(time) }
  dated(time)
}

fn dated(time: Minute) -> Text { "{clock(time)} on day {time / day + 1}" }

pub fn span(minutes: Int) -> Text {
  "{(minutes / hour).with_commas()} h {(minutes % hour).zero_pad(2)}"
}

// How long a channel that's cut now will stay thin enough for a hull, to the ten minutes below.
pub fn stays_open(weather: Weather, now: Minute, hull: Hull) -> Text {
  span((weather.last_minute_within(hull.limit, now) - now) / 10 * 10)
}

pub fn of_breaker(game: Game, id: Int) -> Text {
  last = game.last_leg_to_sail(id)
    else return if game.stops_in_the_ice(id) { "Blocking its channel" } else { "Waiting" }
  if not game.moors_in_time(id) { return "The winter ends first" }
  "{place_name(game, last.to)} at {due(game, last.arrive)}"
}

// What the captain would say if hailed.
pub fn of_freighter(game: Game, id: Int) -> Text {
  (ship, crates) = (roster[id], game.cargo.count_at(:aboard(id)))
  goal = game.bound_for(id) else return "{ship.name} has nothing left to carry."
  load = if crates == 0 { "empty" } else { crates.with_noun("crate", "crates") }
  "{ship.name}, {ship.hull.name} hull, {load} for {harbor_name(goal)}. {plan_of(game, id)}"
}

fn plan_of(game: Game, id: Int) -> Text {
  vessel = game.traffic.vessels[id]
  last = vessel.passage.last()
    else return "Waiting for a passage that stays within {vessel.hull.limit / centimeter} cm."
  (place, depart) = (place_name(game, last.to), vessel.passage[0].depart)
  has_left = vessel.is_under_way(game.traffic.now)
  if not game.sails_in_time(id) { return "Would sail for {place}, but the winter ends first." }
  if not game.moors_in_time(id) {
    if has_left { return "Under way for {place}, but the winter ends first." }
    return "Sails for {place} at {due(game, depart)}, but the winter ends first."
  }

  arrival = "{place} at {due(game, last.arrive)}"
  if has_left { return "Will reach {arrival}." }
  "Sails at {due(game, depart)}, and will reach {arrival}."
}

// What a port's name shows of its stores.
pub fn stores_left(game: Game, port: Port) -> Text {
  match outlook.of_town(game, port) {
    :stocked => "Stocked"
    :lit | :in_danger => "{game.stores[port].left.ceil_div(hour)} h"
    :dark => "Dark"
  }
}

// What the harbor master would say if hailed.
pub fn of_harbor(game: Game, harbor: Harbor) -> Text {
  port = Port.of(harbor) else return "The Outer Quay needs no stores."
  var said = "{stores_of(game, port)} {supplies_for(game, port)}"
  if game.first == port { said.add(" Its crates are loaded first.") }
  if game.change?.loaded.bound_for == port and cargo_change(game) is some(change) {
    return "{change} {said}"
  }

  said
}

fn stores_of(game: Game, port: Port) -> Text {
  (name, store) = (harbor_name(port), game.stores[port])
  match outlook.of_town(game, port) {
    :stocked => "{name}'s stores will last the winter."
    :lit => "{name}'s stores run out at {due(game, store.lasts_until())}."
    :in_danger => "{name} is in danger. Its stores run out at {due(game, store.lasts_until())}."
    :dark => "{name} has been dark since {dated(store.went_dark)}."
  }
}

fn supplies_for(game: Game, port: Port) -> Text {
  crates = outlook.crates_to_come(game, port)
  if crates == 0 { return "All its crates have come." }
  to_come = "{crates.with_noun("crate is", "crates are")} to come"
  landing = outlook.next_landing(game, port) else return "{to_come}, and no landing is planned."
  "{to_come}, and {roster[landing.ship].name} lands {landing.crates} at {due(game, landing.time)}."
}

// What would come of a lane that's being drawn in `game`.
pub fn of_draft(game: Game, draft: Draft) -> Text {
  name = roster[draft.breaker].name
  if draft.cells.size < 2 { return "Draw {name}'s lane. The clock waits for you." }
  last = draft.outcome.traffic.vessels[draft.breaker].passage.last() else panic("it has a lane")
  arrival = if draft.outcome.moors_in_time(draft.breaker) {
    "{name} would arrive at {due(game, last.arrive)}."
  } else {
    "{name} wouldn't arrive, as the winter ends first."
  }

  ([arrival] + uptake_of(draft) + reliefs(game, draft.outcome)).join(" ")
}

fn uptake_of(draft: Draft) -> List<Text> {
  match draft.uptake() {
    :followed(reaching, stopping) => {
      var said = List<Text>()
      if reaching.size == 1 { said.push("{ships(reaching)} would reach her port.") }
      if reaching.size > 1 { said.push("{ships(reaching)} would reach their ports.") }
      if not stopping.is_empty() { said.push("{ships(stopping)} would go part way.") }
      said
    }
    :too_late => ["Any ship that followed would be too late to moor this winter."]
    :undecided(at) => {
      at.map((shelter, ids) => "{ships(ids)} will decide at {place_name(draft.outcome, shelter)}.")
    }
    :unused => ["No ship can use this lane yet."]
  }
}

fn ships(ids: [Int]) -> Text { listed(ids.map(id => roster[id].name)) }

table told(relief: Relief) -> Str {
  :relit         => "would be relit"
  :out_of_danger => "would be out of danger"
  :relit_later   => "would still go dark, and then be relit"
}

fn reliefs(game: Game, outcome: Game) -> List<Text> {
  Relief.all.filter_map(relief => {
    towns = outlook.relieved(game, outcome, relief).map(port => harbor_name(port))
    if towns.is_empty() { none } else { "{listed(towns)} {told(relief)}." }
  })
}

fn listed(names: [Text]) -> Text {
  if names.size < 2 { return names.join("") }
  "{names[..names.size - 1].join(", ")} and {names[names.size - 1]}"
}

const news_lasts = 2 * hour

// Deliveries come often, so they follow the news of a dark town, and don't replace it.
pub fn news(game: Game) -> Text {
  [cargo_change(game), gone_dark(game), last_landing(game)].filter_map(it => it).join(" ")
}

// A hail can last all winter, so its answer mustn't hide a dark town.
pub fn with_news(game: Game, answer: Str) -> Text {
  gone_dark(game).map(dark => "{answer} {dark}") else answer
}

// What someone who hasn't played yet is told, in place of the news.
pub fn to_a_watcher(game: Game, are_pilots_steering: Bool) -> Text {
  if gone_dark(game) is some(dark) { return dark }
  if are_pilots_steering {
    return "The pilots are steering. Drag from any icebreaker to take it over."
  }

  "Drag from the red icebreaker to a port, and see who follows."
}

fn cargo_change(game: Game) -> Text? {
  CargoChange { ship, put_back, loaded, time } = try game.change
  if game.traffic.now > time + news_lasts { return none }
  "{roster[ship].name} put back {put_back.crates.with_noun("crate", "crates")} for {harbor_name(put_back.bound_for)} and loaded {loaded.crates} for {harbor_name(loaded.bound_for)}."
}

// The towns that have lately gone dark, and still are.
fn gone_dark(game: Game) -> Text? {
  var said = List<Text>()
  for port, store in game.stores {
    if store.is_dark() and game.traffic.now <= store.went_dark + news_lasts {
      said.push("{harbor_name(port)} went dark at {clock(store.went_dark)}.")
    }
  }

  if said.is_empty() { none } else { said.join(" ") }
}

fn last_landing(game: Game) -> Text? {
  landing = try game.landings.last()
  if game.traffic.now > landing.time + news_lasts { return none }
  "{roster[landing.ship].name} landed {landing.crates.with_noun("crate", "crates")} at {harbor_name(landing.harbor)}."
}

pub fn reckoning(game: Game) -> Text {
  (score, total) = (game.score(), game.cargo.total)
  lamps = if score.dark == 0 {
    "No town was ever dark."
  } else {
    "The towns were dark for {hours_of(score.dark)} in all."
  }

  if score.crates < total {
    return "{score.crates} of the {total} crates got through. {lamps}"
  }

  "All {total} crates got through, in {(score.finish / day).with_noun("day", "days")} and {(score.finish % day / hour).with_noun("hour", "hours")}. {lamps}"
}

// The winter's best, and why the score that was just made isn't kept, if it isn't.
pub fn of_best(best: Score?, was_piloted: Bool = false, has_failed_to_save: Bool = false) -> Text {
  said = best_so_far(best)
  if was_piloted {
    return "{said} A pilot gave a lane, so this one doesn't count."
  }

  if has_failed_to_save { "{said} This browser wouldn't save it." } else { said }
}

fn best_so_far(best: Score?) -> Text {
  score = best else return "This winter has no best yet."
  "This winter's best is {hours_of(score.dark)} dark, with {score.crates.with_noun("crate", "crates")} in {hours_of(score.finish)}."
}

fn hours_of(minutes: Int) -> Text {
  hours = "{(minutes / hour).with_commas()} {if minutes / hour == 1 { "hour" } else { "hours" }}"
  if minutes % hour == 0 {
    hours
  } else {
    "{hours} {(minutes % hour).with_noun("minute", "minutes")}"
  }
}

fn harbor_name(harbor: Harbor) -> Text { chart.harbors[harbor].name }

fn place_name(game: Game, cell: Cell) -> Text {
  if chart.harbor_at(cell) is some(harbor) { return harbor_name(harbor) }
  if game.traffic.ice.pack[cell] == 0 { "Open water" } else { "Lane's end" }
}
