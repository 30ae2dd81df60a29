import random
import ../rules/grid { cell_count }
import ../rules/passage { Vessel }
import ./second_opinion { missed_passages }

// Watches a game as a lookout would. It keeps its own ice, which it grows a minute at a time and
// clears only where it sees a breaker arrive, so it takes no promise on trust.
data Lookout { ice: List<Int>, channels: Set<Cell> = Set(), plans: List<Vessel> = [] }

fn Lookout.new(game: Game) -> Lookout { Lookout { ice: game.traffic.ice.pack } }

fn Lookout.watch_a_minute(edit self, edit game: Game) {
  now = game.traffic.now
  growth = game.traffic.ice.weather.cold_at(now) * 40
  for cell in @channels {
    @ice[cell] = min(@ice[cell] + growth, game.traffic.ice.pack[cell])
  }

  var taken = Set<(Cell, Cell)>(), broken = List<Cell>()
  for id, vessel in game.traffic.vessels {
    leg = vessel.passage.first_where(it => it.depart <= now < it.arrive) else continue
    expect max(@ice[leg.from], @ice[leg.to]) <= vessel.hull.limit
    expect not taken.has((leg.from, leg.to))
    taken.add((leg.from, leg.to))
    if id < breaker_count and leg.arrive == now + 1 { broken.push(leg.to) }
  }

  for cell in broken {
    @ice[cell] = 0
    @channels.add(cell)
  }

  @hail_the_waiting(game)
  game.tick()
}

// Time alone opens nothing, so it's enough to ask whenever some vessel's plans have changed.
fn Lookout.hail_the_waiting(edit self, game: Game) {
  if @plans == game.traffic.vessels { return }
  @plans = game.traffic.vessels
  expect missed_passages(game) == []
}

fn Lookout.agrees_with(self, game: Game) {
  for cell in 0..cell_count {
    expect @ice[cell] == game.traffic.ice.thickness(cell, game.traffic.now)
  }

  for id, ship in roster {
    expect game.cargo.count_at(:aboard(id)) <= fleet.capacity(ship.hull)
  }

  expect game.landings.sum(landing => landing.crates) == game.cargo.delivered()
}

test "the pilots deliver every crate within the winter, and no ship comes to harm" {
  set_time_limit(120s)
  var game = Game(each(1, 2, 3))
  var lookout = Lookout(game)
  while not game.is_over() {
    steer(edit game, _ => true)
    lookout.watch_a_minute(edit game)
  }

  lookout.agrees_with(game)
  expect game.cargo.delivered() == 288
}

test "a pilot leaves the player's breakers alone" {
  var game = Game(1)
  for _ in 0..2 * hour {
    steer(edit game, breaker => breaker == 2)
    game.tick()
  }

  expect game.traffic.vessels[..3].map(breaker => breaker.passage.is_empty()) == [true, true, false]
}

test "Narwhal goes the long way to Dalvik when the short one is too crowded" {
  var game = Game(1)
  while game.traffic.now < 1350 {
    steer(edit game, _ => true)
    game.tick()
  }

  narwhal = roster.find_where(ship => ship.name == "Narwhal") else panic("she's on the roster")
  expect game.traffic.vessels[narwhal].end() == chart.harbors[3].cell
}

test "no ship comes to harm however the breakers are sent and recalled" (seed: u8) {
  set_time_limit(120s)
  give_random_orders(seed)
}

test "the random orders that once left a captain waiting beside an open passage" {
  set_time_limit(120s)
  give_random_orders(each(26, 38, 48, 64, 105, 189, 205, 216, 248))
}

fn give_random_orders(seed: u8) {
  var game = Game(seed), rng = random.new(seed)
  var lookout = Lookout(game)
  for _ in 0..16 {
    breaker = rng.below(breaker_count)
    if rng.chance(0.5) { game.recall(breaker) }
    lookout.hail_the_waiting(game)
    to = if rng.chance(0.7) { chart.harbors[rng.below(13)].cell } else { rng.below(cell_count) }
    from = game.traffic.vessels[breaker].end()
    if route.quickest(game.traffic.ice, game.traffic.now, from, to) is some(cells) and from != to {
      expect game.order(breaker, cells)
    }

    for _ in 0..rng.below(3 * hour) { lookout.watch_a_minute(edit game) }
  }

  lookout.agrees_with(game)
}
