import ../helpers/names { alnes, birka, calf_isle, cell_of, holm, kvalnes }
import ../helpers/strait { roundabout, straight, strait }
import ../rules/passage { Hull }
import ../rules/weather { hour }
import ./route
import ./second_opinion { open_passage }
import ./winter { Winter }

const ship = 1

fn breaker_and(hull: Hull) -> Traffic {
  var traffic = Traffic(Winter { number: 1 }.ice(), chart.shelters())
  _ = traffic.launch(:breaker, chart.breaker_berths[0])
  _ = traffic.launch(hull, chart.anchorages[7])
  traffic
}

fn cut(edit traffic: Traffic, to: Cell, start: Minute) {
  cells = route.quickest(traffic.ice, start, traffic.vessels[0].end(), to) else []
  expect traffic.extend_lane(0, timetable.along(cells, traffic, 0, start) else [])
}

test "hours after the breaker has gone, only stronger hulls will follow" {
  for (hull, hours, follows) in [
    (Hull.light, 1, true),
    (Hull.light, 5, false),
    (Hull.medium, 5, true),
    (Hull.medium, 10, false),
    (Hull.strong, 10, true),
    (Hull.strong, 20, false),
  ] {
    var traffic = breaker_and(hull)
    cut(edit traffic, cell_of(calf_isle), 0)
    expect (open_passage(traffic, ship, cell_of(calf_isle), hours * hour) is not none) == follows
    expect set_sail(edit traffic, ship, cell_of(calf_isle), hours * hour) == follows
  }
}

test "a captain moves up to a port that's on the way, but not to one that isn't" {
  var toward = breaker_and(:medium), aside = breaker_and(:medium)
  cut(edit toward, cell_of(calf_isle), 0)
  cut(edit aside, cell_of(alnes), 0)
  expect set_sail(edit toward, ship, cell_of(kvalnes), 0)
  expect toward.vessels[ship].end() == cell_of(calf_isle)
  expect not set_sail(edit aside, ship, cell_of(kvalnes), 0)
}

test "a captain waits in shelter for a lane that's promised for tomorrow" {
  var traffic = breaker_and(:light)
  cut(edit traffic, cell_of(calf_isle), 24 * hour)
  expect set_sail(edit traffic, ship, cell_of(calf_isle), 0)
  expect traffic.vessels[ship].passage[0].depart > 21 * hour
}

test "a dead end doesn't hide the lane that will reopen it" {
  var traffic = breaker_and(:light)
  cut(edit traffic, grid.cell_at(21, 22) else 0, 0)
  cut(edit traffic, chart.breaker_berths[0], 3 * hour)
  cut(edit traffic, cell_of(calf_isle), 12 * hour)
  expect set_sail(edit traffic, ship, cell_of(calf_isle), 0)
}

test "a captain who hasn't left will change to a lane that comes sooner" {
  var traffic = breaker_and(:medium)
  cut(edit traffic, cell_of(calf_isle), 24 * hour)
  expect set_sail(edit traffic, ship, cell_of(calf_isle), 0)
  expect not set_sail(edit traffic, ship, cell_of(calf_isle), 0)

  second = traffic.launch(:breaker, chart.breaker_berths[1])
  cells = route.quickest(traffic.ice, 0, chart.breaker_berths[1], cell_of(calf_isle)) else []
  expect traffic.extend_lane(second, timetable.along(cells, traffic, second, 0) else [])
  expect set_sail(edit traffic, ship, cell_of(calf_isle), 0)
  expect traffic.vessels[ship].passage[0].depart < 3 * hour
}

test "a captain who'd be too far back in one convoy takes another channel" {
  var traffic = strait()
  for (cells, start) in [(straight, 100), (roundabout, 400)] {
    breaker = traffic.launch(:breaker, 0)
    expect traffic.extend_lane(breaker, timetable.along(cells, traffic, breaker, start) else [])
  }

  // The straight channel closes behind the fourth light ship.
  for cells in [straight, straight, straight, straight, roundabout] {
    id = traffic.launch(:light, 0)
    expect set_sail(edit traffic, id, 6, 0)
    expect traffic.vessels[id].passage.map(leg => leg.to) == cells[1..]
  }
}

// One breaker goes to the goal today, by way of `via`, and another goes to `stop` tomorrow.
fn two_lanes(via: Cell, goal: Cell, stop: Cell) -> Traffic {
  var traffic = Traffic(Winter { number: 1 }.ice(), chart.shelters())
  for berth in chart.breaker_berths[..2] { _ = traffic.launch(:breaker, berth) }
  for (id, to, start) in [(0, via, 0), (0, goal, 0), (1, stop, 36 * hour)] {
    breaker = traffic.vessels[id]
    cells = route.quickest(traffic.ice, 0, breaker.end(), to) else []
    legs = timetable.along(cells, traffic, id, breaker.passage.last()?.arrive else start) else []
    expect traffic.extend_lane(id, legs)
  }

  traffic
}

test "a captain who's crowded out of today's convoy takes tomorrow's to a port on the way" {
  var traffic = two_lanes(cell_of(birka), cell_of(holm), cell_of(calf_isle))
  for anchorage in chart.anchorages[..8] {
    id = traffic.launch(:light, anchorage)
    expect set_sail(edit traffic, id, cell_of(holm), 0)
  }

  expect Set.of(traffic.vessels[2..].map(vessel => vessel.end()))
    == Set.of([cell_of(holm), cell_of(calf_isle)])
}

test "whatever her goal and however she's crowded out, a captain misses no port on the way" {
  set_time_limit(120s)
  goal = cell_of(each(0..port_count))
  for stop in ports_on_the_way(chart.anchorages[7], goal) {
    for via in [alnes, birka, calf_isle] {
      var traffic = two_lanes(cell_of(via), goal, stop)
      for anchorage in chart.anchorages {
        id = traffic.launch(:light, anchorage)
        expect set_sail(edit traffic, id, goal, 0) or open_passage(traffic, id, goal, 0) is none
      }
    }
  }
}

test "a captain goes a cell out of her way, wherever there's room, if that gives her a passage" {
  // She has to pass cell 1 before it closes, and cell 5 after it's cut. For some of these times,
  // that takes one more stretch in between, and the only room for one is at `aside`.
  (aside, last_cut) = (each(65..=67), each(200..=280))
  var traffic = strait(open_water: [2, 3, 4, aside])
  for (from, to, arrive) in [(0, 1, 60), (6, 5, last_cut)] {
    expect traffic.extend_lane(traffic.launch(:breaker, from), [
      Leg { from, to, depart: arrive - 10, arrive },
    ])
  }

  id = traffic.launch(:light, 0)
  var cells = copy straight
  cells.insert(aside - 63, aside)
  is_open = timetable.along(cells, traffic, id, 0) is not none
  expect set_sail(edit traffic, id, 6, 0) == is_open
}

test "a captain goes around a breaker that has stopped, or waits in shelter until it leaves" {
  var traffic = strait(cold: 8)
  (leader, blocker, id) =
    (traffic.launch(:breaker, 0), traffic.launch(:breaker, 0), traffic.launch(:strong, 0))
  for (breaker, cells) in [(leader, straight), (blocker, straight[..4].list())] {
    expect traffic.extend_lane(breaker, timetable.along(cells, traffic, breaker, 0) else [])
  }

  expect not set_sail(edit traffic, id, 6, 100)

  var waiting = copy traffic
  expect waiting.extend_lane(blocker, timetable.along(straight[3..], waiting, blocker, 600) else [])
  expect set_sail(edit waiting, id, 6, 100)
  expect waiting.vessels[id].passage[2].depart >= 600

  third = traffic.launch(:breaker, 0)
  expect traffic.extend_lane(third, timetable.along(roundabout, traffic, third, 0) else [])
  expect set_sail(edit traffic, id, 6, 100)
  expect traffic.vessels[id].passage.map(leg => leg.to) == roundabout[1..]
}

// Breaker 0 goes to `pool`, and has a lane on from there two days later if `onward` is given. A
// second breaker then goes by way of the pool to `to`, and a freighter looks for her own way there.
fn passages_past(pool: Cell, onward: Cell?, to: Cell, hull: Hull) -> List<List<Leg>> {
  var traffic = breaker_and(hull)
  cut(edit traffic, pool, 0)
  if onward is some(cell) {
    expect traffic.extend_lane(0, timetable.along([pool, cell], traffic, 0, 48 * hour) else [])
  }

  second = traffic.launch(:breaker, chart.breaker_berths[1])
  there = route.quickest(traffic.ice, 0, chart.breaker_berths[1], pool) else []
  beyond = route.quickest(traffic.ice, 0, pool, to) else []
  lane = timetable.along(there + beyond[1..], traffic, second, 12 * hour) else []
  expect traffic.extend_lane(second, lane)
  expect set_sail(edit traffic, ship, to, 12 * hour)
    or open_passage(traffic, ship, to, 12 * hour) is none
  traffic.vessels[1..].map(vessel => vessel.passage)
}

test "a breaker in any pool or in open sea keeps nobody out, whichever way it's to go on" {
  set_time_limit(120s)
  (port, hull) = (cell_of(each(0..port_count)), each(Hull.light, Hull.strong))
  for (pool, to) in [
    (port, port),
    (port, cell_of(calf_isle)),
    (chart.breaker_berths[0] - 1, port),
  ] {
    with_no_more_lane = passages_past(pool, none, to, hull)
    for onward in grid.neighbors(pool) {
      if Winter { number: 1 }.ice().pack[onward] > Hull.breaker.limit { continue }
      expect passages_past(pool, onward, to, hull) == with_no_more_lane
    }
  }
}
