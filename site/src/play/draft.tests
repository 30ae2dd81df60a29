import random
import shading { vec2 }
import ../helpers/games { clicked, dragged, opening, run_for, somewhere }
import ../helpers/names {
  berth_of, birka, calf_isle, cell_of, dalvik, dunlin, eider, eidsund, fulmar, gannet, holm, linnet,
  lysvik, pipit, plover, pool_of, sisu, skua, tarmo, tern, wren, ymer,
}
import ../rules/ice { land }

const start = fleet.home(sisu)

test "a lane follows the pointer, and going back rubs it out" {
  var lane = Draft(Game(1), sisu, true)
  for step in [1, 2, 3, 4, 3, 2] { lane.reach(grid.center(start + step)) }
  expect lane.cells == [start, start + 1, start + 2]
  expect lane.outcome.traffic.vessels[sisu].end() == start + 2
}

test "a lane can't be drawn onto land, but a town counts as its port" {
  var lane = Draft(Game(1), sisu, true)
  lane.reach(vec2(28, 1))
  expect lane.cells == [start]
  lane.reach(pool_of(calf_isle) + vec2(0, 3))
  expect lane.cells.last() == cell_of(calf_isle)
}

test "a lane can leave a port by the way that it came" {
  var lane = Draft(Game(1), sisu, true)
  lane.reach(pool_of(calf_isle))
  lane.reach(grid.center(lane.cells[lane.cells.size - 5]))
  expect lane.cells.has(cell_of(calf_isle)) and lane.cells.last() != cell_of(calf_isle)
}

test "nobody will follow until the lane reaches a port" {
  var lane = Draft(Game(1), sisu, true)
  lane.reach(vec2(20, 20))
  expect lane.followers().is_empty()
  lane.reach(pool_of(calf_isle))
  expect lane.followers().size > 3
  expect lane.followers().all(id => lane.outcome.traffic.vessels[id].end() == cell_of(calf_isle))
}

test "a lane is followed, or comes too late, or is left for later, or is of no use" {
  expect dragged(opening(), sisu, pool_of(holm)).uptake()
    == :followed([tern, dunlin, plover, pipit], [eider, fulmar, skua, gannet])
  expect dragged(opening(), sisu, vec2(17, 20)).uptake() == :unused
  expect dragged(opening(), sisu, pool_of(eidsund)).uptake() is :undecided(at)
    and at.size == 1
    and at.get(cell_of(birka)) == some([wren, linnet])

  var game = opening()
  run_for(edit game, 191 * 60)
  expect dragged(game, sisu, pool_of(holm)).uptake() == :too_late
}

test "a draft replaces a lane that nobody needs, or else goes on from its end" {
  var game = Game(1)
  expect game.order(sisu, [start, start + 1, start + 2])
  expect Draft(game, sisu, true).cells == [start]
  expect Draft(game, sisu, false).cells == [start + 2]
}

test "a lane that's rubbed out to its start leaves the game as it was" {
  var lane = Draft(Game(1), sisu, true)
  for step in [2, 0] { lane.reach(grid.center(start + step)) }
  expect lane.cells == [start]
  expect lane.outcome.traffic.vessels == Game(1).traffic.vessels
}

test "a lane that's refused isn't drawn" {
  var lane = Draft(Game(1), breaker_count, false)
  lane.reach(grid.center(start))
  expect lane.cells == [fleet.home(breaker_count)]

  var first = Draft(Game(1), sisu, true)
  first.reach(grid.center(start + 8))
  var second = Draft(first.outcome, ymer, true)
  second.reach(grid.center(start + 8))
  expect second.cells == [fleet.home(ymer)]
}

test "wherever on the sea a lane is dragged, the breaker is sent there, unless another will lie there" {
  set_time_limit(120s)
  seed = each(1..=8)
  var game = Game(seed), rng = random.new(u64(seed))
  for _ in 0..8 {
    var lane = Draft(game, rng.below(breaker_count), rng.chance(0.5))
    for _ in 0..4 {
      // The lanes are kept near the ice edge, so that they get in each other's way.
      point = vec2(F32(5 + rng.below(25)), F32(8 + rng.below(26)))
      (meant, end) = (cell_meant(point), lane.cells[lane.cells.size - 1])
      lane.reach(point)
      is_taken = game.traffic.ice.pack[meant] > 0 and any other in 0..breaker_count {
        other != lane.breaker and game.traffic.vessels[other].end() == meant
      }

      expect lane.outcome.traffic.vessels[lane.breaker].end()
        == (if game.traffic.ice.pack[meant] == land or is_taken { end } else { meant })
    }

    game = lane.outcome
    run_for(edit game, rng.below(90))
  }
}

test "a ship that only changes her plan for another channel isn't said to follow" {
  var game = Game(1)
  for (breaker, port) in [(sisu, dalvik), (ymer, eidsund)] {
    game = clicked(game, breaker, pool_of(port))
  }

  var out_to_sea = Draft(game, tarmo, false)
  out_to_sea.reach(vec2(9, 31))
  expect out_to_sea.followers() == []
}

test "a ringed ship comes behind the breaker, and a lane with none can be taken back" {
  set_time_limit(120s)
  (seed, stops_in_channels) = (each(List.filled_by(24, k => k + 1) + [230, 441]), each(false, true))
  var game = Game(seed), rng = random.new(u64(seed))
  for _ in 0..12 {
    var lane = Draft(game, rng.below(breaker_count), rng.chance(0.5))
    lane.reach(grid.center(somewhere(game, edit rng, stops_in_channels, port_count)))
    game = lane.outcome
    kept = lane.before.traffic.vessels[lane.breaker].passage.size
    drawn = game.traffic.vessels[lane.breaker].passage[kept..]
    for id, ship in game.traffic.vessels {
      if lane.followers().has(id) {
        expect ship.passage.any(leg => {
          drawn.any(cut => cut.to == leg.to and cut.arrive <= leg.arrive)
            or (leg.to == drawn[0].from and drawn[0].depart <= leg.arrive)
        })
      } else {
        expect ship.passage.all(
          leg => lane.before.traffic.ice.thickness(leg.to, leg.arrive) <= ship.hull.limit
        )
      }
    }

    var undone = copy game
    undone.recall(lane.breaker)
    left = undone.traffic.vessels[lane.breaker].passage.size
    needs_a_cut = game.traffic.vessels.any(
      ship => ship.passage.any(leg => not leg.is_open(lane.before.traffic.ice, ship.hull))
    )

    // Ships that only need the breaker out of their way don't mind if it stops further back.
    if lane.followers().is_empty() {
      expect left <= kept
    } else {
      expect left > kept or (left < kept and not needs_a_cut)
    }

    run_for(edit game, rng.below(120))
  }
}

test "a ship that only needs a breaker to move off is ringed" {
  // Ymer stops in the channel before Sisu has cut the rest of it.
  var game = Game(1)
  channel = game.quickest_way(sisu, start, cell_of(calf_isle)) else panic("no route")
  (near, far) = (channel[..8], channel[7..])
  expect game.order(sisu, near + far[1..3])
  expect game.order(ymer, (game.quickest_way(ymer, fleet.home(ymer), start) else []) + near[1..])
  expect game.order(sisu, far[2..])
  expect game.traffic.vessels[breaker_count..].all(ship => ship.passage.is_empty())

  var lane = Draft(game, ymer, false)
  lane.reach(grid.center(near[7] + grid.columns * 3))
  sailing =
    lane.outcome.traffic.vessels[breaker_count..].filter(ship => not ship.passage.is_empty())
  expect sailing.any(ship => ship.passage.all(leg => leg.is_open(game.traffic.ice, ship.hull)))
  expect lane.followers().size == sailing.size
}

test "a drag from the hull of a breaker that's leading a convoy doesn't double back" {
  game = clicked(opening(), sisu, pool_of(holm))
  var recalled = copy game
  recalled.recall(sisu)

  hull = berth_of(sisu)
  via = each(hull.mix(pool_of(lysvik), 0.5), pool_of(dalvik))
  var lane = Draft(game, sisu, true)
  for (from, to) in [(hull, via), (via, pool_of(lysvik))] {
    for step in 1..=15 { lane.reach(from.mix(to, F32(step) / 15)) }
  }

  // That's 19:50.
  expect lane.outcome.traffic.vessels[sisu].passage.last()?.arrive == 650
  expect lane.outcome.traffic.vessels == clicked(recalled, sisu, pool_of(lysvik)).traffic.vessels
}

test "a drag from a hull goes straight on if others hold it to its lane, and else as it's drawn" {
  set_time_limit(120s)
  seed = each(1..=12)
  var game = Game(seed), rng = random.new(u64(seed))
  for _ in 0..8 {
    breaker = rng.below(breaker_count)
    var recalled = copy game
    recalled.recall(breaker)
    is_held_to_it =
      recalled.traffic.vessels[breaker].passage.any(leg => leg.depart >= game.traffic.now)

    var from_the_hull = Draft(game, breaker, true), drawn_on = Draft(recalled, breaker, false)
    for _ in 0..3 {
      point = pool_of(rng.below(port_count))
      from_the_hull.reach(point)
      drawn_on.reach(point)
      expected = if is_held_to_it { clicked(recalled, breaker, point) } else { drawn_on.outcome }
      expect from_the_hull.outcome.traffic.vessels == expected.traffic.vessels
    }

    game = clicked(game, breaker, grid.center(somewhere(game, edit rng, true, port_count)))
    run_for(edit game, rng.below(120))
  }
}

test "a drag to the very end of the lane that's kept orders the recall, and a mere press doesn't" {
  // Sisu has to lead the ships in Holm out to sea, but not to go on from there.
  var game = clicked(Game(1), sisu, pool_of(holm))
  run_for(edit game, 12 * 60)
  game = clicked(game, sisu, vec2(3, 30))
  var lane = Draft(game, sisu, true)
  expect not lane.is_an_order()
  lane.reach(grid.center(lane.cells[0]))
  expect lane.is_an_order() and lane.cells.size == 1
  expect 0
    < lane.outcome.traffic.vessels[sisu].passage.size
    < game.traffic.vessels[sisu].passage.size
}
