// The harms that Traffic's rules are there to prevent, as a crew would put them.
import ./grid { Cell }
import ./ice { Ice }
import ./passage { Leg, for_good }
import ./traffic { Traffic, can_stop_after, stays_open }
import ./weather { Minute }

// At no minute of a passage is there ice around a vessel that's too thick for its hull.
pub proof fn nobody_is_beset(traffic: Traffic, id: Int, leg: Leg, time: Minute) {
  require 0 <= id < traffic.vessels.size and traffic.vessels[id].passage.has(leg)
  require leg.depart <= time <= leg.arrive
  claim traffic.ice.thickness(leg.from, time) <= traffic.vessels[id].hull.limit
  claim traffic.ice.thickness(leg.to, time) <= traffic.vessels[id].hull.limit
}

// Of two vessels that take the same stretch, the first one in is the first one out.
pub proof fn nobody_overtakes(
  traffic: Traffic,
  leader: Int,
  follower: Int,
  ahead: Leg,
  behind: Leg,
) {
  require 0 <= leader < traffic.vessels.size and traffic.vessels[leader].passage.has(ahead)
  require 0 <= follower < traffic.vessels.size and traffic.vessels[follower].passage.has(behind)
  require leader != follower and ahead.from == behind.from and ahead.to == behind.to
  claim if ahead.depart <= behind.depart { ahead.arrive < behind.arrive }
}

// Nobody sails into a cell of ice where a breaker is lying, whether that's before its lane, between
// two legs of it or after it.
pub proof fn nobody_sails_over_a_breaker(
  traffic: Traffic,
  id: Int,
  other: Int,
  leg: Leg,
  time: Minute,
) {
  require 0 <= id < traffic.vessels.size and traffic.vessels[id].hull == :breaker
  require 0 <= other < traffic.vessels.size and other != id
  require traffic.vessels[other].passage.has(leg) and traffic.ice.pack[leg.to] > 0
  require traffic.now <= time < for_good and leg.depart <= time <= leg.arrive

  spec lane = traffic.vessels[id].passage

  claim every k in 0..=lane.size {
    spec has_come = if k == 0 {
      traffic.vessels[id].berth == leg.to
    } else {
      lane[k - 1].to == leg.to and lane[k - 1].arrive <= time
    }

    not has_come or (k < lane.size and lane[k].depart <= time)
  }
}

// However long a channel is, whoever enters it behind another vessel is still behind on every
// stretch of it. A breaker can only be passed where it stops in open water.
pub proof fn convoys_keep_their_order(
  traffic: Traffic,
  leader: Int,
  follower: Int,
  i: Int,
  j: Int,
  length: Int,
) {
  require 0 <= leader < traffic.vessels.size and 0 <= follower < traffic.vessels.size

  spec ahead = traffic.vessels[leader].passage
  spec behind = traffic.vessels[follower].passage

  require leader != follower and share_a_channel(ahead, i, behind, j, length)
  require ahead[i].depart <= behind[j].depart
  require traffic.vessels[leader].hull != :breaker or every k in i + 1..i + length {
    traffic.ice.pack[ahead[k].from] > 0 or ahead[k - 1].arrive == ahead[k].depart
  }

  claim every k in 0..length { ahead[i + k].arrive <= behind[j + k].depart }

  if length > 1 {
    convoys_keep_their_order(traffic, leader, follower, i, j, length - 1)
  }
}

// From their legs `i` and `j` on, two passages take the same `length` stretches.
pub spec fn share_a_channel(ours: [Leg], i: Int, theirs: [Leg], j: Int, length: Int) -> Bool {
  0 <= i < i + length <= ours.size and 0 <= j < j + length <= theirs.size and every k in 0..length {
    ours[i + k].from == theirs[j + k].from and ours[i + k].to == theirs[j + k].to
  }
}

// No breaker is held to a lane for nothing. Suppose that it can't be recalled, but gave up all but
// its first `kept` legs anyway, and the ice was left `uncut` by the rest. Then some vessel would be
// beset, or would find the breaker lying in the ice in her way.
pub proof fn no_shorter_lane_would_do(traffic: Traffic, id: Int, kept: Int, uncut: Ice) {
  require 0 <= id < traffic.vessels.size and traffic.vessels[id].hull == :breaker

  spec lane = traffic.vessels[id].passage

  require 0 <= kept < lane.size and every k in kept..lane.size { lane[k].depart >= traffic.now }
  require not traffic.can_recall(id)
  require uncut.pack == traffic.ice.pack and identical(uncut.weather, traffic.ice.weather)
  require every cell: Cell {
    every cut in uncut.cuts[cell] {
      traffic.ice.cuts[cell].has(cut)
        and ((every k in kept..lane.size { lane[k].to != cell or lane[k].arrive != cut })
          or any other in 0..traffic.vessels.size {
            other != id
              and traffic.vessels[other].hull == :breaker
              and traffic.vessels[other].passage.any(leg => leg.to == cell and leg.arrive == cut)
          })
    }
  }

  spec end = lane[kept].from
  spec stops_at = if kept == 0 { traffic.now } else { lane[kept - 1].arrive }

  claim (any vessel in traffic.vessels {
    any leg in vessel.passage { not leg.is_open(uncut, vessel.hull) }
  })
    or (traffic.ice.pack[end] > 0 and any other in 0..traffic.vessels.size {
      other != id and any leg in traffic.vessels[other].passage {
        (leg.from == end or leg.to == end) and leg.arrive >= stops_at
      }
    })

  prove not can_stop_after(traffic, id, kept)
  if every vessel in traffic.vessels {
    every leg in vessel.passage { leg.is_open(uncut, vessel.hull) }
  } {
    prove every cell: Cell { stays_open(traffic, cell, id, kept) }
    prove end == traffic.vessels[id].stop_after(kept, traffic.now).cell
  }
}
