// The harms that Traffic's rules are there to prevent, as a crew would put them.
import ./ice { Ice }
import ./passage { Leg, for_good }
import ./traffic { Traffic }
import ./weather { Minute }

// At no minute of a passage is there ice around a vessel that's too thick for its hull.
pub proof fn nobody_is_beset(traffic: Traffic, id: Int, leg: Leg, time: Minute) {
  require 0 <= id < traffic.vessels.size and traffic.vessels[id].passage.has(leg)
  require leg.depart <= time <= leg.arrive
  claim traffic.ice.thickness(leg.from, time) <= traffic.vessels[id].hull.limit
  claim traffic.ice.thickness(leg.to, time) <= traffic.vessels[id].hull.limit
}

// Of two vessels that take the same stretch, the first one in is the first one out.
pub proof fn nobody_overtakes(
  traffic: Traffic,
  leader: Int,
  follower: Int,
  ahead: Leg,
  behind: Leg,
) {
  require 0 <= leader < traffic.vessels.size and traffic.vessels[leader].passage.has(ahead)
  require 0 <= follower < traffic.vessels.size and traffic.vessels[follower].passage.has(behind)
  require leader != follower and ahead.from == behind.from and ahead.to == behind.to
  claim if ahead.depart <= behind.depart { ahead.arrive < behind.arrive }
}

// Nobody sails into a cell of ice where a breaker is lying, whether that's before its lane, between
// two legs of it or after it.
pub proof fn nobody_sails_over_a_breaker(
  traffic: Traffic,
  id: Int,
  other: Int,
  leg: Leg,
  time: Minute,
) {
  require 0 <= id < traffic.vessels.size and traffic.vessels[id].hull == :breaker
  require 0 <= other < traffic.vessels.size and other != id
  require traffic.vessels[other].passage.has(leg) and traffic.ice.pack[leg.to] > 0
  require traffic.now <= time < for_good and leg.depart <= time <= leg.arrive

  spec lane = traffic.vessels[id].passage

  claim every k in 0..=lane.size {
    spec has_come = if k == 0 {
      traffic.vessels[id].berth == leg.to
    } else {
      lane[k - 1].to == leg.to and lane[k - 1].arrive <= time
    }

    not has_come or (k < lane.size and lane[k].depart <= time)
  }
}

// However long a channel is, whoever enters it behind another vessel is still behind on every
// stretch of it. A breaker can only be passed where it stops in open water.
pub proof fn convoys_keep_their_order(
  traffic: Traffic,
  leader: Int,
  follower: Int,
  i: Int,
  j: Int,
  length: Int,
) {
  require 0 <= leader < traffic.vessels.size and 0 <= follower < traffic.vessels.size

  spec ahead = traffic.vessels[leader].passage
  spec behind = traffic.vessels[follower].passage

  require leader != follower and share_a_channel(ahead, i, behind, j, length)
  require ahead[i].depart <= behind[j].depart
  require traffic.vessels[leader].hull != :breaker or every k in i + 1..i + length {
    traffic.ice.pack[ahead[k].from] > 0 or ahead[k - 1].arrive == ahead[k].depart
  }

  claim every k in 0..length { ahead[i + k].arrive <= behind[j + k].depart }

  if length > 1 {
    convoys_keep_their_order(traffic, leader, follower, i, j, length - 1)
  }
}

// From their legs `i` and `j` on, two passages take the same `length` stretches.
pub spec fn share_a_channel(ours: [Leg], i: Int, theirs: [Leg], j: Int, length: Int) -> Bool {
  0 <= i < i + length <= ours.size and 0 <= j < j + length <= theirs.size and every k in 0..length {
    ours[i + k].from == theirs[j + k].from and ours[i + k].to == theirs[j + k].to
  }
}

// No breaker is held to a lane for nothing. If it can't be recalled from a last stretch that it
// hasn't begun, no other breaker will make that cut, and some vessel would be beset without it.
pub proof fn only_a_needed_cut_is_kept(traffic: Traffic, id: Int, last: Leg, uncut: Ice) {
  require 0 <= id < traffic.vessels.size and traffic.vessels[id].hull == :breaker
  require traffic.vessels[id].passage.last() == last and last.depart >= traffic.now
  require not traffic.can_recall(id)
  require uncut.pack == traffic.ice.pack and identical(uncut.weather, traffic.ice.weather)
  require every cut in uncut.cuts[last.to] {
    cut != last.arrive and traffic.ice.cuts[last.to].has(cut)
  }

  claim every other in 0..traffic.vessels.size {
    other == id
      or traffic.vessels[other].hull != :breaker
      or every leg in traffic.vessels[other].passage {
        leg.to != last.to or leg.arrive != last.arrive
      }
  }

  claim any vessel in traffic.vessels {
    any leg in vessel.passage { not leg.is_open(uncut, vessel.hull) }
  }
}
