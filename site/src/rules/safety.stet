// The harms that Traffic's rules are there to prevent, as a crew would put them.
import ./ice
import ./passage { Leg }
import ./traffic { Traffic }
import ./weather { Minute }

// At no minute of a passage is there ice around a vessel that's too thick for its hull.
pub proof fn nobody_is_beset(traffic: Traffic, id: Int, leg: Leg, time: Minute) {
  require 0 <= id < traffic.vessels.size and traffic.vessels[id].passage.has(leg)
  require leg.depart <= time <= leg.arrive
  claim traffic.ice.thickness(leg.from, time) <= traffic.vessels[id].hull.limit
  claim traffic.ice.thickness(leg.to, time) <= traffic.vessels[id].hull.limit
}

// Of two vessels that take the same stretch, the first one in is the first one out.
pub proof fn nobody_overtakes(
  traffic: Traffic,
  leader: Int,
  follower: Int,
  ahead: Leg,
  behind: Leg,
) {
  require 0 <= leader < traffic.vessels.size and traffic.vessels[leader].passage.has(ahead)
  require 0 <= follower < traffic.vessels.size and traffic.vessels[follower].passage.has(behind)
  require leader != follower and ahead.from == behind.from and ahead.to == behind.to
  claim if ahead.depart <= behind.depart { ahead.arrive < behind.arrive }
}
