// A model of the depot's radios, for tests. It knows the truth that the server has to learn.
import random { Rng }
import /share/terms { Bay }

pub data Air {
  drowns: List<(Bay, Bay)> = [],     // the first bay drowns the second
  drowning: F64 = 0.8,               // the share of its datagrams that a drowned bay loses
  weak: Map<Bay, F64> = Map(),       // the share of its datagrams that a bay always loses
  fading: Map<Bay, F64> = Map(),     // the share of its turns in which a bay loses everything
  late: Map<Bay, Duration> = Map(),  // how long the depot's replies take to reach a bay
  uplink_delay: Duration = 0s,       // and how long every request takes to reach the depot
}

// Each bay and the next drown each other, as along a wall.
pub fn row_of(bays: Bay) -> Air {
  var air = Air {}
  for bay in 1..bays { air.drowns.extend([(bay, bay + 1), (bay + 1, bay)]) }
  air
}

pub fn Air.conflict(self, a: Bay, b: Bay) -> Bool { @drowns.has((a, b)) or @drowns.has((b, a)) }

// Says, for each datagram of a bay's burst, whether it arrives.
pub fn Air.carry(self, bay: Bay, senders: [Bay], edit rng: Rng) -> List<Bool> {
  is_faded = rng.chance(@fading.get(bay) else 0.0)
  is_drowned = senders.any(other => @drowns.has((other, bay)))
  chance = (1.0 - (@weak.get(bay) else 0.02)) * if is_drowned { 1.0 - @drowning } else { 1.0 }
  List.filled_by(terms.burst_size, _ => not is_faded and rng.chance(chance))
}
