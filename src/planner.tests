// These tests run the planner and the map against a model of the air, with trucks that never
// finish. A lower bay's truck leaves sooner.
import codec
import random
import sha256 { sha256 }
import ./harness/air { Air, row_of }
import ./links { Conflict }
import ./radio_map { Measurement }
import ./report
import ./truck/bay_table

const policy = Policy { max_group: 8, retest_after: 1h }

type Yard {
  air: Air,
  rng: random.Rng,
  bays: List<Bay>,
  last_call: List<Bay> = [],
  line: Line = Line.new(),
  map: RadioMap = RadioMap.new(Map(), Map()),
  now: Moment = Moment.epoch(),
  turns: List<Turn> = [],
}

fn Yard.new(bays: Bay, take air: Air, seed: Int = 1) -> Yard {
  var yard = Yard { air, rng: random.new(seed), bays: List.filled_by(bays, i => i + 1) }
  for bay in yard.bays { yard.line.join(bay) }
  yard
}

fn Yard.next_turn(self) -> Turn { plan(@line, @bays, @last_call, @map, policy, @now) }

// Checks the rules for every turn, and keeps just these rounds' turns in `turns`.
fn Yard.run(edit self, rounds: Int) {
  @turns.clear()
  for _ in 0..rounds {
    turn = @next_turn()
    expect 1 <= turn.bays.size <= 8
    has_conflict = turn.bays.any(a => turn.bays.any(b => @map.link(a, b) is :conflict(_)))
    expect has_conflict == (turn.mark is :retest)

    var heard = List<Measurement>()
    for bay in turn.bays {
      loss = @air.carry(bay, turn.bays, edit @rng).count(has_arrived => not has_arrived)
      heard.push(Measurement { bay, loss })
    }

    @map.learn(heard, @now)
    @line.advance(turn.bays)
    @now += 100ms
    @turns.push(turn)
  }
}

fn Yard.conflicts(self) -> List<(Bay, Bay)> {
  @map.links.keys().filter(((a, b)) => @map.link(a, b) is :conflict(_)).sorted()
}

fn Yard.turns_of(self, bay: Bay) -> Int { @turns.count(turn => turn.bays.has(bay)) }

test "a row of bays is mapped, and then nobody is drowned" {
  var yard = Yard(8, row_of(8), seed: each(0..5))
  yard.run(600)
  expect yard.conflicts() == [(1, 2), (2, 3), (3, 4), (4, 5), (5, 6), (6, 7), (7, 8)]

  yard.run(100)
  for turn in yard.turns {
    expect turn.mark is :regular and turn.bays.size >= 3
    expect turn.bays.all(a => turn.bays.all(b => not yard.air.conflict(a, b)))
  }
}

test "the turns that map a row of bays are those of the release before `--last-call`" {
  var yard = Yard(20, Air { ..row_of(20), weak: Map.of_pairs([(Bay(5), 0.5)]) })
  yard.run(1000)
  expect codec.hex(sha256("{yard.turns}")[..8]) == "299b3ecabefadba8"
}

test "a bay that drowns another without being drowned is found" {
  var yard = Yard(6, Air { drowns: [(2, 5), (6, 1)] }, seed: each(0..5))
  yard.run(300)
  expect yard.conflicts() == [(1, 6), (2, 5)]
}

test "a weak or a fading bay gets nobody blamed" {
  share = each(0.1, 0.3, 0.5, 0.8, 1.0)
  lossy: Map<Bay, F64> = Map.of_pairs([(Bay(each(1, 4)), share)])
  var yard = Yard(6, each(Air { weak: lossy }, Air { fading: lossy }))
  for _ in 0..100 {
    yard.run(10)
    expect yard.conflicts() == []
  }
}

test "a bay that turns weak gets nobody blamed, and is still found out once it's mended" {
  var yard = Yard(4, Air {})
  yard.run(50)
  yard.air.weak[2] = 0.9
  yard.run(300)
  expect yard.conflicts() == []

  yard.air = Air { drowns: [(3, 2)] }
  yard.run(300)
  expect yard.conflicts() == [(2, 3)]
}

fn Yard.is_called_weak(self, bay: Bay) -> Bool {
  found = report.next_bay(@map, u8(bay - 1)) else panic("it has had a turn")
  bay_table.format([found]).contains("weak by itself")
}

test "a bay isn't called weak for good because of one bad spell" {
  var yard = Yard(3, Air { weak: Map.of_pairs([(Bay(2), 1.0)]) })
  yard.run(8)
  expect yard.is_called_weak(2)

  yard.air = Air {}
  yard.run(1000)
  expect not yard.is_called_weak(2)
}

type Radio = good | loses_half | dead | fades

fn air_with(radios: [Radio]) -> Air {
  var air = Air {}
  for i, radio in radios {
    match radio {
      :good => {}
      :loses_half => air.weak[i + 1] = 0.5
      :dead => air.weak[i + 1] = 1.0
      :fades => air.fading[i + 1] = 0.3
    }
  }

  air
}

test "whatever the radios were like before, the table soon calls just the weak ones weak" (
  before: [Radio; 4],
  rounds_before: u8,
  after: [Radio; 4],
) {
  var yard = Yard(4, air_with(before))
  yard.run(rounds_before)
  yard.air = air_with(after)
  yard.run(300)
  for i, radio in after {
    // One that fades may be on either side of the line.
    if radio is not :fades { expect yard.is_called_weak(i + 1) == (radio is not :good) }
  }
}

test "a conflict is retested once an hour, and cleared when it's gone" {
  var yard = Yard(2, row_of(2))
  yard.run(100)
  yard.now += 1h
  yard.run(100)
  expect yard.turns.count(turn => turn.mark is :retest) == 1
  expect yard.conflicts() == [(1, 2)]

  yard.air = Air {}
  yard.now += 1h
  yard.run(100)
  expect yard.turns.count(turn => turn.mark is :retest) == 2
  expect yard.conflicts() == []
}

test "a real conflict stands when its drowned bay also fades now and then" {
  var yard = Yard(2, Air { drowns: [(2, 1)] }, seed: each(0..5))
  yard.run(100)
  yard.air.fading[1] = 0.1
  for _ in 0..30 {
    yard.run(10)
    expect yard.conflicts() == [(1, 2)]
  }
}

test "when everyone conflicts, the soonest to leave gets most turns, and nobody starves" {
  var air = Air {}
  for a in 1..=5 {
    for b in 1..=5 {
      if a != b { air.drowns.push((a, b)) }
    }
  }

  var yard = Yard(5, air)
  yard.run(400)
  expect yard.conflicts().size == 10

  yard.run(160)
  expect yard.bays.map(bay => yard.turns_of(bay)) == [120, 10, 10, 10, 10]
}

type SmallBay = Int where 1 <= it <= 6

test "in any air, no wait is longer than four rounds for each truck" (
  drowns: List<(SmallBay, SmallBay)>,
  seed: u8,
) {
  var yard = Yard(6, Air { drowns: drowns.map(((a, b)) => (Bay(a), Bay(b))) }, seed)
  yard.run(60)
  for start in 0..=36 {
    for bay in yard.bays {
      expect yard.turns[start..start + 24].any(turn => turn.bays.has(bay))
    }
  }
}

test "weak bays that leave soon don't use up all the tests" {
  var air = Air { drowns: [(7, 8), (8, 7)] }
  for bay in 1..=6 { air.weak[bay] = 0.5 }
  var yard = Yard(8, air)
  yard.run(400)
  expect yard.conflicts() == [(7, 8)]
}

test "a mended bay is measured again, though it shares every turn with three that are dead" {
  var yard = Yard(4, Air {})
  yard.run(14)
  yard.map.learn([Measurement { bay: 4, loss: 32 }], yard.now)
  expect yard.is_called_weak(4)

  yard.air = air_with([:dead, :dead, :dead, :good])
  yard.run(300)
  expect not yard.is_called_weak(4)
}

test "a drowned bay that once faded is rescued, though three weak bays leave before it" {
  var yard = Yard(5, Air { ..air_with([:loses_half, :loses_half, :loses_half]), drowns: [(4, 5)] })
  for bay in 1..=3 { yard.map.learn([Measurement { bay, loss: 20 }], yard.now) }
  yard.map.learn([Measurement { bay: 5, loss: 32 }], yard.now)
  yard.run(1000)
  expect yard.conflicts() == [(4, 5)]
}

test "in any air, a bay that's due a turn alone has it within four rounds for each truck" (
  radios: [Radio; 6],
  drowns: List<(SmallBay, SmallBay)>,
  seed: u8,
) {
  air = Air { ..air_with(radios), drowns: drowns.map(((a, b)) => (Bay(a), Bay(b))) }
  var yard = Yard(6, air, seed), waits = [0; 6]
  for _ in 0..150 {
    yard.run(1)
    for i, bay in yard.bays {
      is_waiting = yard.map.history(bay).is_due_a_turn_alone() and yard.turns[0].bays != [bay]
      waits[i] = if is_waiting { waits[i] + 1 } else { 0 }
      expect waits[i] <= 4 * 6
    }
  }
}

type Crowd = Int where 2 <= it <= 12
type Period = Int where 2 <= it <= 10
type HeavyTenths = Int where 6 <= it <= 10

test "however a bay fades alone, two in five of its turns are away from a neighbor that drowns it" (
  bays: Crowd,
  picks: (u8, u8),
  fades_every: Period,
  drowned_tenths: HeavyTenths,
  is_on_last_call: [Bool; 12],
) {
  victim = Bay(1 + picks.0 % bays)
  neighbor = Bay(1 + (victim + picks.1 % (bays - 1)) % bays)
  var yard = Yard(bays, Air { drowns: [(neighbor, victim)], drowning: F64(drowned_tenths) / 10.0 })
  yard.last_call = yard.bays.filter(bay => is_on_last_call[bay - 1])
  for loss in [0, 32] {
    yard.map.learn([Measurement { bay: victim, loss }], yard.now)
  }

  var turns = List<Turn>(), turns_alone = 0
  while turns.size < 100 {
    is_alone = yard.next_turn().bays == [victim]
    turns_alone += Int(is_alone)
    yard.air.fading[victim] = if is_alone and turns_alone % fades_every == 0 { 1.0 } else { 0.0 }
    yard.run(1)
    turns.extend(yard.turns.filter(turn => turn.bays.has(victim)))
  }

  expect turns.count(turn => not turn.bays.has(neighbor)) >= 40
}

test "a retest that's due gets its turn, though weak or fading bays need tests too" {
  (a, b) = each((1, 2), (1, 12), (11, 12))
  var yard = Yard(12, Air { drowns: [(a, b), (b, a)] })
  yard.run(200)
  expect yard.conflicts() == [(a, b)]

  for bay in [3, 5, 7] { yard.air.weak[bay] = 0.5 }
  for bay in [4, 6, 8] { yard.air.fading[bay] = 0.1 }
  yard.run(200)
  for bay in [a, b] { yard.map.learn([Measurement { bay, loss: 32 }], yard.now) }

  // That's a minute, where the ordinary retest is an hour away.
  yard.run(600)
  expect yard.turns.any(turn => turn.mark is :retest and turn.bays.sorted() == [a, b])
}

test "a truck on last call that conflicts with the rest yields only the fair rounds" {
  var yard = Yard(4, Air { drowns: [(1, 2), (1, 3), (1, 4)] })
  yard.run(200)
  yard.last_call = [1]
  yard.now += 1h
  yard.run(120)
  expect yard.turns_of(1) == 90 and yard.turns.all(turn => turn.mark is :regular)
  expect [2, 3, 4].all(bay => yard.turns_of(bay) == 30)

  // The retests that fell due meanwhile don't wait for another hour.
  yard.last_call = []
  yard.run(16)
  expect yard.turns.count(turn => turn.mark is :retest) == 3
}

test "during a last call, a pair is retested only if both are on it" {
  var yard = Yard(3, Air { drowns: [(1, 2), (1, 3)] })
  yard.run(200)
  yard.last_call = [1, 3]
  yard.now += 1h
  yard.run(100)
  expect yard.turns.filter(turn => turn.mark is :retest).map(turn => turn.bays.sorted()) == [[1, 3]]
}

test "a truck that's overdue still leads every second round, ahead of one on last call" {
  var yard = Yard(2, row_of(2))
  yard.run(100)
  yard.last_call = [2]
  yard.run(8)
  expect yard.turns.map(turn => turn.bays[0]) == [1, 2, 1, 2, 1, 2, 1, 2]
}

test "trucks on last call keep their rounds when an untested bay comes to the front of the line" {
  var yard = Yard(3, Air {})
  yard.run(8)
  yard.last_call = [1, 2, 3]
  for bay in 4..=20 {
    yard.bays.push(bay)
    yard.line.join(bay)
  }

  yard.run(100)
  expect [1, 2, 3].all(bay => yard.turns_of(bay) == 100)
}

test "in any air, trucks on last call make no wait longer than four rounds for each truck" (
  drowns: List<(SmallBay, SmallBay)>,
  is_on_last_call: [Bool; 6],
  seed: u8,
) {
  var yard = Yard(6, Air { drowns: drowns.map(((a, b)) => (Bay(a), Bay(b))) }, seed)
  yard.last_call = yard.bays.filter(bay => is_on_last_call[bay - 1])
  yard.run(60)
  for start in 0..=36 {
    for bay in yard.bays {
      expect yard.turns[start..start + 24].any(turn => turn.bays.has(bay))
    }
  }
}

test "whatever the radios were like, trucks on last call are soon sending together once they're good" (
  radios: [Radio; 6],
  drowns: List<(SmallBay, SmallBay)>,
  is_on_last_call: [Bool; 6],
  bad_rounds: u8,
) {
  var yard = Yard(6, Air { ..air_with(radios), drowns: drowns.map(((a, b)) => (Bay(a), Bay(b))) })
  yard.last_call = yard.bays.filter(bay => is_on_last_call[bay - 1])
  yard.run(bad_rounds)
  yard.air = Air {}

  // A conflict can still be found from the turns before, and then has to wait for its retest.
  yard.run(100)
  yard.now += 1h
  yard.run(300)
  expect yard.turns.last_items(4).any(turn => yard.last_call.all(bay => turn.bays.has(bay)))
}

// The group isn't too large, and all its pairs are compatible, but for one bay's untested ones.
fn can_share(bays: [Bay], map: RadioMap, max_group: Int) -> Bool {
  bays.size <= max_group and bays.any(newcomer => {
    bays.all(a => bays.all(b => {
      link = map.link(a, b)
      a == b or link is :compatible or (link is :untested and [a, b].has(newcomer))
    }))
  })
}

type Known = untested | compatible | suspect | conflict
type SmallGroup = Int where 1 <= it <= 6
type Cycle = Int where 0 <= it < 8

test "on any map, each truck on last call is chosen if it can share with those chosen before it" (
  known: List<(SmallBay, SmallBay, Known)>,
  is_on_last_call: [Bool; 6],
  max_group: SmallGroup,
  rounds_before: Cycle,
) {
  var yard = Yard(6, Air {}), links = Map<(Bay, Bay), links.Link>()
  for _ in 0..rounds_before { yard.line.advance([yard.line.places[0].bay]) }
  for a in 1..=6 {
    for b in a + 1..=6 { links[(a, b)] = :compatible }
  }

  for (a, b, it) in known {
    links[radio_map.pair(a, b)] = match it {
      :untested => :untested
      :compatible => :compatible
      :suspect => :suspect(Suspicion { victim: a, least_loss: 9, strikes: 1, awaits_control: true })
      :conflict => :conflict(Conflict { tested_at: yard.now, is_in_doubt: true })
    }
  }

  map = RadioMap(Map(), links)
  last_call = yard.bays.filter(bay => is_on_last_call[bay - 1])
  if last_call.is_empty() { return }
  var chosen: List<Bay> = match yard.line.round % 4 {
    0 => [yard.line.places[0].bay]
    2 => []
    else => [1]
  }

  for bay in last_call {
    if not chosen.has(bay) and can_share(chosen + [bay], map, max_group) { chosen.push(bay) }
  }

  turn = plan(yard.line, yard.bays, last_call, map, Policy { ..policy, max_group }, yard.now)
  needs_test = last_call.any(a => {
    last_call.any(b => a != b and map.link(a, b) is :suspect(_) | :conflict(_))
  })

  if needs_test and yard.line.round % 4 == 2 and max_group > 1 {
    expect turn.bays.size == if turn.mark is :retest { 2 } else { 1 }
    expect turn.bays.all(bay => last_call.has(bay))
  } else {
    expect turn.bays.first_items(chosen.size) == chosen and can_share(turn.bays, map, max_group)
  }
}
