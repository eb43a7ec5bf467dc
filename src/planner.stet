// Chooses who sends in each round.
//
// Of every four rounds, two are led by the truck that leaves soonest, one by the truck at the front
// of the line, and one goes to a test, if the map needs any. Trucks on last call come right after
// the leader, and take the round for tests for themselves, or for a test of them.
import /share/terms { Bay, Mark, max_bays }
import ./group
import ./line { Line, rounds_per_cycle }
import ./links { Separation, Suspicion }
import ./radio_map { RadioMap }

pub type GroupSize = Int where 1 <= it <= max_bays

pub data Policy { max_group: GroupSize, retest_after: Duration }

pub data Turn { mark: Mark, bays: List<Bay> }

const round_for_tests = 2

// Bays that conflict share a turn only if it's marked as a retest, and has nobody else. Bays that
// aren't known to be compatible never share a regular one.
pub spec fn is_safe(mark: Mark, bays: [Bay], map: RadioMap) -> Bool {
  every a in bays {
    every b in bays {
      a == b or match map.link(a, b) {
        :compatible => true
        :untested | :suspect(_) => mark is :trial
        :apart(_) => mark is :trial and bays.size == 2
        :conflict(_) => mark is :retest and bays.size == 2
      }
    }
  }
}

spec fn is_due(a: Bay, b: Bay, map: RadioMap, policy: Policy, now: Moment) -> Bool {
  map.link(a, b) is :conflict(it) and it.is_due_a_retest(now, policy.retest_after)
}

// The pair is under suspicion, kept apart or due a retest, or the one bay is due a turn alone.
spec fn is_in_question(a: Bay, b: Bay, map: RadioMap, policy: Policy, now: Moment) -> Bool {
  if a == b { return map.history(a).is_due_a_turn_alone() }
  map.link(a, b) is :suspect(_) | :apart(_) or is_due(a, b, map, policy, now)
}

// The bays that a round may go to testing.
spec fn subjects(by_departure: [Bay], last_call: [Bay]) -> [Bay] {
  if last_call.is_empty() { by_departure } else { last_call }
}

// A retest, a turn alone, or a turn of two bays that are kept apart, with nobody but these in it.
spec fn Turn.is_test_of(self, bays: [Bay], map: RadioMap) -> Bool {
  (every bay in @bays { bays.has(bay) })
    and (@mark is :retest
      or @bays.size == 1
      or (@bays is [a, b] and map.link(a, b) is :suspect(_) | :apart(_)))
}

// **A truck on last call doesn't lose the round to any truck but those that come before it:** the
// ones on last call that leave sooner, and the one whose round it is by the other rules.
spec fn serves_last_calls(
  bays: [Bay],
  line: Line,
  by_departure: [Bay],
  last_call: [Bay],
  map: RadioMap,
  max_group: Int,
) -> Bool {
  leader = promised_to(line, by_departure)
  every i, bay in last_call {
    bays.has(bay)
      or (bays.size == max_group and every it in bays { it == leader or last_call[..i].has(it) })
      or any it in bays {
        (it == leader or last_call[..i].has(it))
          and map.link(it, bay) is not :compatible
          and (i > 0 or map.link(it, bay) is not :untested)
      }
  }
}

spec fn promised_to(line: Line, by_departure: [Bay]) -> Bay? {
  if line.round % 4 == 0 { return line.places.first()?.bay }
  if line.round % 2 == 1 { by_departure.first() } else { none }
}

// `by_departure` has the bays that are in line, beginning with the one whose truck leaves soonest.
// `last_call` has those of them that are on last call, in the same order.
pub fn plan(
  line: Line,
  by_departure: [Bay],
  last_call: [Bay],
  map: RadioMap,
  policy: Policy,
  now: Moment,
) -> Turn {
  require not line.places.is_empty() and not by_departure.is_empty()
  proved require every bay in last_call { by_departure.has(bay) }
  claim is_safe(result.mark, result.bays, map)
  claim if by_departure.all_distinct(bay => bay) { result.bays.all_distinct(bay => bay) }
  claim 1 <= result.bays.size <= policy.max_group
  claim every bay in result.bays { line.has(bay) or by_departure.has(bay) }
  claim if line.is_fair_round() { result.bays.has(line.places[0].bay) }
  claim if line.round % 2 == 1 { result.bays.has(by_departure[0]) }

  // The mark can't be used to put a conflicting pair together before it's due.
  claim if result.mark is :retest { result.bays is [a, b] and is_due(a, b, map, policy, now) }

  // While anything is in question, every fourth round goes to that or to another test. During
  // a last call, that holds among the trucks that are on it.
  claim if line.round % 4 == 2 and policy.max_group > 1 {
    every a in subjects(by_departure, last_call) {
      every b in subjects(by_departure, last_call) {
        not is_in_question(a, b, map, policy, now)
          or result.is_test_of(subjects(by_departure, last_call), map)
      }
    }
  }

  // **During a last call, a round goes to a test only if every truck in it is on last call.**
  claim serves_last_calls(result.bays, line, by_departure, last_call, map, policy.max_group)
    or (line.round % 4 == 2 and result.is_test_of(last_call, map) and any a in result.bays {
      any b in last_call { is_in_question(a, b, map, policy, now) }
    })

  claim if result.mark is :retest { result.is_test_of(subjects(by_departure, last_call), map) }

  // In groups of one, no pair can be tested, and every turn is alone already.
  is_for_tests = line.round % rounds_per_cycle == round_for_tests
  may_test = is_for_tests and policy.max_group > 1
  usual = if line.is_fair_round() { line.bays() } else { copy by_departure }
  if last_call.is_empty() {
    if may_test {
      if choose_test(by_departure, line.round, map, policy, now) is some(turn) { return turn }
      if survey(by_departure, map, policy.max_group) is some(turn) { return turn }
    }

    return group.gather(usual, map, policy.max_group)
  }

  // There's no survey now, since it's less urgent than anyone's file.
  if may_test and choose_test(last_call, line.round, map, policy, now) is some(turn) { return turn }

  // The usual leader keeps its round, or trucks on last call could starve the front of the line, or
  // one that's already overdue.
  leader = if is_for_tests { last_call[0] } else { usual[0] }
  group.gather_for_last_call(leader, last_call, usual, map, policy.max_group)
}

// Returns none if nothing is in question among these bays.
fn choose_test(waiting: [Bay], round: Size, map: RadioMap, policy: Policy, now: Moment) -> Turn? {
  require not waiting.is_empty()

  rotation = in_rotation(waiting, round)
  for done, bay in rotation {
    invariant every a in rotation[..done] {
      every b in waiting { not is_in_question(a, b, map, policy, now) }
    }

    if test_for(bay, waiting, map, policy, now) is some(turn) { return turn }
  }

  none
}

// Each bay in turn has first call on the test, so that a few can't take them all. The line's
// order wouldn't do, since bays that share every turn never change places in it.
fn in_rotation(waiting: [Bay], round: Size) -> List<Bay> {
  require not waiting.is_empty()
  claim every bay in result { waiting.has(bay) }
  claim every bay in waiting { result.has(bay) }

  bays = waiting.sorted()
  first = round / rounds_per_cycle % bays.size
  bays[first..] + bays[..first]
}

// Returns the turn that would tell the most about this bay, or none if nothing is in question.
fn test_for(bay: Bay, waiting: [Bay], map: RadioMap, policy: Policy, now: Moment) -> Turn? {
  claim if result is none {
    every other in waiting { not is_in_question(bay, other, map, policy, now) }
  }

  if map.history(bay).is_due_a_turn_alone() { return Turn { mark: :regular, bays: [bay] } }

  for other in waiting {
    if other == bay { continue }
    match map.link(bay, other) {
      :suspect(Suspicion { victim, awaits_control: true, .. })
          | :apart(Separation { victim, awaits_control: true, .. }) => {
        return Turn { mark: :regular, bays: [if victim == bay { bay } else { other }] }
      }
      :suspect(_) | :apart(_) => return Turn { mark: :trial, bays: [bay, other] }
      :conflict(conflict) if conflict.is_due_a_retest(now, policy.retest_after) => {
        return Turn { mark: :retest, bays: [bay, other] }
      }
      :untested | :compatible | :conflict(_) => {}
    }
  }

  none
}

// Puts an untested pair together. Left to `gather`, two bays might never meet, if one of them is
// always kept out by a third.
fn survey(waiting: [Bay], map: RadioMap, max_group: GroupSize) -> Turn? {
  for i, bay in waiting {
    if waiting[..i].first_where(other => map.link(bay, other) is :untested) is some(other) {
      return group.gather(
        [other, bay] + waiting.filter(it => it != other and it != bay),
        map,
        max_group,
      )
    }
  }

  none
}
