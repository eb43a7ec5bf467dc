// These tests run the real server, with trucks that have just about time for their files, and whose
// radios fail in a set way.
import random
import server/scenarios { kill, server_log, start }
import /share/terms { FileSize, Slot }
import ./harness/commands { trouble_of }
import ./harness/scene { five_minute_last_call, with_depot }
import ./harness/shift { Shift, Truck, Turn, loses_nothing }

with scenarios

fn has_found_a_conflict() -> Bool { server_log(0).any(line => line.ends_with(" conflict")) }

test "a shift on last call is stored, though each truck has one bad turn" {
  with_depot(five_minute_last_call, () => {
    var shift = Shift()
    for bay in 1..=8 {
      shift.arrive(bay, Truck { bay, size: 8 << 20, leaves_in: 80s + 2s * bay })
    }

    shift.play(2m, (turn, slot) => turn.number == 10 + 5 * turn.bay and slot < 16)
    expect shift.visits.all((_, visit) => visit.is_stored) and not has_found_a_conflict()
  })
}

// t8 has hours to spare, and t7 has 45 seconds. Only t7 loses anything.
fn play_neighbors(t7_size: FileSize, is_lost: fn(Turn, Slot) -> Bool) -> Shift {
  var shift = Shift()
  shift.arrive(8, Truck { bay: 8, size: 16 << 20, leaves_in: 2h })
  shift.play(500ms, loses_nothing)
  shift.arrive(7, Truck { bay: 7, size: t7_size, leaves_in: 45s })
  shift.play(45s, (turn, slot) => turn.bay == 7 and is_lost(turn, slot))
  shift
}

test "a very weak bay on last call has the turns alone that get its file through" (seed: u8) {
  var rng = random.new(seed)
  with_depot(five_minute_last_call, () => {
    shift = play_neighbors(100_000, (turn, _) => turn.company.has(8) or rng.chance(0.8))
    expect shift.visits[7].is_stored
  })
}

fn Turn.is_alone(self, nth: fn(Int) -> Bool) -> Bool { @company.is_empty() and nth(@turns_alone) }

test "a drowned bay on last call is stored, though it lost one turn alone" {
  (bad_turn, drowned_slots) = each((10, 32), (1, 32), (10, 29))
  with_depot(five_minute_last_call, () => {
    shift = play_neighbors(3_276_800, (turn, slot) => {
      (turn.company.has(8) and slot < drowned_slots) or turn.is_alone(nth => nth == bad_turn)
    })

    expect shift.visits[7].is_stored
  })
}

test "a drowned bay is stored, though it loses every eighth turn alone" {
  with_depot(if each(true, false) { five_minute_last_call } else { [] }, () => {
    shift = play_neighbors(
      3_276_800,
      (turn, _) => turn.company.has(8) or turn.is_alone(nth => nth % 8 == 1),
    )
    expect shift.visits[7].is_stored
    expect trouble_of(7) == "0 being tested with 8" and not has_found_a_conflict()
    kill()
    start([])
    expect trouble_of(7) == "0 being tested with 8"
  })
}

test "a bay that loses half of every turn keeps its company, and is called weak" {
  with_depot(if each(true, false) { five_minute_last_call } else { [] }, () => {
    shift = play_neighbors(1_000_000, (_, slot) => slot < 16)
    t7 = shift.visits[7]
    expect t7.is_stored and 2 * t7.turns.count(turn => turn.company == [8]) > t7.turns.size
    expect trouble_of(7) == "0 weak by itself" and not has_found_a_conflict()
  })
}
