// These tests run the real server, with trucks that have just about time for their files, and whose
// radios fail in a set way.
import random
import server/scenarios { server_log }
import /share/terms { FileSize, Slot }
import ./office { with_office }
import ./shift { Shift, Truck, Turn, loses_nothing }

with scenarios

const five_minutes: List<Str> = ["--last-call", "5m"]

fn has_found_a_conflict() -> Bool { server_log(0).any(line => line.ends_with(" conflict")) }

test "a shift on last call is stored, though each truck has one bad turn" {
  with_office(five_minutes, () => {
    var shift = Shift()
    for bay in 1..=8 {
      shift.arrive(bay, Truck { bay, size: 8 << 20, leaves_in: 80s + 2s * bay })
    }

    shift.play(2m, (turn, slot) => turn.number == 10 + 5 * turn.bay and slot < 16)
    expect shift.visits.all((_, visit) => visit.is_stored) and not has_found_a_conflict()
  })
}

// t8 has hours to spare, and t7 has 45 seconds. Only t7 loses anything.
fn play_neighbors(t7_size: FileSize, is_lost: fn(Turn, Slot) -> Bool) -> Shift {
  var shift = Shift()
  shift.arrive(8, Truck { bay: 8, size: 16 << 20, leaves_in: 2h })
  shift.play(500ms, loses_nothing)
  shift.arrive(7, Truck { bay: 7, size: t7_size, leaves_in: 45s })
  shift.play(45s, (turn, slot) => turn.bay == 7 and is_lost(turn, slot))
  shift
}

test "a very weak bay on last call has the turns alone that get its file through" (seed: u8) {
  var rng = random.new(seed)
  with_office(five_minutes, () => {
    shift = play_neighbors(100_000, (turn, _) => turn.company.has(8) or rng.chance(0.8))
    expect shift.visits[7].is_stored
  })
}
