// These tests run the real server with each value of `--max-group`.
import server/scenarios
import ./harness/commands { trouble_of }
import ./harness/scene { run_server, start_with, with_depot }
import ./harness/shift { Shift, Truck, loses_nothing }

with scenarios

// Bays 1 and 2 are found to conflict, and then the server is started again.
fn with_a_conflict_due_a_retest(max_group: Int, scene: fn()) {
  with_depot(() => {
    var shift = Shift()
    for bay in 1..=2 {
      shift.arrive(bay, Truck { bay, size: 500_000, leaves_in: 1m })
    }

    shift.play(1m, (turn, _) => not turn.company.is_empty())
    expect trouble_of(1) == "0 conflicts with 2"

    start_with(["--retest-after", "1s", "--max-group", "{max_group}"])
    scene()
  })
}

test "with groups of one, every turn has one bay, and a known conflict stays on the map" {
  with_a_conflict_due_a_retest(1, () => {
    var shift = Shift()
    for bay in 1..=3 {
      shift.arrive(bay, Truck { bay, size: 1_000_000, leaves_in: 1m })
    }

    shift.play(1m, loses_nothing)
    expect shift.visits.all((_, visit) => visit.is_stored)
    expect shift.rounds.all((_, bays) => bays.size == 1)
    expect trouble_of(1) == "0 conflicts with 2"
  })
}

test "a group of 0 or 256 is refused before the server listens" {
  with_depot(autostart: false, () => {
    result = run_server("--max-group {each(0, 256)}")
    expect result.exit_code == 2 and result.stdout == ""
    expect result.stderr.contains("--max-group must be 1 to 255")
  })
}

// This is the range that users are given, and not the server's own type.
type AnySize = Int where 1 <= it <= 255

test "with any size of group, the files are stored and no turn is larger, even for a test" (
  max_group: AnySize,
  bad_turns: [u8; 4],
) {
  with_a_conflict_due_a_retest(max_group, () => {
    var shift = Shift()
    for bay in 1..=4 {
      shift.arrive(bay, Truck { bay, size: 300_000, leaves_in: 1m })
    }

    shift.play(1m, (turn, _) => turn.number == bad_turns[turn.bay - 1] % 12)
    expect shift.visits.all((_, visit) => visit.is_stored)
    expect shift.rounds.all((_, bays) => bays.size <= max_group)
  })
}
