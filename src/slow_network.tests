// These tests run the real server, with trucks that are any distance away that README.md allows.
import server/scenarios
import /share/terms { TurnMs }
import ./harness/commands { trouble_of }
import ./harness/scene { with_depot }
import ./harness/shift { Shift, Tries, Truck }

with scenarios

// How much shorter than the turn the round trip is, and how many of each three roll calls are lost.
data Distance { spare_ms: u8, deaf_to: Tries }

test "with any round trip below the turn, a conflict is found and no turn that was used is missed" (
  turn_ms: TurnMs,
  distances: [Distance; 3],
  is_mutual: Bool,
) {
  with_depot(["--turn-ms", "{turn_ms}"], () => {
    var shift = Shift()
    for i, it in distances {
      // The simulated network adds a little.
      round_trip = 1ms * max(turn_ms - 3 - it.spare_ms, 0)
      truck = Truck { bay: i + 1, size: 4 << 20, leaves_in: 1h, round_trip, deaf_to: it.deaf_to }
      shift.arrive(i + 1, truck)
    }

    shift.play(80ms * turn_ms, (turn, _) => {
      (turn.bay == 1 and turn.company.has(2))
        or (is_mutual and turn.bay == 2 and turn.company.has(1))
    })

    expect [1, 2, 3].map(bay => trouble_of(bay))
      == ["0 conflicts with 2", "0 conflicts with 1", "0"]
  })
}
