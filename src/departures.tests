// These tests run the real server, with trucks that leave before they've finished.
import server/scenarios
import ./office { owed, with_office }
import ./shift { Shift, Truck, loses_nothing }

with scenarios

// The trucks whose files `truck owed` has in that state.
fn trucks_that_are(state: Str) -> List<Text> {
  owed().1.filter(row => row.ends_with(", {state}")).map(row => "{row.cut(',').0}").sorted()
}

test "after a large shift leaves, the next trucks are served, and one that stays keeps its place" {
  set_time_limit(120s)
  has_stayer = each(false, true)
  with_office(if each(false, true) { ["--last-call", "5m"] } else { [] }, () => {
    var shift = Shift()
    for bay in 1..=120 {
      shift.arrive(bay, Truck { bay, size: 4 << 20, leaves_in: 20s })
    }

    if has_stayer {
      shift.arrive(121, Truck { bay: 121, size: 16 << 20, leaves_in: 20s, stays: 1h })
    }

    shift.play(20s, loses_nothing)
    unfinished = shift.visits.keys().filter(it => it <= 120 and not shift.visits[it].is_stored)
    expect unfinished.size > 100 and unfinished.has(120)

    shift.arrive(200, Truck { bay: 200, size: 1_000_000, leaves_in: 60s })
    shift.arrive(201, Truck { bay: 120, size: 1000, leaves_in: 300s })
    shift.play(20s, loses_nothing)
    expect shift.visits[200].is_stored and shift.visits[201].is_stored
    expect trucks_that_are("left unfinished") == unfinished.map(it => "t{it}").sorted()
    expect trucks_that_are("in line") == if has_stayer { ["t121"] } else { [] }

    if has_stayer {
      shift.play(1m, loses_nothing)
      expect shift.visits[121].is_stored and shift.visits[121].later_hellos == 0
    }
  })
}
