// These tests run the real server, with trucks that leave before they've finished.
import server/saved_state
import server/scenarios { main_host, start, wait }
import /share/terms { Bay, Offer }
import ./harness/commands { owed, send }
import ./harness/files { file_of }
import ./harness/radio { Heard, Radio, large_offer, offer }
import ./harness/scene { five_minute_last_call, with_depot }
import ./harness/shift { Shift, Tries, Truck, loses_nothing }
import ./links { Link }
import ./planner { GroupSize }
import ./radio_map { Pair, RadioMap }
import ./state

with scenarios

// The trucks whose files `truck owed` has in that state.
fn trucks_that_are(state: Str) -> List<Text> {
  owed().1.filter(row => row.ends_with(", {state}")).map(row => "{row.cut(',').0}").sorted()
}

test "after a large shift leaves, the next trucks are served, and one that stays keeps its place" {
  set_time_limit(120s)
  has_stayer = each(false, true)
  with_depot(if each(false, true) { five_minute_last_call } else { [] }, () => {
    var shift = Shift()
    for bay in 1..=120 {
      shift.arrive(bay, Truck { bay, size: 4 << 20, leaves_in: 20s })
    }

    if has_stayer {
      shift.arrive(121, Truck { bay: 121, size: 16 << 20, leaves_in: 20s, stays: 1h })
    }

    shift.play(20s, loses_nothing)
    unfinished = shift.visits.keys().filter(it => it <= 120 and not shift.visits[it].is_stored)
    expect unfinished.size > 100 and unfinished.has(120)

    shift.arrive(200, Truck { bay: 200, size: 1_000_000, leaves_in: 60s })
    shift.arrive(201, Truck { bay: 120, size: 1000, leaves_in: 300s })
    shift.play(20s, loses_nothing)
    expect shift.visits[200].is_stored and shift.visits[201].is_stored
    expect trucks_that_are("left unfinished") == unfinished.map(it => "t{it}").sorted()
    expect trucks_that_are("in line") == if has_stayer { ["t121"] } else { [] }

    if has_stayer {
      shift.play(1m, loses_nothing)
      expect shift.visits[121].is_stored and shift.visits[121].later_hellos == 0
    }
  })
}

// Saves the bays up to `known` as compatible, so that turns are as large as they can be.
fn save_as_compatible(known: Bay) {
  var links = Map<Pair, Link>()
  for a in 1..known {
    for b in a + 1..=known { links[(a, b)] = :compatible }
  }

  main_host().run_function(() => {
    with saved_state.Store = state.database.open_in("data") {
      state.save_map(RadioMap(Map(), links), List.filled_by(known, i => Bay(i + 1)))
    }
  })
}

type Leavers = Int where 1 <= it <= 253
type SlowMs = Int where 0 <= it <= 95

// It stays for good. Each is a truck that's hard to hear, but whose answers are in time.
data Stayer { round_trip_ms: SlowMs, deaf_to: Tries, is_drowned: Bool }

// The leavers go on for `late` after the departure that they gave.
fn leave_together(leavers: Leavers, late: Duration, stayers: [Stayer; 2]) {
  var shift = Shift()
  for bay in 1..=leavers {
    shift.arrive(bay, Truck { bay, size: 2 << 20, leaves_in: 1s, stays: late })
  }

  for i, Stayer { round_trip_ms, deaf_to, .. } in stayers {
    (bay, round_trip) = (Bay(254 + i), 1ms * round_trip_ms)
    shift.arrive(bay, Truck { bay, size: 2 << 20, leaves_in: 1s, stays: 1h, round_trip, deaf_to })
  }

  // So that the stayers don't finish, nearly all of every burst is lost.
  shift.play(1s + late + 10s, (turn, slot) => {
    slot < 31 or (turn.bay >= 254 and stayers[turn.bay - 254].is_drowned)
  })

  expect trucks_that_are("in line") == ["t254", "t255"]
  expect trucks_that_are("left unfinished").size == leavers
  expect [254, 255].all(it => shift.visits[it].later_hellos == 0)
}

test "however many leave together, just those that still answer are in line ten seconds later" (
  leavers: Leavers,
  max_group: GroupSize,
  late_tenths: u8,
  stayers: [Stayer; 2],
) {
  set_time_limit(120s)
  with_depot(["--max-group", "{max_group}"], autostart: false, () => {
    save_as_compatible(min(leavers, 40))
    start([])
    leave_together(leavers, 100ms * (late_tenths % 50), stayers)
  })
}

test "a full depot that shares every turn is cleared within ten seconds too" {
  set_time_limit(120s)
  stayer = Stayer { round_trip_ms: 95, deaf_to: 2, is_drowned: true }
  with_depot(["--max-group", "{each(8, 255)}"], autostart: false, () => {
    save_as_compatible(255)
    start([])
    leave_together(253, 900ms, [stayer, stayer])
  })
}

test "before its departure, a silent truck has its eight turns, however long they take to come" {
  with_depot(["--max-group", "2"], () => {
    var shift = Shift()
    shift.arrive(1, Truck { bay: 1, size: 1 << 20, leaves_in: 2h, stays: 100ms - 2h })
    for bay in 2..=20 {
      shift.arrive(bay, Truck { bay, size: 1 << 20, leaves_in: 1h })
    }

    shift.play(2m, (_, slot) => slot < 31)
    expect shift.rounds.count((_, bays) => bays.has(1)) == shift.visits[1].turns.size + 8
    expect trucks_that_are("out of touch") == ["t1"]
  })
}

test "the time that an overdue truck has to answer grows with the turn" {
  with_depot(["--turn-ms", "1000"], () => {
    expect offer(1, file_of("t1", 10), leaves_in_seconds: 0) == :waiting
    wait(15s)
    expect trucks_that_are("in line") == ["t1"]
  })
}

fn hundred_chunks(truck: Int) -> Offer { Offer { ..large_offer(truck), size: 102_400 } }

// Each truck sends all of its first burst and no other, and answers its roll calls.
fn Radio.play_first_turns(edit self, trucks: Int) {
  var sent_in = Map<Int, u64>()
  while sent_in.size < trucks {
    Heard { truck, body } = @receive(1s) else panic("the rounds go on")
    match body {
      :grant(grant) if not sent_in.has(truck) => {
        sent_in[truck] = grant.round
        @send_zeros(truck, grant.round, _ => false)
      }
      :roll_call(round) => @send(:answer(round, sent_in.get(truck) == round), truck)
      else => {}
    }
  }
}

test "what overdue trucks sent is kept when they fall silent, and one carries on from another bay" {
  with_depot(["--max-group", "1"], () => {
    trucks = List.filled_by(10, i => i + 1)
    var radio = Radio(trucks)
    for truck in trucks { radio.say_hello(truck, 1s, hundred_chunks(truck)) }
    radio.play_first_turns(10)
    wait(10s)
    (_, rows) = owed()
    expect rows.size == 10
    expect rows.all(row => row.contains(", 32%, ") and row.ends_with(", left unfinished"))

    var t10 = Radio([1])
    t10.say_hello(1, 10m, hundred_chunks(10), bay: 20)
    expect t10.next_grant().wanted.map(index => Int(index)) == List.filled_by(32, i => 32 + i)
  })
}
