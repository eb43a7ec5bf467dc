// These tests run the real server, with trucks in bays 1 and 2 that lose just what the test says.
// A truck's number is its bay.
import server/scenarios { kill, move_clock, power_loss, send_sigterm, start }
import /share/terms { Bay, Loss }
import /share/wire { BayReport }
import ./harness/radio { Radio }
import ./harness/scene { with_depot }
import ./truck/bay_table

with scenarios

// What bays 1 and 2 lose in a turn.
type Losses = [Loss; 2]

fn park(bays: [Int]) -> Radio {
  radio = Radio(bays)

  // The first hello is saved before the next is heard. Those that follow it are heard together, so
  // the departures tie, and neither bay is favored.
  for bay in bays + bays { radio.say_hello(bay, 2h) }
  radio
}

// Plays twelve turns, of which three can go to tests, and counts those that the bays shared before
// the conflict was cleared. Each has to be marked.
fn Radio.count_retests(edit self, alone: Losses = [0, 0], together: Losses = [0, 0]) -> Int {
  var retests = 0
  for _ in 0..12 {
    turn = @play_round(alone, together)
    if turn.mark is :retest { retests += 1 } else { expect turn.trucks.size == 1 or retests == 2 }
  }

  retests
}

// Bay 1 loses everything in each turn with bay 2, until they're found to conflict.
fn blamed_pair() -> Radio {
  var trucks = park([1, 2])
  for _ in 0..20 { _ = trucks.play_round(together: [32, 0]) }
  expect shows_conflict()
  trucks
}

fn Radio.lose_alone(edit self, bay: Bay, loss: Loss) {
  var alone: Losses = [0, 0]
  alone[bay - 1] = loss
  loop {
    turn = @play_round(alone)
    expect turn.trucks.size == 1
    if turn.trucks == [bay] { return }
  }
}

// Plays until this bay has had so many turns alone. Any turn that's shared has to be marked.
fn Radio.play_alone(edit self, bay: Bay, turns: Int, alone: Losses, together: Losses) {
  var left = turns
  while left > 0 {
    turn = @play_round(alone, together)
    expect turn.trucks.size == 1 or turn.mark is :retest
    if turn.trucks == [bay] { left -= 1 }
  }
}

// The bays are found to conflict, and then each has at least eight turns alone.
fn settled_pair(alone: Losses = [0, 0]) -> Radio {
  var trucks = blamed_pair()
  for bay in 1..=2 { trucks.play_alone(bay, 8, alone, together: [32, 0]) }
  trucks
}

fn shows_conflict() -> Bool { report_on_bay_1().conflicts == [2] }

fn report_on_bay_1() -> BayReport {
  var office = Radio()
  some(:next_bay(0, some(report))) =
    office.ask(:ask_bay(0), wait: 1s) else panic("bay 1 has had a turn")
  report
}

test "a pair is retested at once when its drowned bay loses about as much alone" {
  with_depot(() => {
    var trucks = blamed_pair()
    trucks.lose_alone(1, 25)
    expect trucks.count_retests() == 2 and not shows_conflict()
  })
}

test "a smaller loss alone, or the other bay's, leaves the retest to the hour" {
  with_depot(() => {
    var trucks = blamed_pair()
    if each(true, false) { trucks.lose_alone(1, 24) } else { trucks.lose_alone(2, 32) }
    move_clock(59m)
    expect trucks.count_retests() == 0 and shows_conflict()
    move_clock(1m)
    expect trucks.count_retests() == 2 and not shows_conflict()
  })
}

test "after a retest that keeps the conflict, the next waits for the hour or another such loss" {
  with_depot(() => {
    var trucks = blamed_pair()
    trucks.lose_alone(1, 25)
    expect trucks.count_retests(together: [0, 32]) == 1
    move_clock(59m)
    expect trucks.count_retests(together: [0, 32]) == 0 and shows_conflict()

    if each(true, false) { trucks.lose_alone(1, 25) } else { move_clock(1m) }
    expect trucks.count_retests(together: [0, 32]) == 1 and shows_conflict()
  })
}

test "a retest keeps the conflict if a bay loses 8 more than usual, despite one bad turn alone" {
  with_depot(() => {
    var trucks = settled_pair()
    trucks.lose_alone(1, 25)
    together: Losses = [each(32, 8), 0]
    expect trucks.count_retests(together: together) == 1
    expect trucks.count_retests(together: together) == 0 and shows_conflict()
  })
}

test "two retests clear the conflict if a bay loses only 7 more than usual" {
  with_depot(() => {
    var trucks = settled_pair()
    trucks.lose_alone(1, 25)
    expect trucks.count_retests(together: [7, 0]) == 2 and not shows_conflict()
  })
}

test "four bad turns alone of eight don't excuse a retest" {
  with_depot(() => {
    var trucks = settled_pair()
    trucks.play_alone(1, 4, alone: [32, 0], together: [32, 0])
    trucks.play_alone(1, 20, alone: [0, 0], together: [32, 0])
    expect shows_conflict()
  })
}

test "a bay whose radio breaks is called weak, and its conflict goes after five turns alone" {
  with_depot(() => {
    var trucks = settled_pair()
    trucks.play_alone(1, 5, alone: [32, 0], together: [32, 0])
    expect shows_conflict()
    expect trucks.count_retests(alone: [32, 0], together: [32, 0]) == 2
    expect bay_table.format([report_on_bay_1()]).ends_with("  weak by itself\n")
  })
}

test "a retest judges each bay by its own usual loss" {
  with_depot(() => {
    var trucks = settled_pair(alone: [0, 16])
    trucks.play_alone(1, 1, alone: [25, 16], together: [32, 0])
    if each(true, false) {
      expect trucks.count_retests(alone: [0, 16], together: [0, 23]) == 2 and not shows_conflict()
    } else {
      expect trucks.count_retests(alone: [0, 16], together: [0, 24]) == 1 and shows_conflict()
    }
  })
}

test "an ordinary retest is judged by the usual loss too" {
  with_depot(() => {
    var trucks = settled_pair()
    trucks.lose_alone(1, 24)
    move_clock(1h)
    expect trucks.count_retests(together: [31, 0]) == 1
    move_clock(59m)
    expect trucks.count_retests(together: [31, 0]) == 0 and shows_conflict()
    move_clock(1m)
    expect trucks.count_retests(together: [31, 0]) == 1
  })
}

type Ending = stopped | killed | power_cut

fn restart(ending: Ending) {
  match ending {
    :stopped => send_sigterm()
    :killed => kill()
    :power_cut => power_loss()
  }

  start([])
}

test "a restart before a retest doesn't change how it's judged" {
  with_depot(() => {
    var trucks = settled_pair()
    trucks.lose_alone(1, 25)
    expect trucks.play_round().mark is :regular
    restart(each(Ending.all))
    trucks = park([1, 2])
    expect trucks.count_retests(together: [32, 0]) == 1
    expect trucks.count_retests(together: [32, 0]) == 0 and shows_conflict()
  })
}

test "a retest that falls due while the other bay is empty outlasts a restart" {
  with_depot(() => {
    var trucks = blamed_pair()
    kill()
    start([])
    trucks = park([1])
    trucks.lose_alone(1, 25)
    _ = trucks.play_round()
    restart(each(Ending.all))
    expect shows_conflict()
    trucks = park([1, 2])
    expect trucks.count_retests() == 2 and not shows_conflict()
  })
}

// The first release saved this on 2027-01-08, when bays 1 and 2 conflicted. The log's padding of
// zeros is cut off.
const old_map = embed "old_map/"

test "a conflict that the first release saved is kept, until its ordinary retests clear it" {
  with_depot(files: old_map.map(((name, bytes)) => (name[..], bytes[..])), () => {
    expect shows_conflict()
    var trucks = park([1, 2])
    expect trucks.count_retests() == 2 and not shows_conflict()
  })
}

// The second release saved this, just after it took a retest in which bay 1 lost 32 for a good one.
const half_cleared_map = embed "half_cleared_map/"
const half_cleared_at = Moment.from_seconds(1_799_433_040)

test "a retest that an earlier release judged doesn't count, and is repeated at once" {
  with_depot(files: half_cleared_map.map(((name, bytes)) => (name[..], bytes[..])), () => {
    move_clock(half_cleared_at + 1m - Clock.now())
    expect shows_conflict()
    var trucks = park([1, 2])
    if each(true, false) {
      expect trucks.count_retests() == 2 and not shows_conflict()
    } else {
      expect trucks.count_retests(together: [32, 0]) == 1 and shows_conflict()
    }
  })
}

test "a good retest still counts after a restart" {
  with_depot(() => {
    var trucks = blamed_pair()
    trucks.lose_alone(1, 25)
    while trucks.play_round().mark is not :retest {}
    _ = trucks.play_round()
    restart(each(Ending.all))
    expect shows_conflict()
    trucks = park([1, 2])
    expect (trucks.play_round().mark, trucks.play_round().mark) == (:regular, :retest)
    expect trucks.play_round().trucks.size == 2 and not shows_conflict()
  })
}
