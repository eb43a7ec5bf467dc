// These tests run the real server beside a crowd of trucks that lose nothing.
import codec
import sha256 { sha256 }
import server/scenarios { move_clock, server_log, wait }
import /share/terms { FileSize, Offer, max_file_size }
import ./harness/commands { owed }
import ./harness/radio { Radio, large_offer }
import ./harness/scene { five_minute_last_call, run_server, with_depot }

with scenarios

// The trucks that were granted a round, in the order in which they were chosen.
type Round = List<Int>

// Trucks 1 to 20 and 99, none of which has said hello yet.
fn all_trucks() -> Radio { Radio(List.filled_by(20, i => i + 1) + [99]) }

fn real_file(truck: Int, size: FileSize) -> Offer {
  Offer { ..large_offer(truck), size, sha256: sha256(List.filled(size, u8(0))) }
}

fn Radio.play(edit self, rounds: Size) -> List<Round> {
  List.filled_by(rounds, _ => @play_round().trucks)
}

// Bays 1 to 20, all but bay 7, each with a truck that leaves in two hours.
fn Radio.park_crowd(edit self) {
  for truck in 1..=20 {
    if truck != 7 { @say_hello(truck, 2h) }
  }

  while @answers.size < 19 { _ = @play_round() }
}

// Returns the rounds from when t7 is told to wait until its file is stored.
fn Radio.play_until_stored(edit self) -> List<Round> {
  var rounds = List<Round>()
  loop {
    round = @play_round().trucks
    if @answers.get(7) == :stored { return rounds }
    expect @answers.get(7) == :waiting
    rounds.push(round)
  }
}

fn fingerprint(rounds: [Round]) -> Text { codec.hex(sha256("{rounds}")[..8]) }

const t7_called = "last call for day.csv from t7 in bay 7"

fn last_calls() -> List<Text> { server_log(0).filter(line => line.contains("last call")) }

fn all_have_t7(rounds: [Round]) -> Bool { rounds.all(round => round.has(7)) }

// Returns the rounds that begin before that time, and the one after them.
fn Radio.play_until(edit self, end: MonotonicTime) -> (List<Round>, Round) {
  var rounds = List<Round>()
  loop {
    round = @play_round()
    if round.began >= end { return (rounds, round.trucks) }
    rounds.push(round.trucks)
  }
}

test "a truck on last call is in each of the 100 rounds that its file needs" {
  with_depot(five_minute_last_call, () => {
    var trucks = all_trucks()
    trucks.park_crowd()
    trucks.say_hello(7, 240s, real_file(7, 3_276_800))
    var rounds = trucks.play(50)
    expect owed().1[0] == "t7, day.csv, 7, 49%, in 3m, in line"

    // The wall clock has no say in it.
    move_clock(1h)
    rounds += trucks.play_until_stored()
    expect rounds.size == 100 and all_have_t7(rounds) and last_calls() == [t7_called]
  })
}

test "without a last call, the truck that leaves soonest sits rounds out" {
  with_depot(if each(true, false) { [] } else { ["--last-call", "0s"] }, () => {
    var trucks = all_trucks()
    trucks.park_crowd()
    trucks.say_hello(7, 240s, real_file(7, 3_276_800))
    rounds = trucks.play_until_stored()

    // These are the rounds of the release before `--last-call`.
    expect rounds.size == 128 and fingerprint(rounds) == "955893283c3d2a22"
    expect last_calls() == []
  })
}

// Plays the same scene with no `--last-call`.
fn usual_rounds(scene: fn(edit Radio) -> List<Round>) -> List<Round> {
  var rounds = List<Round>()
  with_depot(() => {
    var trucks = all_trucks()
    rounds = scene(edit trucks)
  })

  rounds
}

fn Radio.first_ten_seconds_of_310(edit self) -> (List<Round>, Round) {
  @park_crowd()
  @say_hello(7, 310s, real_file(7, max_file_size))
  end = Clock.monotonic() + 10s
  (early, next) = @play_until(end - 200ms)
  expect last_calls() == []
  (late, after) = @play_until(end)
  (early + [next] + late, after)
}

test "a last call begins when the departure comes near enough" {
  usual = usual_rounds(trucks => trucks.first_ten_seconds_of_310().0)
  with_depot(five_minute_last_call, () => {
    var trucks = all_trucks()
    (before, next) = trucks.first_ten_seconds_of_310()
    expect before == usual and not all_have_t7(usual)
    expect next.has(7) and last_calls() == [t7_called]
    expect all_have_t7(trucks.play_until_stored()) and last_calls() == [t7_called]
  })
}

test "a last call follows the truck's latest hello" {
  with_depot(five_minute_last_call, () => {
    var trucks = all_trucks()
    trucks.park_crowd()
    for (leaves_in, lines) in [(240s, 1), (200s, 1), (3h, 1), (200s, 2)] {
      trucks.say_hello(7, leaves_in)
      expect all_have_t7(trucks.play(20)) == (leaves_in != 3h)
      expect last_calls().size == lines and last_calls().all(line => line == t7_called)
    }
  })
}

test "a last call ends at the departure, and the truck is then just the one that leaves soonest" {
  with_depot(five_minute_last_call, () => {
    var trucks = all_trucks()
    trucks.park_crowd()
    trucks.say_hello(7, 3s)
    (before, _) = trucks.play_until(Clock.monotonic() + 3s)
    expect before.size > 25 and all_have_t7(before)

    after = trucks.play(40)
    expect not all_have_t7(after) and after.chunks(2).all(two => two.any(round => round[0] == 7))
  })
}

test "three trucks on last call share each turn of four with one other" {
  with_depot(five_minute_last_call + ["--max-group", "4"], () => {
    var trucks = all_trucks()
    for truck in 1..=12 { trucks.say_hello(truck, 2h) }
    var met = Set<(Int, Int)>()
    while met.size < 12 * 12 {
      round = trucks.play_round().trucks
      for a in round { met.extend(round.map(b => (a, b))) }
    }

    for (truck, leaves_in) in [(11, 240s), (7, 220s), (3, 200s)] {
      trucks.say_hello(truck, leaves_in)
    }

    rounds = trucks.play(100)
    expect rounds.all(round => round.size == 4 and [3, 7, 11].all(truck => round.has(truck)))
    expect Set.of(rounds.flat_map(round => round)).size == 12
  })
}

fn Radio.rounds_after_t99_is_refused(edit self) -> List<Round> {
  @park_crowd()
  @say_hello(99, 60s, bay: 4)
  rounds = @play(40)
  expect @answers.get(99) == :refused(:bay_taken) and last_calls() == []
  rounds
}

test "a truck that's refused isn't on last call, and nor is the one in its bay" {
  usual = usual_rounds(trucks => trucks.rounds_after_t99_is_refused())
  with_depot(five_minute_last_call, () => {
    var trucks = all_trucks()
    expect trucks.rounds_after_t99_is_refused() == usual
  })
}

test "a hello that's refused while its truck is in line can end a last call, but not begin one" {
  with_depot(five_minute_last_call, () => {
    var trucks = all_trucks()
    (first, second) = (each(240s, 3h), each(200s, 3h))
    trucks.park_crowd()
    trucks.say_hello(7, first)
    _ = trucks.play_round()
    trucks.say_hello(7, second, bay: 4)
    round = trucks.play_round().trucks
    expect trucks.answers.get(7) == :refused(:bay_taken)
    expect all_have_t7([round] + trucks.play(20)) == (first != 3h and second != 3h)
    expect last_calls().size == Int(first != 3h)

    trucks.say_hello(7, 200s)
    expect all_have_t7(trucks.play(20))
  })
}

test "a last call is logged for each upload, and again if it loses its place but not if it moves" {
  with_depot(five_minute_last_call, () => {
    var trucks = all_trucks()
    trucks.say_hello(7, 240s)
    _ = trucks.play(2)
    trucks.say_hello(7, 240s, bay: 8)
    _ = trucks.play(2)
    expect last_calls() == [t7_called]

    wait(10s)
    trucks.say_hello(7, 200s, bay: 9)
    wait(10s)
    trucks.say_hello(7, 200s, Offer { ..large_offer(7), name: "bins.csv" }, bay: 9)
    wait(10s)
    expect last_calls()[1..]
      == ["last call for day.csv from t7 in bay 9", "last call for bins.csv from t7 in bay 9"]
  })
}

test "a last call that isn't a length of time is refused before the server listens" {
  with_depot(autostart: false, () => {
    result = run_server("--last-call {each("soon", "-1m")}")
    expect result.exit_code == 2 and result.stdout == ""
    expect result.stderr.contains("--last-call has to be a length of time")
  })
}
