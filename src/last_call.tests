// These tests run the real server beside a crowd of trucks that lose nothing. A truck's session is
// the number in its name, and its file is all zeros.
import codec
import net
import sha256 { sha256 }
import tasks
import server/scenarios { move_clock, server_log, wait }
import /share/terms { Bay, FileSize, Offer, chunk_size, max_file_size }
import /share/wire { Hello, Reply, ReplyBody, Request, RequestBody, Session, Token }
import ./harness/commands { owed, send }
import ./harness/scene { five_minute_last_call, run_server, with_depot }

with scenarios

type Trucks {
  socket: net.Socket,
  tokens: Map<Int, Token> = Map(),
  answers: Map<Int, ReplyBody> = Map(),  // the latest that each truck has had, apart from grants
  began: MonotonicTime = MonotonicTime.distant_past(),  // when the latest round did
}

// The trucks that were granted a round, in the order in which they were chosen.
type Round = List<Int>

fn with_trucks(options: [Str], scene: fn(edit Trucks)) {
  with_depot(options, () => {
    :ok(socket) = Udp.connect("127.0.0.1", 8090) else panic("the server is listening")
    var trucks = Trucks { socket }
    for truck in List.filled_by(20, i => i + 1) + [99] {
      trucks.send(truck, :ask_bay(0))
      :challenge(token) = trucks.next().body else panic("a new session is challenged")
      trucks.tokens[truck] = token
    }

    scene(edit trucks)
  })
}

fn Trucks.send(self, truck: Int, body: RequestBody) {
  request = Request { session: Session(u64(truck)), token: @tokens.get(truck) else Token(0), body }
  _ = Udp.write(@socket, request.encode())
}

fn Trucks.receive(self, wait: Duration) -> Reply? {
  var bytes = List<u8>()
  received = tasks.limit_waits(wait, () => Udp.receive(@socket, edit bytes, wire.max_datagram_size))
  if received is :ok(_, _) { wire.decode_reply(bytes) } else { none }
}

fn Trucks.next(self) -> Reply { @receive(5s) else panic("no reply came") }

fn large_file(truck: Int) -> Offer {
  Offer { truck: "t{truck}", name: "day.csv", size: max_file_size, sha256: [0; 32] }
}

fn real_file(truck: Int, size: FileSize) -> Offer {
  Offer { ..large_file(truck), size, sha256: sha256(List.filled(size, u8(0))) }
}

// It's answered before the next round begins.
fn Trucks.say_hello(self, truck: Int, leaves_in: Duration, offer: Offer? = none, bay: Bay? = none) {
  hello = Hello {
    bay: bay else Bay(truck),
    leaves_in_seconds: u32(leaves_in.seconds()),
    offer: offer else large_file(truck),
  }

  @send(truck, :hello(hello))
}

// Returns while the round is still under way.
fn Trucks.play_round(edit self) -> Round {
  var grants = Map<Int, u64>()
  while @receive(if grants.is_empty() { 5s } else { 10ms }) is some(reply) {
    truck = Int(u64(reply.session))
    if reply.body is :grant(grant) {
      (grants[truck], @began) = (grant.round, Clock.monotonic())
    } else {
      @answers[truck] = reply.body
    }
  }

  for truck, round in grants {
    for slot in 0..terms.burst_size {
      @send(truck, :chunk(round, slot, List.filled(chunk_size, u8(0))))
    }

    // The simulated socket holds only so many datagrams.
    _ = Timer.sleep(1ms)
  }

  grants.keys()
}

fn Trucks.play(edit self, rounds: Size) -> List<Round> {
  List.filled_by(rounds, _ => @play_round())
}

// Bays 1 to 20, all but bay 7, each with a truck that leaves in two hours.
fn Trucks.park_crowd(edit self) {
  for truck in 1..=20 {
    if truck != 7 { @say_hello(truck, 2h) }
  }

  while @answers.size < 19 { _ = @play_round() }
}

// Returns the rounds from when t7 is told to wait until its file is stored.
fn Trucks.play_until_stored(edit self) -> List<Round> {
  var rounds = List<Round>()
  loop {
    round = @play_round()
    if @answers.get(7) == :stored { return rounds }
    expect @answers.get(7) == :waiting
    rounds.push(round)
  }
}

fn fingerprint(rounds: [Round]) -> Text { codec.hex(sha256("{rounds}")[..8]) }

const t7_called = "last call for day.csv from t7 in bay 7"

fn last_calls() -> List<Text> { server_log(0).filter(line => line.contains("last call")) }

fn all_have_t7(rounds: [Round]) -> Bool { rounds.all(round => round.has(7)) }

// Returns the rounds that begin before that time, and the one after them.
fn Trucks.play_until(edit self, end: MonotonicTime) -> (List<Round>, Round) {
  var rounds = List<Round>()
  loop {
    round = @play_round()
    if @began >= end { return (rounds, round) }
    rounds.push(round)
  }
}

test "a truck on last call is in each of the 100 rounds that its file needs" {
  with_trucks(five_minute_last_call, trucks => {
    trucks.park_crowd()
    trucks.say_hello(7, 240s, real_file(7, 3_276_800))
    var rounds = trucks.play(50)
    expect owed().1[0] == "t7, day.csv, 7, 49%, in 3m, in line"

    // The wall clock has no say in it.
    move_clock(1h)
    rounds += trucks.play_until_stored()
    expect rounds.size == 100 and all_have_t7(rounds) and last_calls() == [t7_called]
  })
}

test "without a last call, the truck that leaves soonest sits rounds out" {
  with_trucks(if each(true, false) { [] } else { ["--last-call", "0s"] }, trucks => {
    trucks.park_crowd()
    trucks.say_hello(7, 240s, real_file(7, 3_276_800))
    rounds = trucks.play_until_stored()

    // These are the rounds of the release before `--last-call`.
    expect rounds.size == 128 and fingerprint(rounds) == "955893283c3d2a22"
    expect last_calls() == []
  })
}

// Plays the same scene with no `--last-call`.
fn usual_rounds(scene: fn(edit Trucks) -> List<Round>) -> List<Round> {
  var rounds = List<Round>()
  with_trucks([], trucks => { rounds = scene(edit trucks) })
  rounds
}

fn Trucks.first_ten_seconds_of_310(edit self) -> (List<Round>, Round) {
  @park_crowd()
  @say_hello(7, 310s, real_file(7, max_file_size))
  end = Clock.monotonic() + 10s
  (early, next) = @play_until(end - 200ms)
  expect last_calls() == []
  (late, after) = @play_until(end)
  (early + [next] + late, after)
}

test "a last call begins when the departure comes near enough" {
  usual = usual_rounds(trucks => trucks.first_ten_seconds_of_310().0)
  with_trucks(five_minute_last_call, trucks => {
    (before, next) = trucks.first_ten_seconds_of_310()
    expect before == usual and not all_have_t7(usual)
    expect next.has(7) and last_calls() == [t7_called]
    expect all_have_t7(trucks.play_until_stored()) and last_calls() == [t7_called]
  })
}

test "a last call follows the truck's latest hello" {
  with_trucks(five_minute_last_call, trucks => {
    trucks.park_crowd()
    for (leaves_in, lines) in [(240s, 1), (200s, 1), (3h, 1), (200s, 2)] {
      trucks.say_hello(7, leaves_in)
      expect all_have_t7(trucks.play(20)) == (leaves_in != 3h)
      expect last_calls().size == lines and last_calls().all(line => line == t7_called)
    }
  })
}

test "a last call ends at the departure, and the truck is then just the one that leaves soonest" {
  with_trucks(five_minute_last_call, trucks => {
    trucks.park_crowd()
    trucks.say_hello(7, 3s)
    (before, _) = trucks.play_until(Clock.monotonic() + 3s)
    expect before.size > 25 and all_have_t7(before)

    after = trucks.play(40)
    expect not all_have_t7(after) and after.chunks(2).all(two => two.any(round => round[0] == 7))
  })
}

test "three trucks on last call share each turn of four with one other" {
  with_trucks(five_minute_last_call + ["--max-group", "4"], trucks => {
    for truck in 1..=12 { trucks.say_hello(truck, 2h) }
    var met = Set<(Int, Int)>()
    while met.size < 12 * 12 {
      round = trucks.play_round()
      for a in round { met.extend(round.map(b => (a, b))) }
    }

    for (truck, leaves_in) in [(11, 240s), (7, 220s), (3, 200s)] {
      trucks.say_hello(truck, leaves_in)
    }

    rounds = trucks.play(100)
    expect rounds.all(round => round.size == 4 and [3, 7, 11].all(truck => round.has(truck)))
    expect Set.of(rounds.flat_map(round => round)).size == 12
  })
}

fn Trucks.rounds_after_t99_is_refused(edit self) -> List<Round> {
  @park_crowd()
  @say_hello(99, 60s, bay: 4)
  rounds = @play(40)
  expect @answers.get(99) == :refused(:bay_taken) and last_calls() == []
  rounds
}

test "a truck that's refused isn't on last call, and nor is the one in its bay" {
  usual = usual_rounds(trucks => trucks.rounds_after_t99_is_refused())
  with_trucks(five_minute_last_call, trucks => expect trucks.rounds_after_t99_is_refused() == usual)
}

test "a hello that's refused while its truck is in line can end a last call, but not begin one" {
  with_trucks(five_minute_last_call, trucks => {
    (first, second) = (each(240s, 3h), each(200s, 3h))
    trucks.park_crowd()
    trucks.say_hello(7, first)
    _ = trucks.play_round()
    trucks.say_hello(7, second, bay: 4)
    round = trucks.play_round()
    expect trucks.answers.get(7) == :refused(:bay_taken)
    expect all_have_t7([round] + trucks.play(20)) == (first != 3h and second != 3h)
    expect last_calls().size == Int(first != 3h)

    trucks.say_hello(7, 200s)
    expect all_have_t7(trucks.play(20))
  })
}

test "a last call is logged for each upload, and again if it loses its place but not if it moves" {
  with_trucks(five_minute_last_call, trucks => {
    trucks.say_hello(7, 240s)
    _ = trucks.play(2)
    trucks.say_hello(7, 240s, bay: 8)
    _ = trucks.play(2)
    expect last_calls() == [t7_called]

    wait(10s)
    trucks.say_hello(7, 200s, bay: 9)
    wait(10s)
    trucks.say_hello(7, 200s, Offer { ..large_file(7), name: "bins.csv" }, bay: 9)
    wait(10s)
    expect last_calls()[1..]
      == ["last call for day.csv from t7 in bay 9", "last call for bins.csv from t7 in bay 9"]
  })
}

test "a last call that isn't a length of time is refused before the server listens" {
  with_depot(autostart: false, () => {
    result = run_server("--last-call {each("soon", "-1m")}")
    expect result.exit_code == 2 and result.stdout == ""
    expect result.stderr.contains("--last-call has to be a length of time")
  })
}
