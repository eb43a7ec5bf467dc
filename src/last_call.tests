// These tests run the real server beside a crowd of trucks that lose nothing. A truck's session is
// the number in its name, and its file is all zeros.
import codec
import net
import sha256 { sha256 }
import tasks
import server/scenarios { checkpoint }
import /share/terms { Bay, FileSize, Offer, chunk_size, max_file_size }
import /share/wire { Hello, Reply, ReplyBody, Request, RequestBody, Session, Token }
import ./office { with_office }

with scenarios

type Trucks {
  socket: net.Socket,
  tokens: Map<Int, Token> = Map(),
  answers: Map<Int, ReplyBody> = Map(),  // the latest that each truck has had, apart from grants
}

// The trucks that were granted a round, in the order in which they were chosen.
type Round = List<Int>

fn with_trucks(options: [Str], scene: fn(edit Trucks)) {
  with_office(options, () => {
    :ok(socket) = Udp.connect("127.0.0.1", 8090) else panic("the server is listening")
    var trucks = Trucks { socket }
    for truck in List.filled_by(20, i => i + 1) + [99] {
      trucks.send(truck, :ask_bay(0))
      :challenge(token) = trucks.next().body else panic("a new session is challenged")
      trucks.tokens[truck] = token
    }

    scene(edit trucks)
  })
}

fn Trucks.send(self, truck: Int, body: RequestBody) {
  request = Request { session: Session(u64(truck)), token: @tokens.get(truck) else Token(0), body }
  _ = Udp.write(@socket, request.encode())
}

fn Trucks.receive(self, wait: Duration) -> Reply? {
  var bytes = List<u8>()
  received = tasks.limit_waits(wait, () => Udp.receive(@socket, edit bytes, wire.max_datagram_size))
  if received is :ok(_, _) { wire.decode_reply(bytes) } else { none }
}

fn Trucks.next(self) -> Reply { @receive(5s) else panic("no reply came") }

fn large_file(truck: Int) -> Offer {
  Offer { truck: "t{truck}", name: "day.csv", size: max_file_size, sha256: [0; 32] }
}

fn real_file(truck: Int, size: FileSize) -> Offer {
  Offer { ..large_file(truck), size, sha256: sha256(List.filled(size, u8(0))) }
}

// It's answered before the next round begins.
fn Trucks.say_hello(self, truck: Int, leaves_in: Duration, offer: Offer? = none, bay: Bay? = none) {
  hello = Hello {
    bay: bay else Bay(truck),
    leaves_in_seconds: u32(leaves_in.seconds()),
    offer: offer else large_file(truck),
  }

  @send(truck, :hello(hello))
}

// Returns while the round is still under way.
fn Trucks.play_round(edit self) -> Round {
  var grants = Map<Int, u64>()
  while @receive(if grants.is_empty() { 5s } else { 10ms }) is some(reply) {
    truck = Int(u64(reply.session))
    if reply.body is :grant(it) { grants[truck] = it.round } else { @answers[truck] = reply.body }
  }

  for truck, round in grants {
    for slot in 0..terms.burst_size {
      @send(truck, :chunk(round, slot, List.filled(chunk_size, u8(0))))
    }
  }

  grants.keys()
}

fn Trucks.play(edit self, rounds: Size) -> List<Round> {
  List.filled_by(rounds, _ => @play_round())
}

// Bays 1 to 20, all but bay 7, each with a truck that leaves in two hours.
fn Trucks.park_crowd(edit self) {
  for truck in 1..=20 {
    if truck != 7 { @say_hello(truck, 2h) }
  }

  while @answers.size < 19 { _ = @play_round() }
}

// Returns the rounds from when t7 is told to wait until its file is stored.
fn Trucks.play_until_stored(edit self) -> List<Round> {
  var rounds = List<Round>()
  loop {
    round = @play_round()
    if @answers.get(7) == :stored { return rounds }
    expect @answers.get(7) == :waiting
    rounds.push(round)
  }
}

fn fingerprint(rounds: [Round]) -> Text { codec.hex(sha256("{rounds}")[..8]) }

test "without a last call, the truck that leaves soonest sits rounds out" {
  with_trucks([], trucks => {
    trucks.park_crowd()
    trucks.say_hello(7, 240s, real_file(7, 3_276_800))
    rounds = trucks.play_until_stored()

    // These are the rounds of the release before `--last-call`.
    expect rounds.size == 128 and fingerprint(rounds) == "955893283c3d2a22"
  })
}
