// Plays a shift of trucks that follow PROTOCOL.md by themselves, over one Radio. A truck's number
// is in its name, and its file is all zeros.
import sha256 { sha256 }
import /share/terms { Bay, FileSize, Offer, Slot }
import /share/wire { Grant, RequestBody }
import ./radio { Heard, Radio, large_offer }

// Some of a round's three roll calls, but not all.
pub type Tries = Int where 0 <= it <= 2

pub data Truck {
  bay: Bay,
  size: FileSize,
  leaves_in: Duration,
  stays: Duration = 0s,  // how long it goes on past the departure that it gave
  round_trip: Duration = 0s,
  deaf_to: Tries = 0,  // how many of each round's roll calls don't reach it
}

pub data Visit {
  truck: Truck,
  offer: Offer,
  leaves: MonotonicTime,
  hello_at: MonotonicTime,
  turns: List<Turn> = [],
  sent_round: u64 = 0,
  roll_calls: List<u64> = [],
  has_waited: Bool = false,
  later_hellos: Int = 0,  // those since it was first told to wait
  is_stored: Bool = false,
}

// One truck's turn. Both counts include it.
pub data Turn { bay: Bay, company: List<Bay>, number: Int, turns_alone: Int }

data Held { due: MonotonicTime, reply: Heard }

pub type Shift {
  radio: Radio,
  pub readonly visits: Map<Int, Visit> = Map(),
  pub readonly rounds: Map<u64, List<Bay>> = Map(),  // the bays that were granted each
  held: List<Held> = [],
  hashes: Map<FileSize, [u8; 32]> = Map(),
}

pub fn Shift.new() -> Shift { Shift { radio: Radio() } }

pub fn Shift.arrive(edit self, number: Int, truck: Truck) {
  hash = @hashes.get_or_insert_by(truck.size, () => sha256(List.filled(truck.size, u8(0))))
  offer = Offer { ..large_offer(number), size: truck.size, sha256: hash }
  now = Clock.monotonic()
  @visits[number] = Visit { truck, offer, leaves: now + truck.leaves_in, hello_at: now }
}

fn Visit.is_sending(self) -> Bool {
  not @is_stored and Clock.monotonic() < @leaves + @truck.stays
}

pub fn loses_nothing(_turn: Turn, _slot: Slot) -> Bool { false }

// Plays for that long, or until every truck has finished or left.
pub fn Shift.play(edit self, time: Duration, is_lost: fn(Turn, Slot) -> Bool) {
  end = Clock.monotonic() + time
  while Clock.monotonic() < end and @visits.any((_, visit) => visit.is_sending()) {
    now = Clock.monotonic()
    for it in @held.filter(it => it.due <= now) { @handle(it.reply, is_lost) }
    @held.retain(it => it.due > now)
    for number in @visits.keys() { @say_hello_if_due(number) }

    @receive(until: min(end, @held.map(it => it.due).min() else (now + 100ms)))
  }
}

// A reply is held for the whole round trip, which the server can't tell from half each way. The
// extra moment lets the rest of a round's grants arrive.
fn Shift.receive(edit self, until: MonotonicTime) {
  var wait = until - Clock.monotonic()
  while @radio.receive(wait) is some(reply) {
    truck = @visits[reply.truck].truck
    if reply.body is :grant(grant) { @rounds.get_or_insert(grant.round, []).push(truck.bay) }
    @held.push(Held { due: Clock.monotonic() + max(truck.round_trip, 500us), reply })
    wait = 0s
  }
}

fn Shift.say_hello_if_due(edit self, number: Int) {
  edit visit = @visits[number]
  if Clock.monotonic() < visit.hello_at or not visit.is_sending() { return }
  visit.hello_at = Clock.monotonic() + 1s
  visit.later_hellos += Int(visit.has_waited)
  @radio.say_hello(number, max(visit.leaves - Clock.monotonic(), 0s), visit.offer, visit.truck.bay)
}

fn Shift.handle(edit self, reply: Heard, is_lost: fn(Turn, Slot) -> Bool) {
  number = reply.truck
  edit visit = @visits[number]
  if not visit.is_sending() { return }
  match reply.body {
    :challenge(_) => visit.hello_at = Clock.monotonic()
    :waiting => (visit.has_waited, visit.hello_at) = (true, Clock.monotonic() + 5s)
    :grant(grant) => {
      visit.hello_at = Clock.monotonic() + 5s
      @send_burst(number, grant, is_lost)
    }
    :roll_call(round) => {
      visit.roll_calls.push(round)
      answer = RequestBody.answer(round, visit.sent_round == round)
      if visit.roll_calls.count(it => it == round) > visit.truck.deaf_to {
        @radio.send(answer, number)
      }
    }
    :stored => visit.is_stored = true
    else => {}
  }
}

fn Shift.send_burst(edit self, number: Int, grant: Grant, is_lost: fn(Turn, Slot) -> Bool) {
  edit visit = @visits[number]
  company = @rounds[grant.round].filter(bay => bay != visit.truck.bay)
  turns_alone = (visit.turns.last()?.turns_alone else 0) + Int(company.is_empty())
  turn = Turn { bay: visit.truck.bay, company, number: visit.turns.size + 1, turns_alone }
  visit.turns.push(turn)
  visit.sent_round = grant.round
  @radio.send_zeros(number, grant.round, slot => is_lost(turn, slot))
}
