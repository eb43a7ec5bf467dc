// A truck's side of an upload.
import error
import settings
import tasks
import /share/terms { Bay, Chunk, Offer, Refusal, chunk_size, time_of_slot }
import /share/wire { Grant, Hello, ReplyBody }
import ./connection { Connection, connect }

// A truck in line hears from the depot more often than this.
const max_silence = 5s

const connect_interval = 1s

pub data Job { bay: Bay, offer: Offer, bytes: List<u8>, leaves: MonotonicTime }

type Sender {
  connection: Connection,
  job: Job,
  hello_at: MonotonicTime,
  grant: Grant? = none,      // a turn that has yet to be used
  latest_round: u64 = 0,     // of those that the depot has granted or asked about
  sent_round: u64? = none,   // the latest in which this truck sent a burst
  refusal: Refusal? = none,  // the latest, so that it's logged only once
}

// Returns true once the depot has stored the file, and false if the truck has to leave first.
pub fn upload(depot: settings.Peer, take job: Job) -> Bool {
  // **A truck gives up only when it's time to leave,** unless its socket really fails, or the depot
  // asks for a chunk that the file doesn't have.
  claim if succeeds and not result {
    any Clock.monotonic returned now { now >= job.leaves }
  }

  claim if fails {
    Udp.receive returned :closed | :malformed or chunk_of failed _
  }

  // **It takes the file for stored only on the depot's word, in this upload's own session.**
  claim if succeeds and result { Connection.decode returned some(:stored) }

  connection = connect_before(job.leaves, depot) else return false
  var sender = Sender { connection, job, hello_at: Clock.monotonic() }
  while Clock.monotonic() < sender.job.leaves {
    reply = sender.next_reply() else continue
    if reply is :stored { return true }
    sender.handle(reply)
  }

  false
}

// A truck that has just pulled in may not have joined the depot's network yet.
fn connect_before(leaves: MonotonicTime, depot: settings.Peer) -> Connection? {
  claim if result is none {
    any Clock.monotonic returned now { now >= leaves }
  }

  var has_said_why = false
  while Clock.monotonic() < leaves {
    return tasks.limit_waits(leaves - Clock.monotonic(), () => connect(depot)) catch e {
      if not has_said_why { Log.line("trying again, since {e}") }
      has_said_why = true
      _ = Timer.sleep(min(connect_interval, leaves - Clock.monotonic()))
      continue
    }
  }

  none
}

// Catches up on replies before it sends anything. If this program was held up, a later one may show
// that its turn is over.
fn Sender.next_reply(edit self) -> ReplyBody? {
  claim if succeeds and result is some(:stored) { Connection.decode returned some(:stored) }

  // It sends a burst only for the grant that it holds, which is then used up.
  claim before Sender.send_burst(_, grant) { old @grant == grant }
  claim not Sender.send_burst called or @grant is none

  if @connection.receive_now() is some(reply) { return reply }
  if @grant.take() is some(grant) { @send_burst(grant) }
  if Clock.monotonic() >= @hello_at { @say_hello() }
  @connection.receive(min(@hello_at, @job.leaves) - Clock.monotonic())
}

fn Sender.handle(edit self, reply: ReplyBody) {
  // A grant that comes late or twice isn't used, since the turn may be another bay's by then.
  claim if @grant is some(grant) {
    old @grant == grant or (reply == :grant(grant) and grant.round > old @latest_round)
  }

  claim if reply is :challenge(token) and token != old @connection.token {
    @grant is none
  } else {
    @latest_round >= old @latest_round
  }

  claim if reply is :grant(grant) { @latest_round >= grant.round }

  // It answers a roll call truly, and doesn't send for that round afterward.
  claim before Connection.send(_, body) {
    reply is :roll_call(round) and body == :answer(round, old @sent_round == round)
  }

  claim if reply is :roll_call(round) and Connection.send called {
    @grant is none and @latest_round == round
  }

  match reply {
    :challenge(token) => if token != @connection.token {
      @connection.token = token
      (@grant, @latest_round, @sent_round) = (none, 0, none)
      @hello_at = Clock.monotonic()
    }
    :waiting => @put_off_hello(max_silence)
    :grant(grant) => if grant.round > @latest_round {
      (@grant, @latest_round) = (grant, grant.round)
      @put_off_hello(max_silence)
    }
    :roll_call(round) => if round >= @latest_round {
      (@grant, @latest_round) = (none, round)
      @connection.send(:answer(round, @sent_round == round))
    }
    :refused(refusal) => {
      if @refusal != refusal { Log.line("trying again, since {refusal.message}") }
      @refusal = refusal
      @put_off_hello(500ms)
    }
    :stored | :next_bay(_, _) | :owed(_) | :last_stored(_, _) | :outcome(_) => {}
  }
}

fn Sender.say_hello(edit self) {
  seconds = (@job.leaves - Clock.monotonic()).seconds()

  // The time may have run out a moment ago.
  leaves_in_seconds = u32.of(max(seconds, 0)) else panic("a stay is at most a year")
  @connection.send(:hello(Hello { bay: @job.bay, leaves_in_seconds, offer: @job.offer }))
  @put_off_hello(500ms)
}

// The random part keeps trucks that arrive together from drowning each other's hellos every time.
fn Sender.put_off_hello(edit self, at_least: Duration) {
  @hello_at = Clock.monotonic() + at_least + Duration.from_ms(Random.below(1000))
}

fn Sender.send_burst(edit self, grant: Grant) {
  claim @sent_round == grant.round

  // Each chunk is the one that its slot asks for, and none is sent once the turn is over.
  claim before Connection.send(_, body) {
    body is :chunk(round, slot, bytes)
      and round == grant.round
      and last chunk_of(_, index) returned chunk
      and index == grant.wanted[slot]
      and chunk == bytes
  }

  claim before Connection.send(_, _) {
    last Clock.monotonic returned now
      and Clock.monotonic.calls.first()?.result is some(start)
      and now - start < 1ms * grant.turn_ms
  }

  @sent_round = grant.round
  start = Clock.monotonic()
  turn = Duration.from_ms(grant.turn_ms)
  for slot, index in grant.wanted {
    _ = Timer.sleep(start + time_of_slot(slot, turn) - Clock.monotonic())
    if Clock.monotonic() - start >= turn { return }
    @connection.send(:chunk(grant.round, slot, chunk_of(@job.bytes, index)))
  }
}

fn chunk_of(bytes: [u8], index: u16) -> Chunk {
  start = Int(index) * chunk_size
  if start >= bytes.size {
    fail error.other("the depot asked for more than the file has")
  }

  var chunk = copy bytes[start..].first_items(chunk_size)
  chunk.grow_to(chunk_size, 0)
  chunk
}
