// Plays trucks by hand, a datagram or a round at a time. All of a radio's trucks share its address.
// A truck's session is its number, and the methods that take no number play truck 1.
import net
import tasks
import /share/terms { Bay, Loss, Mark, Offer, Slot, burst_size, chunk_size, max_file_size }
import /share/wire { Grant, Hello, ReplyBody, Request, RequestBody, Session, Token }
import ./files { File }

pub type Radio {
  socket: net.Socket,
  pub tokens: Map<Int, Token> = Map(),
  // each truck's latest that isn't a grant or a challenge
  pub readonly answers: Map<Int, ReplyBody> = Map(),
}

pub data Heard { truck: Int, body: ReplyBody }

// These trucks have their tokens from the start. Any other gets its own when it's first challenged.
pub fn Radio.new(trucks: [Int] = []) -> Radio {
  :ok(socket) = Udp.connect("127.0.0.1", 8090) else panic("there's a route")
  var radio = Radio { socket }
  for truck in trucks {
    radio.send(:ask_bay(0), truck)
    expect radio.receive(1s) is some(heard) and heard.truck == truck and heard.body is :challenge(_)
  }

  radio
}

pub fn Radio.send(self, take body: RequestBody, truck: Int = 1) {
  request = Request { session: Session(u64(truck)), token: @tokens.get(truck) else Token(0), body }
  _ = Udp.write(@socket, request.encode())
}

// Returns the next reply to any of the trucks, and keeps the token if it's a challenge.
pub fn Radio.receive(edit self, wait: Duration) -> Heard? {
  var bytes = List<u8>()
  has_come = Udp.receive_now(@socket, edit bytes, wire.max_datagram_size) is :ok(_, _)
    or tasks.limit_waits(wait, () => Udp.receive(@socket, edit bytes, wire.max_datagram_size))
      is :ok(_, _)
  if not has_come { return none }

  reply = wire.decode_reply(bytes) else panic("the server's replies are well formed")
  truck = Int(u64(reply.session))
  match reply.body {
    :challenge(token) => @tokens[truck] = token
    :grant(_) => {}
    else => @answers[truck] = reply.body
  }

  Heard { truck, body: reply.body }
}

// ## One truck

// Returns the first reply that isn't a challenge, or none if the depot is silent.
pub fn Radio.ask(edit self, body: RequestBody, wait: Duration = 5s) -> ReplyBody? {
  loop {
    @send(copy body)
    heard = try @receive(wait)
    expect heard.truck == 1
    if heard.body is not :challenge(_) { return heard.body }
  }
}

pub fn Radio.offer(
  edit self,
  bay: Bay,
  file: File,
  leaves_in_seconds: u32 = 600,
  wait: Duration = 5s,
) -> ReplyBody? {
  @ask(:hello(Hello { bay, leaves_in_seconds, offer: file.offer }), wait)
}

// A new truck says hello until it's answered, and nothing more.
pub fn offer(bay: Bay, file: File, leaves_in_seconds: u32 = 600) -> ReplyBody? {
  var radio = Radio()
  radio.offer(bay, file, leaves_in_seconds, wait: 30s)
}

// Returns the next reply that isn't :waiting.
pub fn Radio.next(edit self) -> ReplyBody? {
  loop {
    heard = try @receive(5s)
    if heard.body is not :waiting { return heard.body }
  }
}

pub fn Radio.next_grant(edit self) -> Grant {
  :grant(grant) = (@next() else panic("no reply came")) else panic("that isn't a grant")
  grant
}

// The depot has nothing to say to a truck during its turn.
pub fn Radio.send_slots(edit self, grant: Grant, file: File, slots: [Slot]) {
  for slot in slots {
    @send(:chunk(grant.round, slot, file.chunk(grant.wanted[slot])))
    expect @receive(0s) is none
  }
}

// Waits for the next turn, and sends all of its burst.
pub fn Radio.send_burst(edit self, file: File) {
  grant = @next_grant()
  @send_slots(grant, file, List.filled_by(burst_size, slot => Slot(slot)))
}

pub fn Radio.answer_roll_calls(edit self, until: MonotonicTime) {
  while Clock.monotonic() < until {
    if @receive(until - Clock.monotonic())?.body is some(:roll_call(round)) {
      @send(:answer(round, true))
    }
  }
}

// ## Several trucks, whose files are all zeros

// Its hash is wrong, but no test sends it to the end.
pub fn large_offer(truck: Int) -> Offer {
  Offer { truck: "t{truck}", name: "day.csv", size: max_file_size, sha256: [0; 32] }
}

// It doesn't wait for the answer, which comes before the next round begins.
pub fn Radio.say_hello(
  self,
  truck: Int,
  leaves_in: Duration,
  offer: Offer? = none,
  bay: Bay? = none,
) {
  hello = Hello {
    bay: bay else Bay(truck),
    leaves_in_seconds: u32(leaves_in.seconds()),
    offer: offer else large_offer(truck),
  }

  @send(:hello(hello), truck)
}

pub fn Radio.send_zeros(self, truck: Int, round: u64, is_lost: fn(Slot) -> Bool) {
  for slot in 0..burst_size {
    if not is_lost(slot) {
      @send(:chunk(round, slot, List.filled(chunk_size, u8(0))), truck)
    }
  }

  // The simulated socket holds only so many datagrams.
  _ = Timer.sleep(100us)
}

// `trucks` are in the order in which they were chosen.
pub data Played { mark: Mark, trucks: List<Int>, began: MonotonicTime }

// Returns while the round is still under way. `alone` and `together` are what trucks 1, 2 and so on
// lose in a turn of that kind. Any further trucks lose nothing.
pub fn Radio.play_round(edit self, alone: [Loss] = [], together: [Loss] = []) -> Played {
  var grants = Map<Int, Grant>(), began = Clock.monotonic()
  while @receive(if grants.is_empty() { 1s } else { 10ms }) is some(heard) {
    if heard.body is :grant(grant) { (grants[heard.truck], began) = (grant, Clock.monotonic()) }
  }

  losses = if grants.size == 1 { alone } else { together }
  for truck, grant in grants {
    @send_zeros(truck, grant.round, slot => slot < (losses.get(truck - 1) else 0))
    @send(:answer(grant.round, true), truck)
  }

  Played { mark: grants.values()[0].mark, trucks: grants.keys(), began }
}
