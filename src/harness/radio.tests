// A truck that a scene plays by hand.
import net
import tasks
import /share/terms { Bay }
import /share/wire { Grant, Hello, ReplyBody, Request, RequestBody, Session, Token }
import ./files { File }

pub type Radio { socket: net.Socket, token: Token = Token(0) }

pub fn Radio.new() -> Radio {
  :ok(socket) = Udp.connect("127.0.0.1", 8090) else panic("there's a route")
  Radio { socket }
}

pub fn Radio.send(self, take body: RequestBody) {
  _ = Udp.write(@socket, Request { session: Session(1), token: @token, body }.encode())
}

pub fn Radio.receive(self, wait: Duration) -> ReplyBody? {
  var bytes = List<u8>()
  received = tasks.limit_waits(wait, () => Udp.receive(@socket, edit bytes, wire.max_datagram_size))
  if received is :ok(_, _) { wire.decode_reply(bytes)?.body } else { none }
}

// Returns the first reply that isn't a challenge, or none if the depot is silent.
pub fn Radio.ask(edit self, body: RequestBody) -> ReplyBody? {
  loop {
    @send(copy body)
    reply = try @receive(30s)
    :challenge(token) = reply else return reply
    @token = token
  }
}

pub fn Radio.offer(edit self, bay: Bay, file: File, leaves_in_seconds: u32) -> ReplyBody? {
  @ask(:hello(Hello { bay, leaves_in_seconds, offer: file.offer }))
}

// A truck says hello until it's answered, and nothing more.
pub fn offer(bay: Bay, file: File, leaves_in_seconds: u32) -> ReplyBody? {
  var radio = Radio()
  radio.offer(bay, file, leaves_in_seconds)
}

pub fn Radio.next_grant(self) -> Grant {
  loop {
    if (@receive(30s) else panic("no grant came")) is :grant(grant) { return grant }
  }
}

pub fn Radio.send_burst(self, file: File) {
  grant = @next_grant()
  for slot, index in grant.wanted { @send(:chunk(grant.round, slot, file.chunk(index))) }
}

pub fn Radio.answer_roll_calls(self, until: MonotonicTime) {
  while Clock.monotonic() < until {
    if @receive(until - Clock.monotonic()) is some(:roll_call(round)) {
      @send(:answer(round, true))
    }
  }
}
