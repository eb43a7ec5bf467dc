// One job's exchange of datagrams with the depot.
import error
import net
import settings
import tasks
import /share/wire { ReplyBody, Request, RequestBody, Session, Token }

const max_tries = 10
pub const reply_wait = 500ms

pub type Connection { socket: net.Socket, session: Session, pub token: Token = Token(0) }

pub fn connect(depot: settings.Peer) -> Connection {
  socket = match Udp.connect(depot.host, depot.port) {
    :ok(socket) => socket
    :refused(reason) => fail error.other("the depot can't be reached: {reason}")
    else => fail error.other("the depot can't be reached")
  }

  Connection { socket, session: Session(Random.bytes(8).be64(0) else panic("there are 8 bytes")) }
}

// A datagram that can't be sent is like one that's lost, which the protocol allows for.
pub fn Connection.send(self, take body: RequestBody) {
  _ = Udp.write(@socket, Request { session: @session, token: @token, body }.encode())
}

// Sends a request until a reply comes that `pick` finds its answer in.
pub fn Connection.ask<T: Owned>(edit self, body: RequestBody, pick: fn(ReplyBody) -> T?) -> T {
  for _ in 0..max_tries {
    @send(copy body)
    if @wait_for(reply_wait, pick) is some(answer) { return answer }
  }

  fail error.other("the depot doesn't answer")
}

// Returns none if no such reply comes in time, or if the request has to be sent with a new token.
pub fn Connection.wait_for<T: Owned>(edit self, wait: Duration, pick: fn(ReplyBody) -> T?) -> T? {
  end = Clock.monotonic() + wait
  while Clock.monotonic() < end {
    reply = @receive(end - Clock.monotonic()) else continue
    if reply is :challenge(token) {
      @token = token
      return none
    }

    if pick(reply) is some(answer) { return answer }
  }

  none
}

// Waits for one datagram. Returns none if none came in time, or if it isn't for this session.
pub fn Connection.receive(self, wait: Duration) -> ReplyBody? {
  claim if fails { Udp.receive returned :closed | :malformed }

  var bytes = List<u8>()
  match tasks.limit_waits(wait, () => Udp.receive(@socket, edit bytes, wire.max_datagram_size)) {
    :ok(_, _) => @decode(bytes)
    // A wait with no time left is canceled, and nothing else cancels a truck.
    :refused | :timed_out | :canceled => none
    :closed | :malformed => fail error.other("the socket failed")
  }
}

// Returns a reply that has arrived already, without waiting.
pub fn Connection.receive_now(self) -> ReplyBody? {
  var bytes = List<u8>()
  :ok(_, _) = Udp.receive_now(@socket, edit bytes, wire.max_datagram_size) else return none
  @decode(bytes)
}

fn Connection.decode(self, bytes: [u8]) -> ReplyBody? {
  claim if result is some(body) {
    wire.decode_reply(bytes) is some(reply) and reply.session == @session and reply.body == body
  }

  reply = try wire.decode_reply(bytes)
  if reply.session == @session { reply.body } else { none }
}
