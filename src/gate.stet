// The depot's socket. A sender's address can be forged, so a request gets through only with a token
// that was sent to that address. Any other gets the token, in no more bytes than it had itself.
import net
import siphash { siphash }
import tasks
import /share/terms { burst_size, max_bays }
import /share/wire { Grant, Reply, ReplyBody, RequestBody, Session, Token }

// The most that one turn can bring. Without a limit, a flood could keep the turn from ending.
const max_backlog = max_bays * burst_size

pub type Gate { socket: net.Socket, key: [u8; 16] }

pub data Caller { peer: net.Peer, session: Session }

pub data Call { caller: Caller, body: RequestBody }

pub type Closed = told_to_stop | socket_failed

pub fn open(address: net.Address) -> Gate {
  var key = [u8(0); 16]
  for i, byte in Random.bytes(16) { key[i] = byte }
  Gate { socket: net.listen_udp(address.host, address.port), key }
}

// Waits for one datagram. Returns none if none came in time, or if it isn't to be acted on.
pub fn Gate.receive(self, wait: Duration) -> Call? fails Closed {
  var bytes = List<u8>()
  match tasks.limit_waits(wait, () => Udp.receive(@socket, edit bytes, wire.max_datagram_size)) {
    :ok(_, peer) => @screen(peer, bytes)
    :refused | :timed_out => none
    // A wait with no time left is canceled too, so ask whether the task itself was.
    :canceled => if tasks.is_canceled() { fail :told_to_stop } else { none }
    :closed | :malformed => fail :socket_failed
  }
}

// Returns what has arrived already, without waiting.
pub fn Gate.backlog(self) -> List<Call> {
  var calls = List<Call>()
  for _ in 0..max_backlog {
    var bytes = List<u8>()
    :ok(_, peer) = Udp.receive_now(@socket, edit bytes, wire.max_datagram_size) else break
    if @screen(peer, bytes) is some(call) { calls.push(call) }
  }

  calls
}

fn Gate.screen(self, peer: net.Peer, bytes: [u8]) -> Call? {
  request = try wire.decode_request(bytes)
  caller = Caller { peer, session: request.session }
  token = Token(siphash(@key, "{try peer.endpoint()} {u64(request.session)}"))
  if request.token == token { return Call { caller, body: request.body } }

  @send(caller, :challenge(token))
  none
}

pub fn Gate.send(self, caller: Caller, body: ReplyBody) {
  // Those have functions of their own, so that main can say who may call them.
  proved require body is not :grant(_) | :stored
  claim before Gate.reply(_, to, sent) { to == caller and sent == body }

  @reply(caller, body)
}

pub fn Gate.grant(self, caller: Caller, grant: Grant) {
  claim Gate.reply called
  claim before Gate.reply(_, to, body) { to == caller and body == :grant(grant) }

  @reply(caller, :grant(grant))
}

// Tells a truck that its file is stored.
pub fn Gate.confirm(self, caller: Caller) {
  claim before Gate.reply(_, to, _) { to == caller }

  @reply(caller, :stored)
}

// A datagram that can't be sent is like one that's lost, which the protocol allows for.
fn Gate.reply(self, caller: Caller, body: ReplyBody) {
  claim Udp.reply called
  claim before Udp.reply(_, peer, bytes) {
    peer == caller.peer and bytes == Reply { session: caller.session, body }.encode()
  }

  _ = Udp.reply(@socket, caller.peer, Reply { session: caller.session, body }.encode())
}
