// A program for scenes, which passes datagrams between the trucks and the server through a model of
// the air. It prints a line for each burst that it sees in a shared turn, and for each chunk that's
// sent after a later turn has been granted.
import net
import random
import tasks
import /share/terms { Bay }
import /share/wire { Session }
import ./air { Air }

data Truck { peer: net.Peer, bay: Bay, round: u64 = 0, arrives: List<Bool> = [] }

// With no `to`, it's for the server.
data Held { due: MonotonicTime, to: net.Peer?, bytes: List<u8> }

pub fn run(air: Air) -> u8 {
  :ok(socket) = Udp.listen("0.0.0.0", 8090) else return 1
  var trucks = Map<Session, Truck>(), senders = List<Bay>(), latest_round = u64(0)
  var rng = random.new(1), held = List<Held>()
  loop {
    now = Clock.monotonic()
    for it in held.filter(it => it.due <= now) {
      match it.to {
        some(truck) => _ = Udp.reply(socket, truck, it.bytes)
        none => _ = Udp.send(socket, "server", 8090, it.bytes)
      }
    }

    held.retain(it => it.due > now)

    var bytes = List<u8>()
    wait = (held.map(it => it.due).min() else (now + 1h)) - now
    received =
      tasks.limit_waits(wait, () => Udp.receive(socket, edit bytes, wire.max_datagram_size))
    if received is :timed_out { continue }
    :ok(_, peer) = received else return 0
    if wire.decode_reply(bytes) is some(reply) and trucks.get(reply.session) is some(truck) {
      if reply.body is :grant(grant) {
        if grant.round != latest_round { senders.clear() }
        latest_round = grant.round
        senders.push(truck.bay)
      }

      due = Clock.monotonic() + (air.late.get(truck.bay) else 0s)
      held.push(Held { due, to: truck.peer, bytes })
      continue
    }

    request = wire.decode_request(bytes) else continue
    if request.body is :hello(hello) { trucks[request.session] = Truck { peer, bay: hello.bay } }
    if request.body is :chunk(round, slot, _) and edit trucks.get(request.session) is some(truck) {
      if round < latest_round { Console.line("bay {truck.bay} overran round {round}") }
      if truck.round != round {
        (truck.round, truck.arrives) = (round, air.carry(truck.bay, senders, edit rng))
        if senders.size > 1 { Console.line("bay {truck.bay} shared round {round}") }
      }

      if not truck.arrives[slot] { continue }
    }

    held.push(Held { due: Clock.monotonic() + air.uplink_delay, to: none, bytes })
  }
}
