// A program for scenes, which passes datagrams between the trucks and the server through a model of
// the air. It prints a line for each burst that it sees in a shared turn.
import net
import random
import /share/terms { Bay }
import /share/wire { Session }
import ./air { Air }

data Truck { peer: net.Peer, bay: Bay, round: u64 = 0, arrives: List<Bool> = [] }

pub fn run(air: Air) -> u8 {
  :ok(socket) = Udp.listen("0.0.0.0", 8090) else return 1
  var trucks = Map<Session, Truck>(), senders = List<Bay>(), latest_round = u64(0)
  var rng = random.new(1)
  loop {
    var bytes = List<u8>()
    :ok(_, peer) = Udp.receive(socket, edit bytes, wire.max_datagram_size) else return 0
    if wire.decode_reply(bytes) is some(reply) and trucks.get(reply.session) is some(truck) {
      if reply.body is :grant(grant) {
        if grant.round != latest_round { senders.clear() }
        latest_round = grant.round
        senders.push(truck.bay)
      }

      _ = Udp.reply(socket, truck.peer, bytes)
      continue
    }

    request = wire.decode_request(bytes) else continue
    if request.body is :hello(hello) { trucks[request.session] = Truck { peer, bay: hello.bay } }
    if request.body is :chunk(round, slot, _) and edit trucks.get(request.session) is some(truck) {
      if truck.round != round {
        (truck.round, truck.arrives) = (round, air.carry(truck.bay, senders, edit rng))
        if senders.size > 1 { Console.line("bay {truck.bay} shared round {round}") }
      }

      if not truck.arrives[slot] { continue }
    }

    _ = Udp.send(socket, "server", 8090, bytes)
  }
}
