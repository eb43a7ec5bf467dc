// A program for scenes, which passes datagrams between the office and the server over a bad link.
import net
import random
import /share/wire

pub type Fault = loses_first_replies | repeats | loses_at_random

pub fn run(fault: Fault) -> u8 {
  :ok(socket) = Udp.listen("0.0.0.0", 8090) else return 1
  var client: net.Peer? = none, seen = Set<List<u8>>(), is_first_try = false, rng = random.new(1)
  loop {
    var bytes = List<u8>()
    :ok(_, peer) = Udp.receive(socket, edit bytes, wire.max_datagram_size) else return 0
    is_request = wire.decode_request(bytes) is not none
    if is_request { (client, is_first_try) = (peer, seen.add(bytes)) }
    copies = match fault {
      :loses_first_replies => Int(is_request or not is_first_try)
      :repeats => 2
      :loses_at_random => Int(rng.chance(0.9)) + Int(rng.chance(0.1))
    }

    for _ in 0..copies {
      if is_request {
        _ = Udp.send(socket, "server", 8090, bytes)
      } else if client is some(to) {
        _ = Udp.reply(socket, to, bytes)
      }
    }
  }
}
