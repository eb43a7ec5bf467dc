import fake_net

with fake_net

fn new_gate() -> Gate {
  Gate { socket: net.listen_udp("127.0.0.1", 8090), key: [0; 16] }
}

test "a wait whose time has already run out isn't a failed socket" {
  expect new_gate().receive(each(-1ms, 0s, 1us, 1ms)) is none
}

test "a wait says whether the server was told to stop, or its socket failed" {
  depot = new_gate()
  wait = each(0s, 1s)
  expect tasks.limit_waits(0s, () => depot.receive(wait)) fails :told_to_stop

  Udp.close(depot.socket)
  expect depot.receive(1s) fails :socket_failed
}
