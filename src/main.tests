// These tests run the real main on a simulated network, disk and clock.
import server/scenarios { checkpoint, send_sigterm, udp_connect_to, write_bytes }
import /share/wire { ReplyBody, Request, RequestBody, Session, Token }

with scenarios

fn with_server(scene: fn()) {
  scenarios.run(main, settings: ["--listen", "127.0.0.1:8090", "--data", "data"], scene)
}

// A client with its own address, whose datagrams the test writes by hand.
data Client { name: Text, session: Session = Session(7), token: Token = Token(0) }

fn connect(name: Str) -> Client {
  udp_connect_to(name, 8090)
  client = Client { name }
  :challenge(token) = client.ask(:ask_bay(0)) else panic("a new client is challenged")
  Client { ..client, token }
}

fn Client.ask(self, body: RequestBody) -> ReplyBody {
  request = Request { session: @session, token: @token, body }
  reply =
    wire.decode_reply(write_bytes(@name, request.encode(), 1s).bytes()) else panic("no reply came")
  expect reply.session == @session
  reply.body
}

test "a new depot has no bays to report" {
  with_server(() => expect connect("office").ask(:ask_bay(0)) == :next_bay(0, none))
}

test "a token is good only for its own address and session" {
  with_server(() => {
    office = connect("office")
    udp_connect_to("stranger", 8090)
    expect Client { ..office, name: "stranger" }.ask(:ask_bay(0)) is :challenge(_)
    expect Client { ..office, session: Session(8) }.ask(:ask_bay(0)) is :challenge(_)
  })
}

test "a datagram that isn't a request gets no reply" {
  with_server(() => {
    udp_connect_to("stranger", 8090)
    for junk in ["x", "TDO1", "TDO1".repeat(1000)] {
      expect write_bytes("stranger", junk, 1s).bytes().is_empty()
    }

    expect connect("office").ask(:ask_bay(0)) is :next_bay(_, _)
  })
}

test "the server stops when it's told to" {
  with_server(() => {
    since = checkpoint()
    send_sigterm()
    expect since.exit_codes() == [0] and checkpoint().at - since.at < 1000
  })
}
