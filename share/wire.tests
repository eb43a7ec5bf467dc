import codec

test "a request reads back as it was written" (request: Request) {
  expect decode_request(request.encode()) == request
  expect request.encode().size <= max_datagram_size
}

test "a reply reads back as it was written" (reply: Reply) {
  expect decode_reply(reply.encode()) == reply
  expect reply.encode().size <= max_datagram_size
}

test "a damaged request is dropped, or read as just what it says" (
  request: Request,
  at: u16,
  byte: u8,
) {
  var bytes = request.encode()
  position = at % bytes.size
  expect decode_request(bytes[..position]) is none
  expect decode_request(bytes + [byte]) is none

  bytes[position] = byte
  if decode_request(bytes) is some(other) { expect other.encode() == bytes }
}

test "a challenge is no larger than a request, so it can't amplify a flood" (request: Request) {
  challenge = Reply { session: request.session, body: :challenge(request.token) }
  expect challenge.encode().size <= request.encode().size
}

test "a hello has the bytes that PROTOCOL.md gives" {
  offer = Offer { truck: "t1", name: "a", size: 0x0102, sha256: [9; 32] }
  body = RequestBody.hello(Hello { bay: 3, leaves_in_seconds: 60, offer })
  bytes = Request { session: Session(1), token: Token(2), body }.encode()
  expect codec.hex(bytes)
    == "54444f31 0000000000000001 0000000000000002 48 03 0000003c 00000102 {"09".repeat(32)} 027431 0161".replace(
      " ",
      "",
    )

  // There's no bay 0, a file is at most 16 MiB, and a name has no slash.
  for (at, byte) in [(21, u8(0)), (26, 1), (63, '/')] {
    var bad = copy bytes
    bad[at] = byte
    expect decode_request(bad) is none
  }
}

test "a chunk reads back, unless its slot is out of range" {
  body = RequestBody.chunk(5, 31, List.filled(chunk_size, u8(7)))
  request = Request { session: Session(1), token: Token(2), body }
  var bytes = request.encode()
  expect decode_request(bytes) == request and bytes.size <= max_datagram_size
  bytes[29] = 32
  expect decode_request(bytes) is none
}

fn hex_after_header(body: ReplyBody) -> Text {
  hex = codec.hex(Reply { session: Session(1), body }.encode())
  hex.strip_prefix("54444f310000000000000001") else panic("every reply has the header")
}

// A round trip would pass if both sides changed together, though trucks in the field haven't.
test "a grant has the bytes that PROTOCOL.md gives" {
  (mark, code) = each((Mark.regular, "00"), (Mark.trial, "01"), (Mark.retest, "02"))
  var wanted = [u16(0); burst_size]
  (wanted[0], wanted[31]) = (0x0102, 0x0304)
  expect hex_after_header(:grant(Grant { round: 5, mark, turn_ms: 100, wanted }))
    == "670000000000000005{code}00640102{"0000".repeat(30)}0304"
}

test "a page has the bytes that PROTOCOL.md gives" {
  (status, code) = each(
    (Status.in_line, "00"),
    (Status.left_unfinished, "01"),
    (Status.out_of_touch, "02"),
    (Status.refused(:not_saved), "06"),
  )
  offer = Offer { truck: "t1", name: "a", size: 0x0102, sha256: [9; 32] }
  row = OwedRow { offer, bay: 3, leaves: Moment.epoch() - 1us, received: 32, status }
  file = "00000102{"09".repeat(32)}0274310161"
  expect hex_after_header(:owed(Page { after: offer, now: Moment.epoch() + 5us, rows: [row] }))
    == "6f01{file}000000000000000501{file}03ffffffffffffffff20{code}"
}

test "a full page fits in a datagram under the longest names" {
  offer = Offer { truck: "t".repeat(100), name: "n".repeat(100), size: 1, sha256: [9; 32] }
  row = OwedRow { offer, bay: 3, leaves: Moment.epoch(), received: 0, status: :in_line }
  page = Page { after: offer, now: Moment.epoch(), rows: List.filled(rows_per_page, row) }
  expect Reply { session: Session(1), body: :owed(page) }.encode().size <= max_datagram_size
}

test hex_after_header {
  :challenge(Token(2))    => "740000000000000002"
  :waiting                => "77"
  :roll_call(5)           => "720000000000000005"
  :stored                 => "73"
  :refused(:bay_taken)    => "6e00"
  :refused(:busy)         => "6e01"
  :refused(:damaged)      => "6e02"
  :refused(:not_saved)    => "6e03"
  :next_bay(4, none)      => "6204"
  :last_stored("a", none) => "6c0161"
  :last_stored("a", 5us)  => "6c01610000000000000005"
  :outcome(:wrote_off(2)) => "780000000000000002"
  :outcome(:not_saved)    => "78"
}
