test "a request reads back as it was written" (request: Request) {
  expect decode_request(request.encode()) == request
  expect request.encode().size <= max_datagram_size
}

test "a reply reads back as it was written" (reply: Reply) {
  expect decode_reply(reply.encode()) == reply
  expect reply.encode().size <= max_datagram_size
}

test "a damaged request is dropped, or read as just what it says" (
  request: Request,
  at: u16,
  byte: u8,
) {
  var bytes = request.encode()
  position = at % bytes.size
  expect decode_request(bytes[..position]) is none
  expect decode_request(bytes + [byte]) is none

  bytes[position] = byte
  if decode_request(bytes) is some(other) { expect other.encode() == bytes }
}

test "a challenge is no larger than a request, so it can't amplify a flood" (request: Request) {
  challenge = Reply { session: request.session, body: :challenge(request.token) }
  expect challenge.encode().size <= request.encode().size
}
