// The datagrams that pass between the depot and its clients, and their bytes.
import cursor { Cursor }
import ./terms { Bay, Loss }

const magic = "TDO1"

pub const max_datagram_size = 1200

// A client picks a random session for each job, and every datagram of that job carries it.
pub type Session = distinct u64

// The depot gives a token to each session at each address, and acts only on requests that have it.
pub type Token = distinct u64

pub data Request { session: Session, token: Token, body: RequestBody }

pub type RequestBody = ask_bay(after: u8)

pub data Reply { session: Session, body: ReplyBody }

pub type ReplyBody = challenge(Token) | next_bay(after: u8, report: BayReport?)

pub type Losses = List<Loss> where it.size <= 255

pub data BayReport { bay: Bay, alone: Losses, in_company: Losses }

pub data Malformed {}

// ## Writing

pub fn Request.encode(self) -> List<u8> {
  var out = header(@session)
  out.put_be64(u64(@token))
  match @body {
    :ask_bay(after) => out.extend(['B', after])
  }

  out
}

pub fn Reply.encode(self) -> List<u8> {
  var out = header(@session)
  match @body {
    :challenge(token) => {
      out.push('t')
      out.put_be64(u64(token))
    }
    :next_bay(after, report) => {
      out.extend(['b', after])
      if report is some(found) { put_report(edit out, found) }
    }
  }

  out
}

fn header(session: Session) -> List<u8> {
  var out = copy magic.bytes
  out.put_be64(u64(session))
  out
}

fn put_report(edit out: List<u8>, report: BayReport) {
  out.push(u8(report.bay))
  put_counted(edit out, report.alone.map(loss => u8(loss)))
  put_counted(edit out, report.in_company.map(loss => u8(loss)))
}

fn put_counted(edit out: List<u8>, bytes: [u8]) {
  require bytes.size <= 255

  out.push(u8(bytes.size))
  out.extend(bytes)
}

// ## Reading

pub fn decode_request(bytes: [u8]) -> Request? {
  var input = cursor.new(try bytes.strip_prefix(magic))
  request = read_request(edit input) catch _ { return none }
  if input.is_at_end() { request } else { none }
}

pub fn decode_reply(bytes: [u8]) -> Reply? {
  var input = cursor.new(try bytes.strip_prefix(magic))
  reply = read_reply(edit input) catch _ { return none }
  if input.is_at_end() { reply } else { none }
}

fn read_request(edit input: Cursor) -> Request {
  session = Session(input.be64())
  token = Token(input.be64())
  body: RequestBody = match input.u8() {
    'B' => :ask_bay(input.u8())
    else => fail Malformed {}
  }

  Request { session, token, body }
}

fn read_reply(edit input: Cursor) -> Reply {
  session = Session(input.be64())
  body: ReplyBody = match input.u8() {
    't' => :challenge(Token(input.be64()))
    'b' => :next_bay(input.u8(), if input.is_at_end() { none } else { read_report(edit input) })
    else => fail Malformed {}
  }

  Reply { session, body }
}

fn read_report(edit input: Cursor) -> BayReport {
  BayReport {
    bay: to_bay(input.u8()),
    alone: read_losses(edit input),
    in_company: read_losses(edit input),
  }
}

fn read_losses(edit input: Cursor) -> Losses {
  read_counted(edit input).map(byte => Loss.of(byte) else fail Malformed {})
}

fn read_counted(edit input: Cursor) -> List<u8> {
  size = input.u8()
  copy input.bytes(size)
}

fn to_bay(byte: u8) -> Bay { Bay.of(byte) else fail Malformed {} }
