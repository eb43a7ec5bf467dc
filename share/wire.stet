// The datagrams that pass between the depot and its clients, and their bytes. PROTOCOL.md describes
// them.
import cursor { Cursor }
import ./terms {
  Bay, Chunk, FileSize, Loss, Mark, Name, Offer, Outcome, OwedRow, Percent, Refusal, Slot, Status,
  TurnMs, burst_size, chunk_size,
}

const magic = "TDO1"

pub const max_datagram_size = 1200

// A client picks a random session for each job, and every datagram of that job carries it.
pub type Session = distinct u64

// The depot gives a token to each session at each address, and acts only on requests that have it.
pub type Token = distinct u64

pub data Request { session: Session, token: Token, body: RequestBody }

pub type RequestBody =
  | hello(Hello)
  | chunk(round: u64, slot: Slot, bytes: Chunk)
  | answer(round: u64, did_send: Bool)
  | ask_bay(after: u8)
  | ask_owed(after: Offer?)
  | ask_truck(Name)
  | write_off(truck: Name, name: Name)

pub data Hello { bay: Bay, leaves_in_seconds: u32, offer: Offer }

pub data Reply { session: Session, body: ReplyBody }

pub type ReplyBody =
  | challenge(Token)
  | waiting
  | grant(Grant)
  | roll_call(round: u64)
  | stored
  | refused(Refusal)
  | next_bay(after: u8, report: BayReport?)
  | owed(Page)
  | last_stored(truck: Name, age: Duration?)
  | outcome(Outcome)

// `wanted` has the index of the chunk to send in each slot.
pub data Grant { round: u64, mark: Mark, turn_ms: TurnMs, wanted: [u16; burst_size] }

pub type Losses = List<Loss> where it.size <= 255

pub type Bays = List<Bay> where it.size <= 255

pub data BayReport {
  bay: Bay,
  missed_turns: u8,  // of the latest 32
  alone: Losses,
  in_company: Losses,
  conflicts: Bays,
  suspects: Bays,  // the bays that it's kept from until they've been tested
}

// As many as fit in a datagram, under the longest names.
pub const rows_per_page = 3

// One request brings this many, so that a long listing takes few round trips.
pub const pages_per_ask = 16

pub type PageRows = List<OwedRow> where it.size <= rows_per_page

// The owed files that come next after this one, as they stood at `now` by the depot's clock.
pub data Page { after: Offer?, now: Moment, rows: PageRows }

// Returns what the next page comes after, or none if this one ends the listing.
pub fn Page.continues_after(self) -> Offer? { @rows.get(rows_per_page - 1)?.offer }

pub data Malformed {}

// ## Writing

pub fn Request.encode(self) -> List<u8> {
  var out = header(@session)
  out.put_be64(u64(@token))
  match @body {
    :hello(hello) => {
      out.extend(['H', u8(hello.bay)])
      out.put_be32(hello.leaves_in_seconds)
      put_offer(edit out, hello.offer)
    }
    :chunk(round, slot, bytes) => {
      out.push('C')
      out.put_be64(round)
      out.push(u8(slot))
      out.extend(bytes)
    }
    :answer(round, did_send) => {
      out.push('A')
      out.put_be64(round)
      out.push(u8(did_send))
    }
    :ask_bay(after) => out.extend(['B', after])
    :ask_owed(after) => {
      out.push('O')
      put_after(edit out, after)
    }
    :ask_truck(truck) => {
      out.push('L')
      put_counted(edit out, truck)
    }
    :write_off(truck, name) => {
      out.push('W')
      put_counted(edit out, truck)
      put_counted(edit out, name)
    }
  }

  out
}

pub fn Reply.encode(self) -> List<u8> {
  var out = header(@session)
  match @body {
    :challenge(token) => {
      out.push('t')
      out.put_be64(u64(token))
    }
    :waiting => out.push('w')
    :grant(grant) => {
      out.push('g')
      out.put_be64(grant.round)
      out.push(u8(Int(grant.mark)))
      out.put_be16(u16(grant.turn_ms))
      for index in grant.wanted { out.put_be16(index) }
    }
    :roll_call(round) => {
      out.push('r')
      out.put_be64(round)
    }
    :stored => out.push('s')
    :refused(refusal) => out.extend(['n', u8(Int(refusal))])
    :next_bay(after, report) => {
      out.extend(['b', after])
      if report is some(found) { put_report(edit out, found) }
    }
    :owed(page) => {
      out.push('o')
      put_page(edit out, page)
    }
    :last_stored(truck, age) => {
      out.push('l')
      put_counted(edit out, truck)
      if age is some(time) { out.put_be64(u64.wrap(time.micros())) }
    }
    :outcome(outcome) => {
      out.push('x')
      if outcome is :wrote_off(count) { out.put_be64(u64(count)) }
    }
  }

  out
}

fn header(session: Session) -> List<u8> {
  var out = copy magic.bytes
  out.put_be64(u64(session))
  out
}

fn put_offer(edit out: List<u8>, offer: Offer) {
  out.put_be32(u32(offer.size))
  out.extend(offer.sha256)
  put_counted(edit out, offer.truck)
  put_counted(edit out, offer.name)
}

fn put_after(edit out: List<u8>, after: Offer?) {
  out.push(u8(after is not none))
  if after is some(offer) { put_offer(edit out, offer) }
}

fn put_moment(edit out: List<u8>, moment: Moment) { out.put_be64(u64.wrap(moment.micros())) }

fn put_page(edit out: List<u8>, page: Page) {
  put_after(edit out, page.after)
  put_moment(edit out, page.now)
  out.push(u8(page.rows.size))
  for row in page.rows {
    put_offer(edit out, row.offer)
    out.push(u8(row.bay))
    put_moment(edit out, row.leaves)
    out.push(u8(row.received))
    out.push(code_of(row.status))
  }
}

fn code_of(status: Status) -> u8 {
  match status {
    :in_line => 0
    :left_unfinished => 1
    :out_of_touch => 2
    :refused(refusal) => u8(3 + Int(refusal))
  }
}

fn put_report(edit out: List<u8>, report: BayReport) {
  out.extend([u8(report.bay), report.missed_turns])
  put_counted(edit out, report.alone.map(loss => u8(loss)))
  put_counted(edit out, report.in_company.map(loss => u8(loss)))
  put_counted(edit out, report.conflicts.map(bay => u8(bay)))
  put_counted(edit out, report.suspects.map(bay => u8(bay)))
}

fn put_counted(edit out: List<u8>, bytes: [u8]) {
  require bytes.size <= 255

  out.push(u8(bytes.size))
  out.extend(bytes)
}

// ## Reading

pub fn decode_request(bytes: [u8]) -> Request? {
  var input = cursor.new(try bytes.strip_prefix(magic))
  request = read_request(edit input) catch _ { return none }
  if input.is_at_end() { request } else { none }
}

pub fn decode_reply(bytes: [u8]) -> Reply? {
  var input = cursor.new(try bytes.strip_prefix(magic))
  reply = read_reply(edit input) catch _ { return none }
  if input.is_at_end() { reply } else { none }
}

fn read_request(edit input: Cursor) -> Request {
  session = Session(input.be64())
  token = Token(input.be64())
  body: RequestBody = match input.u8() {
    'H' => :hello(read_hello(edit input))
    'C' => :chunk(input.be64(), valid(Slot.of(input.u8())), copy input.bytes(chunk_size))
    'A' => :answer(input.be64(), read_choice(edit input, [false, true]))
    'B' => :ask_bay(input.u8())
    'O' => :ask_owed(read_after(edit input))
    'L' => :ask_truck(read_name(edit input))
    'W' => :write_off(read_name(edit input), read_name(edit input))
    else => fail Malformed {}
  }

  Request { session, token, body }
}

fn read_reply(edit input: Cursor) -> Reply {
  session = Session(input.be64())
  body: ReplyBody = match input.u8() {
    't' => :challenge(Token(input.be64()))
    'w' => :waiting
    'g' => :grant(read_grant(edit input))
    'r' => :roll_call(input.be64())
    's' => :stored
    'n' => :refused(read_choice(edit input, Refusal.all))
    'b' => :next_bay(input.u8(), if input.is_at_end() { none } else { read_report(edit input) })
    'o' => :owed(read_page(edit input))
    'l' => :last_stored(read_name(edit input), read_age(edit input))
    'x' => :outcome(read_outcome(edit input))
    else => fail Malformed {}
  }

  Reply { session, body }
}

fn read_hello(edit input: Cursor) -> Hello {
  bay = valid(Bay.of(input.u8()))
  leaves_in_seconds = input.be32()
  Hello { bay, leaves_in_seconds, offer: read_offer(edit input) }
}

fn read_offer(edit input: Cursor) -> Offer {
  size = valid(FileSize.of(input.be32()))
  var sha256 = [u8(0); 32]
  for edit byte in sha256 { byte = input.u8() }
  truck = read_name(edit input)
  name = read_name(edit input)
  Offer { truck, name, size, sha256 }
}

fn read_after(edit input: Cursor) -> Offer? {
  if read_choice(edit input, [false, true]) { read_offer(edit input) } else { none }
}

fn read_moment(edit input: Cursor) -> Moment {
  valid(Moment.checked_from_micros(Int.wrap(input.be64())))
}

fn read_age(edit input: Cursor) -> Duration? {
  if input.is_at_end() { none } else { valid(Duration.checked_from_micros(Int.wrap(input.be64()))) }
}

fn read_outcome(edit input: Cursor) -> Outcome {
  if input.is_at_end() { :not_saved } else { :wrote_off(valid(Size.of(input.be64()))) }
}

fn read_page(edit input: Cursor) -> Page {
  after = read_after(edit input)
  now = read_moment(edit input)
  var rows = List<OwedRow>()
  for _ in 0..input.u8() {
    rows.push(OwedRow {
      offer: read_offer(edit input),
      bay: valid(Bay.of(input.u8())),
      leaves: read_moment(edit input),
      received: valid(Percent.of(input.u8())),
      status: read_status(edit input),
    })
  }

  Page { after, now, rows: valid(PageRows.of(rows)) }
}

fn read_status(edit input: Cursor) -> Status {
  match input.u8() {
    0 => :in_line
    1 => :left_unfinished
    2 => :out_of_touch
    code => :refused(valid(Refusal.all.get(Int(code) - 3)))
  }
}

fn read_grant(edit input: Cursor) -> Grant {
  round = input.be64()
  mark = read_choice(edit input, Mark.all)
  turn_ms = valid(TurnMs.of(input.be16()))
  var wanted = [u16(0); burst_size]
  for edit index in wanted { index = input.be16() }
  Grant { round, mark, turn_ms, wanted }
}

fn read_report(edit input: Cursor) -> BayReport {
  BayReport {
    bay: valid(Bay.of(input.u8())),
    missed_turns: input.u8(),
    alone: read_losses(edit input),
    in_company: read_losses(edit input),
    conflicts: read_bays(edit input),
    suspects: read_bays(edit input),
  }
}

fn read_losses(edit input: Cursor) -> Losses {
  read_counted(edit input).map(byte => valid(Loss.of(byte)))
}

fn read_bays(edit input: Cursor) -> Bays {
  read_counted(edit input).map(byte => valid(Bay.of(byte)))
}

fn read_counted(edit input: Cursor) -> List<u8> {
  size = input.u8()
  copy input.bytes(size)
}

fn read_name(edit input: Cursor) -> Name {
  valid(Name.of(valid(read_counted(edit input).into_text())))
}

fn read_choice<T: Copy + Owned>(edit input: Cursor, choices: [T]) -> T {
  valid(choices.get(input.u8()))
}

fn valid<T: Owned>(take value: T?) -> T { value else fail Malformed {} }
