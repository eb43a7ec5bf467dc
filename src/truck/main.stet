// The depot's client.
must only panic explicitly

import cli
import io
import settings
import sha256 { sha256 }
import /share/terms { Bay, FileSize, Name, Offer, Outcome, max_file_size }
import /share/wire { ReplyBody }
import ./bay_table
import ./connection { reply_wait }
import ./fleet
import ./owed_table
import ./sender { Job }

// Talks to a depot's server.
type Command =
  | send(file: cli.File, Send)  // upload a file
  | bays(Survey)                // show which bays are troublesome
  | owed(Audit)                 // show whose files are still owed
  | write_off(Unfinished)       // stop expecting a file that was left unfinished

Command is cli.Cli

type Stay = Duration where 0s < it <= 24h * 365, "must be more than 0s, and at most a year"

data Send {
  depot: settings.Peer,  // the server, as HOST:PORT
  truck: Name,           // this truck's name
  bay: Bay,              // where it's parked
  leaves_in: Stay,       // how long until it leaves, as in 45m
}

data Survey {
  depot: settings.Peer,  // the server, as HOST:PORT
}

const default_since = 24h

data Audit {
  depot: settings.Peer,  // the server, as HOST:PORT
  fleet: cli.File?,      // the trucks that are expected, one on each line
  since: Duration?,      // how lately each must have had a file stored, if not 24h
}

data Unfinished {
  depot: settings.Peer,  // the server, as HOST:PORT
  truck: Name,           // the truck that left
  file: Name,            // the file's name
}

fn send(file: cli.File, options: Send) -> u8 {
  // Once the file has been read, nothing fails but the upload, which claims when it may.
  claim if fails { io.read failed _ or sender.upload failed _ }

  leaves = Clock.monotonic() + options.leaves_in
  (before, after_slash) = file.text().cut_last('/')
  name = Name.of(after_slash else before) else return io.report(
    2,
    "truck: a file's name must be 1 to 100 of A-Z a-z 0-9 . _ - and not begin with a dot",
  )

  bytes = io.read(file.path(), max_bytes: max_file_size)
  size = FileSize.of(bytes.size) else panic("a larger file isn't read")
  offer = Offer { truck: options.truck, name, size, sha256: sha256(bytes) }
  job = Job { bay: options.bay, offer, bytes, leaves }
  if not sender.upload(options.depot, job) {
    return io.report(1, "truck: it's time to leave, and the depot hasn't confirmed {name}")
  }

  Console.print("stored {name}")
  0
}

fn show_bays(options: Survey) -> u8 {
  Console.print(bay_table.format(bay_table.fetch(connection.connect(options.depot))).trim_end())
  0
}

fn show_owed(options: Audit) -> u8 {
  if options.fleet is none and options.since is not none {
    return io.report(2, "truck: --since needs --fleet")
  }

  var expected = Set<Name>()
  if options.fleet is some(file) {
    expected = fleet.parse(io.read(file.path())) catch e { return io.report(2, "truck: {e}") }
  }

  var depot = connection.connect(options.depot)
  listed = owed_table.fetch(edit depot)

  // This comes second, so that a file which is stored meanwhile is seen by one or the other.
  for it in listed { _ = expected.swap_remove(it.row.offer.truck) }
  unheard = fleet.stored_nothing(edit depot, expected, options.since else default_since)
  Console.print(owed_table.format(listed, unheard).trim_end())
  has_left_unfinished = listed.any(it => it.row.status is :left_unfinished)
  if has_left_unfinished or not unheard.is_empty() { 3 } else { 0 }
}

fn write_off(options: Unfinished) -> u8 {
  :wrote_off(count) = ask_to_write_off(options)
    else return io.report(1, "truck: the depot couldn't save the write-off")
  Console.print("wrote off {count}")
  if count > 0 { 0 } else { 1 }
}

// The depot does it between turns, so this goes on for as long as it's told to wait.
fn ask_to_write_off(options: Unfinished) -> Outcome {
  var depot = connection.connect(options.depot)
  loop {
    reply = depot.ask(:write_off(options.truck, options.file), reply => {
      if reply is :waiting | :outcome(_) { some(reply) } else { none }
    })

    if (outcome_in(reply) else depot.wait_for(reply_wait, outcome_in)) is some(outcome) {
      return outcome
    }
  }
}

fn outcome_in(reply: ReplyBody) -> Outcome? {
  if reply is :outcome(outcome) { outcome } else { none }
}

// The exit code is 2 for a bad option, 3 if a file is overdue, and 1 for any other failure.
pub fn main() -> u8 {
  command = cli.read<Command>("truck") catch e { return cli.report(e) }
  match command {
    :send(file, options) => send(file, options)
    :bays(options) => show_bays(options)
    :owed(options) => show_owed(options)
    :write_off(options) => write_off(options)
  }
}
