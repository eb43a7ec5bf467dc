// Helpers for scenes that run the real server and the office's commands, with trucks played by
// hand.
import net
import random
import tasks
import server/scenarios { CommandResult, host, kill, main_host, set_disk_fault, wait }
import /share/terms { Bay, Name, Offer }
import /share/wire { Grant, Hello, ReplyBody, Request, RequestBody, Session, Token }
import ./files { File, file_of }
import ../main as server
import ../truck/main as truck

pub fn with_office(
  options: [Str] = [],
  files: [(Str, [u8])] = [],
  fault: Fault = :repeats,
  scene: fn(),
) {
  var settings: List<Str> = ["--listen", "0.0.0.0:8090", "--data", "data", "--files", "files"]
  settings.extend(options)
  scenarios.run(
    server.main,
    settings: settings,
    files: files,
    other_programs: program => if program == "link" { run_link(fault) } else { truck.main() },
    scene,
  )
}

// What a bad link between the office and the depot does.
pub type Fault = loses_first_replies | repeats | loses_at_random

// Commands go through it with `via: "link"`.
pub fn start_link() { _ = host("link").start_command("", program: "link") }

fn run_link(fault: Fault) -> u8 {
  :ok(socket) = Udp.listen("0.0.0.0", 8090) else return 1
  var client: net.Peer? = none, seen = Set<List<u8>>(), is_first_try = false, rng = random.new(1)
  loop {
    var bytes = List<u8>()
    :ok(_, peer) = Udp.receive(socket, edit bytes, wire.max_datagram_size) else return 0
    is_request = wire.decode_request(bytes) is not none
    if is_request { (client, is_first_try) = (peer, seen.add(bytes)) }
    copies = match fault {
      :loses_first_replies => Int(is_request or not is_first_try)
      :repeats => 2
      :loses_at_random => Int(rng.chance(0.9)) + Int(rng.chance(0.1))
    }

    for _ in 0..copies {
      if is_request {
        _ = Udp.send(socket, "server", 8090, bytes)
      } else if client is some(to) {
        _ = Udp.reply(socket, to, bytes)
      }
    }
  }
}

pub fn office(command: Str, via: Str = "server") -> CommandResult {
  host("office").run_command("{command} --depot {via}:8090", program: "truck")
}

// The exit code of `truck owed`, and its rows, with commas between their cells.
pub fn owed(options: Str = "", via: Str = "server") -> (Int, List<Text>) {
  result = office("owed {options}", via)
  expect result.stderr == ""
  if result.stdout == "nothing is owed\n" { return (result.exit_code, []) }

  rows = result.stdout.lines().map(line => cells_of(line))
  expect rows.size > 1 and rows[0] == "Truck, File, Bay, Received, Leaves, State"
  (result.exit_code, copy rows[1..])
}

fn cells_of(line: Str) -> Text {
  line.split_text("  ").filter(cell => not cell.is_empty()).map(cell => "{cell.trim()}").join(", ")
}

pub fn named(truck_name: Name, name: Name, size: Int) -> File {
  file = file_of(truck_name, size)
  File { ..file, offer: Offer { ..file.offer, name } }
}

// Has the real truck send a file, and returns its exit code.
pub fn send(file: File, bay: Bay = 1, leaves_in: Str = "10m") -> Int {
  machine = host(file.offer.truck)
  machine.write_file(file.offer.name, file.bytes)
  options = "--truck {file.offer.truck} --bay {bay} --leaves-in {leaves_in}"
  machine.run_command(
    "send {file.offer.name} --depot server:8090 {options}",
    program: "truck",
  ).exit_code
}

pub type Radio { socket: net.Socket, token: Token = Token(0) }

pub fn Radio.new() -> Radio {
  :ok(socket) = Udp.connect("127.0.0.1", 8090) else panic("there's a route")
  Radio { socket }
}

pub fn Radio.send(self, take body: RequestBody) {
  _ = Udp.write(@socket, Request { session: Session(1), token: @token, body }.encode())
}

pub fn Radio.receive(self, wait: Duration) -> ReplyBody? {
  var bytes = List<u8>()
  received = tasks.limit_waits(wait, () => Udp.receive(@socket, edit bytes, wire.max_datagram_size))
  if received is :ok(_, _) { wire.decode_reply(bytes)?.body } else { none }
}

// Returns the first reply that isn't a challenge, or none if the depot is silent.
pub fn Radio.ask(edit self, body: RequestBody) -> ReplyBody? {
  loop {
    @send(copy body)
    reply = try @receive(30s)
    :challenge(token) = reply else return reply
    @token = token
  }
}

pub fn Radio.offer(edit self, bay: Bay, file: File, leaves_in_seconds: u32) -> ReplyBody? {
  @ask(:hello(Hello { bay, leaves_in_seconds, offer: file.offer }))
}

// A truck says hello until it's answered, and nothing more.
pub fn offer(bay: Bay, file: File, leaves_in_seconds: u32) -> ReplyBody? {
  var radio = Radio()
  radio.offer(bay, file, leaves_in_seconds)
}

pub fn Radio.next_grant(self) -> Grant {
  loop {
    if (@receive(30s) else panic("no grant came")) is :grant(grant) { return grant }
  }
}

pub fn Radio.send_burst(self, file: File) {
  grant = @next_grant()
  for slot, index in grant.wanted { @send(:chunk(grant.round, slot, file.chunk(index))) }
}

pub fn Radio.answer_roll_calls(self, until: MonotonicTime) {
  while Clock.monotonic() < until {
    if @receive(until - Clock.monotonic()) is some(:roll_call(round)) {
      @send(:answer(round, true))
    }
  }
}

// Kills the server after the file has reached the folder, and before anything else is saved.
pub fn kill_once_in_folder(file: File) {
  set_disk_fault(:slow(50ms))
  while main_host().read_file_bytes(file.stored_path()) is none { wait(10ms) }
  kill()
  set_disk_fault(:ok)
}
