// Runs the real `truck` program in a scene. Each truck has a machine, and so does the office.
import server/scenarios { CommandResult, HostProcess, host }
import /share/terms { Bay }
import ./files { File }

pub fn start_send(
  file: File,
  bay: Bay = 1,
  leaves_in: Str = "10m",
  via: Str = "server",
) -> HostProcess {
  machine = host(file.offer.truck)
  machine.write_file(file.offer.name, file.bytes)
  options = "--truck {file.offer.truck} --bay {bay} --leaves-in {leaves_in}"
  machine.start_command("send {file.offer.name} --depot {via}:8090 {options}", program: "truck")
}

// Returns the exit code.
pub fn send(file: File, leaves_in: Str = "10m") -> Int {
  start_send(file, leaves_in: leaves_in).wait_for_exit(1h) else panic("a truck leaves in the end")
}

pub fn office(command: Str, via: Str = "server") -> CommandResult {
  host("office").run_command("{command} --depot {via}:8090", program: "truck")
}

// The exit code of `truck owed`, and its rows, with commas between their cells.
pub fn owed(options: Str = "", via: Str = "server") -> (Int, List<Text>) {
  result = office("owed {options}", via)
  expect result.stderr == ""
  if result.stdout == "nothing is owed\n" { return (result.exit_code, []) }

  rows = result.stdout.lines().map(line => cells_of(line))
  expect rows.size > 1 and rows[0] == "Truck, File, Bay, Received, Leaves, State"
  (result.exit_code, copy rows[1..])
}

fn cells_of(line: Str) -> Text {
  line.split_text("  ").filter(cell => not cell.is_empty()).map(cell => "{cell.trim()}").join(", ")
}

// How many turns `truck bays` says that this bay missed, and then its troubles.
pub fn trouble_of(bay: Bay) -> Text {
  rows = office("bays").stdout.lines().map(line => line.words().map(word => "{word}"))
  row = rows.first_where(it => it[0] == "{bay}") else panic("it has had a turn")
  row[3..].join(" ")
}
