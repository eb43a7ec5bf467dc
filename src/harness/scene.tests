// Starts the real server for a scene, on a simulated network, disk and clock.
import server/scenarios {
  CommandResult, HostProcess, host, kill, main_host, run_command, set_disk_fault, start, wait,
}
import /src/main as server
import /src/truck/main as truck
import ./air { Air }
import ./files { File }
import ./link { Fault }
import ./relay

const usual_options: List<Str> = ["--listen", "0.0.0.0:8090", "--data", "data", "--files", "files"]

pub const five_minute_last_call: List<Str> = ["--last-call", "5m"]

// `files` are on the server's disk at first. `air` is for `start_relay`, and `fault` for
// `start_link`.
pub fn with_depot(
  options: [Str] = [],
  files: [(Str, [u8])] = [],
  air: Air = Air {},
  fault: Fault = :repeats,
  autostart: Bool = true,
  scene: fn(),
) {
  scenarios.run(
    server.main,
    autostart: autostart,
    settings: usual_options + options,
    files: files,
    other_programs: program => match program {
      "air" => relay.run(air)
      "link" => link.run(fault)
      else => truck.main()
    },
    scene,
  )
}

// Trucks go through it with `via: "air"`.
pub fn start_relay() -> HostProcess { host("air").start_command("", program: "air") }

// The office's commands go through it with `via: "link"`.
pub fn start_link() { _ = host("link").start_command("", program: "link") }

// Stops the server if it's running, and starts it with these options in place of the scene's.
pub fn start_with(options: [Str]) { start((usual_options + options).map(option => "{option}")) }

// Runs a server that's expected to exit by itself.
pub fn run_server(options: Str = "") -> CommandResult {
  run_command("{usual_options.join(" ")} {options}")
}

// Kills the server after the file has reached the folder, and before anything else is saved.
pub fn kill_once_in_folder(file: File) {
  set_disk_fault(:slow(50ms))
  while main_host().read_file_bytes(file.stored_path()) is none { wait(10ms) }
  kill()
  set_disk_fault(:ok)
}
