// These tests run the real server and real trucks together, each on its own simulated machine.
import io
import server/scenarios {
  CommandResult, checkpoint, host, kill, main_host, power_loss, set_disk_fault, start, wait,
}
import /share/terms { Bay, Offer }
import ./harness/air { Air, row_of }
import ./harness/commands { office, owed, send, start_send }
import ./harness/files { File, file_of }
import ./harness/scene { start_relay, with_depot }

with scenarios

fn is_stored(file: File) -> Bool {
  main_host().read_file_bytes(file.stored_path()) == file.bytes
}

test "several trucks upload at once, and two of them want the same bay" {
  with_depot(() => {
    files = [0, 1, 1024, 100_000, 70_001].map(size => file_of("t{size}", size))
    trucks = List.filled_by(5, i => start_send(files[i], bay: min(i + 1, 4)))
    for process in trucks {
      expect process.wait_for_exit(10s) == 0 and process.stdout() == "stored day.csv\n"
    }

    expect files.all(is_stored)
  })
}

// Runs `truck send` on t1's machine.
fn send_as_t1(path: Str, bay: Int = 1, leaves_in: Str = "10m") -> CommandResult {
  options = "--depot server:8090 --truck t1 --bay {bay} --leaves-in {leaves_in}"
  host("t1").run_command("send '{path}' {options}", program: "truck")
}

fn names_in_folder() -> List<Text> {
  main_host().run_function(() => io.list_names("files")).map(name => "{name}").sorted()
}

test "two files of one name are both stored, and one that's sent again is only confirmed" {
  with_depot(() => {
    since = checkpoint()
    host("t1").write_file("mon/day.csv", "monday\n")
    host("t1").write_file("tue/day.csv", "tuesday\n")
    for path in ["mon/day.csv", "tue/day.csv", "mon/day.csv"] {
      result = send_as_t1(path)
      expect result.exit_code == 0 and result.stdout == "stored day.csv\n"
    }

    expect names_in_folder()
      == ["t1_6021f1144fbb998c0d970b0c_day.csv", "t1_b536050a93a8d581240ac838_day.csv"]
    expect since.log_lines().count(line => line == "stored day.csv from t1 in bay 1") == 2
  })
}

test "a bad name, bay or departure exits with 2, and a missing file with 1, and nothing is owed" {
  with_depot(() => {
    for name in ["day.csv", ".day.csv", "my day.csv"] { host("t1").write_file(name, "monday\n") }
    results = [
      send_as_t1(".day.csv"),
      send_as_t1("my day.csv"),
      send_as_t1("day.csv", bay: 0),
      send_as_t1("day.csv", bay: 256),
      send_as_t1("day.csv", leaves_in: "0s"),
      send_as_t1("missing.csv"),
    ]

    expect results.map(result => result.exit_code) == [2, 2, 2, 2, 2, 1]
    expect results[..2].all(result => result.stderr.contains("a file's name must be"))
    expect results.all(result => result.stdout == "")
    expect office("owed").stdout == "nothing is owed\n"
  })
}

test "a file that arrives while the folder is away is saved only when its truck calls again" {
  with_depot(() => {
    file = file_of("t1", 1000)
    main_host().run_function(() => io.rename("files", "away"))
    process = start_send(file, leaves_in: "2s")
    expect process.wait_for_exit(3s) == 1
    expect process.stderr().contains("the depot couldn't save the file")
    expect main_host().run_function(() => io.stat("files")) is none

    main_host().run_function(() => io.rename("away", "files"))
    wait(25s)
    expect names_in_folder() == []
    expect owed().1 is [row]
      and row.starts_with("t1, day.csv, 1, 100%, ")
      and row.ends_with(" ago, left unfinished")
    expect send(file) == 0 and is_stored(file) and owed() == (0, [])
  })
}

test "a truck outlasts a restart of the server" {
  with_depot(() => {
    file = file_of("t1", 300_000)
    process = start_send(file)
    wait(600ms)
    kill()
    start([])
    expect process.wait_for_exit(8s) == 0 and is_stored(file)
  })
}

test "a truck that restarts carries on where it was" {
  with_depot(() => {
    file = file_of("t1", 20 * 32 * 1024)
    first = start_send(file)
    expect first.wait_for_exit(1500ms) is none
    first.signal(:kill)
    wait(5s)
    expect start_send(file).wait_for_exit(1s) == 0 and is_stored(file)
  })
}

test "a truck gives up when it has to leave" {
  with_depot(() => {
    kill()
    process = start_send(file_of("t1", 10), leaves_in: "3s")
    expect process.wait_for_exit(2900ms) is none and process.wait_for_exit(200ms) == 1
  })
}

test "a truck that starts before it can reach the depot keeps trying" {
  with_depot(() => {
    file = file_of("t1", 2000)
    for _ in 0..3 { Udp.connect.answer_next(:refused(:unreachable)) }
    expect start_send(file).wait_for_exit(5s) == 0 and is_stored(file)
  })
}

test "a truck that never reaches the depot says why, and gives up when it has to leave" {
  with_depot(() => {
    for _ in 0..3 { Udp.connect.answer_next(:refused(:no_such_host)) }
    process = start_send(file_of("t1", 10), leaves_in: "3s")
    expect process.wait_for_exit(2900ms) is none and process.wait_for_exit(200ms) == 1
    expect process.stderr().lines() is [why, ending]
      and why.starts_with("trying again, since the depot can't be reached: ")
      and ending == "truck: it's time to leave, and the depot hasn't confirmed day.csv"
  })
}

test "a truck that runs out of time says that its file is unconfirmed, and can finish later" {
  with_depot(() => {
    day = file_of("t1", 3_000_000)
    file = File { ..day, offer: Offer { ..day.offer, name: "m" } }
    hurried = start_send(file, leaves_in: "2s")
    expect hurried.wait_for_exit(3s) == 1
    expect hurried.stderr() == "truck: it's time to leave, and the depot hasn't confirmed m\n"

    patient = start_send(file, leaves_in: "1m")
    expect patient.wait_for_exit(1m) == 0 and patient.stdout() == "stored m\n" and is_stored(file)
  })
}

test "whatever fails, a file that a truck was told is stored outlasts a power cut" {
  with_depot(() => {
    file = file_of("t1", 2000)
    code = simulate(() => start_send(file, leaves_in: "8s").wait_for_exit(1m))
    if code != 0 { expect start_send(file).wait_for_exit(1m) == 0 }
    power_loss()
    expect is_stored(file)
  })
}

test "trucks that drown each other are kept apart, even after a power cut" {
  with_depot(air: row_of(2), () => {
    relay_process = start_relay()
    since = checkpoint()
    files = [file_of("t1", 700_000), file_of("t2", 700_001)]
    trucks = List.filled_by(2, i => start_send(files[i], bay: i + 1, via: "air"))
    expect trucks.all(process => process.wait_for_exit(20s) == 0) and files.all(is_stored)
    expect since.was_logged("bays 1 and 2 conflict")

    power_loss()
    start([])
    seen = relay_process.stdout().size
    next_files = [file_of("t1", 100_000), file_of("t2", 100_001)]
    next_trucks = List.filled_by(2, i => start_send(next_files[i], bay: i + 1, via: "air"))
    expect next_trucks.all(process => process.wait_for_exit(20s) == 0)
    expect relay_process.stdout()[..seen].contains("shared")
    expect not relay_process.stdout()[seen..].contains("shared")
  })
}

test "the table shows a conflict and a weak bay that were found while the disk was full" {
  with_depot(air: Air { ..row_of(2), weak: Map.of_pairs([(Bay(3), 0.5)]) }, () => {
    expect office("bays").stdout == "No bay has had a turn yet.\n"
    _ = start_relay()
    set_disk_fault(:full)
    trucks = List.filled_by(3, i => start_send(file_of("t{i}", 3_000_000), bay: i + 1, via: "air"))
    wait(6s)
    for process in trucks { process.signal(:kill) }
    wait(5s)
    set_disk_fault(:ok)
    wait(20s)
    power_loss()
    expect office("bays").exit_code == 1

    start([])
    [_, first, second, third] = office("bays").stdout.lines()[..] else panic("there are three bays")
    expect first.ends_with("  conflicts with 2") and second.ends_with("  conflicts with 1")
    expect third.ends_with("  weak by itself")
  })
}

test "a truck whose grants come late doesn't send in its neighbor's turns, and isn't called weak" {
  with_depot(air: Air { ..row_of(2), late: Map.of_pairs([(Bay(1), 70ms)]) }, () => {
    relay_process = start_relay()
    files = [file_of("t1", 700_000), file_of("t2", 700_001)]
    trucks = List.filled_by(2, i => start_send(files[i], bay: i + 1, via: "air"))
    expect trucks.all(process => process.wait_for_exit(20s) == 0) and files.all(is_stored)
    expect not relay_process.stdout().contains("overran")

    [_, first, second] = office("bays").stdout.lines()[..] else panic("there are two bays")
    expect first.ends_with("  conflicts with 2") and second.ends_with("  conflicts with 1")
  })
}

// The simulated network adds a little, which brings the longest to about one turn.
type LatenessMs = Int where 0 <= it <= 95

type Tenths = Int where 0 <= it <= 10

test "if grants are up to a turn late, no truck overruns, and lateness isn't taken for loss" (
  lateness: [LatenessMs; 3],
  weak_bay_loses_tenths: Tenths,
) {
  var air = Air { weak: Map.of_pairs([(Bay(1), 0.0), (Bay(2), 0.0)]) }
  air.weak[3] = F64(weak_bay_loses_tenths) / 10.0
  for i, ms in lateness { air.late[i + 1] = 1ms * ms }
  with_depot(air: air, () => {
    relay_process = start_relay()
    for bay in 1..=3 {
      _ = start_send(file_of("t{bay}", 200_000), bay: bay, via: "air")
    }

    wait(2s)
    expect not relay_process.stdout().contains("overran")

    rows = office("bays").stdout.lines().map(line => line.words().map(word => "{word}"))
    for bay in ["1", "2"] {
      expect rows.any(row => row[0] == bay and row[1..3].all(lost => lost == "0%" or lost == "-"))
    }
  })
}

test "a conflict is found on a slow network, and the drowned truck hasn't missed its turns" {
  (up, to_7, to_8) = each((40ms, 40ms, 40ms), (45ms, 45ms, 45ms), (0ms, 90ms, 0ms))
  late = Map.of_pairs([(Bay(7), to_7), (Bay(8), to_8)])
  with_depot(air: Air { drowns: [(8, 7)], drowning: 1.0, late, uplink_delay: up }, () => {
    _ = start_relay()
    _ = start_send(file_of("t8", 16 << 20), bay: 8, leaves_in: "2h", via: "air")
    wait(500ms)
    file = file_of("t7", 1_000_000)
    expect start_send(file, bay: 7, leaves_in: "45s", via: "air").wait_for_exit(1m) == 0
    expect is_stored(file)

    row = copy office("bays").stdout.lines()[1]
    expect row.starts_with("  7 ") and row.ends_with(" 0  conflicts with 8")
  })
}
