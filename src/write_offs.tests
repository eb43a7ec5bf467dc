// These tests run `truck write-off` against the real server.
import tasks
import server/scenarios {
  DiskFault, checkpoint, kill, main_host, move_clock, power_loss, set_disk_fault, start, wait,
}
import /share/terms { Outcome }
import ./harness/commands { office, owed, send }
import ./harness/files { file_of, named }
import ./harness/link { Fault }
import ./harness/radio { Radio, offer }
import ./harness/scene { start_link, with_depot }

with scenarios

// t9 leaves two files named day.csv and one bins.csv, and t8 one day.csv.
fn leave_four_unfinished() {
  files = [file_of("t9", 10), file_of("t9", 11), named("t9", "bins.csv", 10), file_of("t8", 10)]
  for i, file in files { expect offer(i + 1, file, 1) == :waiting }
  wait(70s)
}

const others: List<Text> = [
  "t9, bins.csv, 3, 0%, 1m ago, left unfinished",
  "t8, day.csv, 4, 0%, 1m ago, left unfinished",
]

fn write_off_day(via: Str = "server") -> (Int, Text) {
  result = office("write-off --truck t9 --file day.csv", via)
  (result.exit_code, result.stdout + result.stderr)
}

test "a write-off removes just that truck's unfinished files of that name, over any link" {
  with_depot(fault: each(Fault.all), () => {
    start_link()
    leave_four_unfinished()
    third = file_of("t9", 12)
    expect send(third) == 0 and owed().1.size == 4

    (since, bays) = (checkpoint(), office("bays"))
    expect write_off_day(via: each("server", "link")) == (0, "wrote off 2\n")
    expect since.log_lines().count(line => line.contains("wrote off")) == 2
    expect owed() == (3, others) and office("bays") == bays

    if each(true, false) { kill() } else { power_loss() }
    start([])
    expect owed() == (3, others) and write_off_day() == (1, "wrote off 0\n")
    expect main_host().read_file_bytes(third.stored_path()) == third.bytes

    expect offer(7, file_of("t9", 11), 630) == :waiting
    expect owed() == (3, others + ["t9, day.csv, 7, 0%, in 10m, in line"])
  })
}

test "a file that's in line isn't written off, though it's late and the turn outlasts ten tries" {
  with_depot(["--turn-ms", "2000"], () => {
    expect offer(1, file_of("t9", 10), 0) == :waiting
    expect offer(1, file_of("t9", 11), 0) == :refused(:bay_taken)
    var t2 = Radio()
    file = file_of("t2", 10)
    expect t2.offer(2, file, 630, wait: 30s) == :waiting
    grant = t2.next_grant()
    granted_at = Clock.monotonic()

    // Both trucks get their roll calls, and then one begins its burst.
    (result, _) = tasks.all(
      () => write_off_day(),
      () => {
        wait(4800ms)
        t2.send(:chunk(grant.round, 0, file.chunk(0)))
      },
    )

    expect result == (0, "wrote off 1\n") and Clock.monotonic() - granted_at > 6s
    expect owed().1[0].starts_with("t9, day.csv, 1, ") and owed().1[0].ends_with(" ago, in line")
  })
}

fn Radio.write_off(edit self) -> Outcome? {
  expect @ask(:write_off("t9", "day.csv")) == :waiting
  if @receive(1s)?.body is some(:outcome(outcome)) { outcome } else { none }
}

test "a request that's repeated, even after a restart, has the same outcome and removes no more" {
  with_depot(() => {
    leave_four_unfinished()
    var radio = Radio()
    expect radio.write_off() == :wrote_off(2)
    if each(true, false) {
      kill()
      start([])
    }

    expect offer(1, file_of("t9", 10), 1) == :waiting
    wait(5s)
    expect radio.write_off() == :wrote_off(2) and owed().1.size == 3
  })
}

test "a request that removed nothing still removes nothing if it's repeated later" {
  with_depot(() => {
    var radio = Radio()
    expect radio.write_off() == :wrote_off(0)
    leave_four_unfinished()
    expect radio.write_off() == :wrote_off(0) and owed().1.size == 4
  })
}

test "two write-offs at once remove each file once" {
  with_depot(() => {
    leave_four_unfinished()
    results = simulate(only: [], () => tasks.map_index(2, _ => write_off_day()))
    expect results.sorted() == [(0, "wrote off 2\n"), (1, "wrote off 0\n")]
  })
}

test "a write-off that can't be saved says so, and its files stay owed" {
  with_depot(() => {
    leave_four_unfinished()
    since = checkpoint()
    set_disk_fault(each(DiskFault.full, DiskFault.error))
    expect write_off_day() == (1, "truck: the depot couldn't save the write-off\n")
    expect owed().1.size == 4 and not since.was_logged("wrote off")

    set_disk_fault(:ok)
    wait(20s)
    if each(true, false) { kill() } else { power_loss() }
    start([])
    expect owed().1.size == 4 and write_off_day() == (0, "wrote off 2\n")
  })
}

test "whatever fails, a write-off takes both files or neither, and says truly how many" {
  with_depot(() => {
    leave_four_unfinished()
    move_clock(24h * 30)  // They've left, even if the clock is set back a little.
    (code, said) = simulate(() => write_off_day())
    power_loss()
    start([])
    left = owed().1.size
    expect said != "wrote off 0\n"
    expect if code == 0 { said == "wrote off 2\n" and left == 2 } else { left == 2 or left == 4 }
  })
}
