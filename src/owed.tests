// These tests run `truck owed` against the real server.
import tasks
import server/scenarios {
  DiskFault, checkpoint, host, kill, main_host, move_clock, power_loss, remove_file, send_sigterm,
  set_disk_fault, start, stored_rows, wait,
}
import /share/terms { Offer, max_file_size }
import ./harness/commands { office, owed, send }
import ./harness/files { File, file_of, named }
import ./harness/link { Fault }
import ./harness/radio { Radio, offer }
import ./harness/scene { kill_once_in_folder, start_link, with_depot }

with scenarios

test "nothing is owed at first, once a file is sent, or once it's confirmed again" {
  with_depot(() => {
    expect office("owed").stdout == "nothing is owed\n" and owed() == (0, [])
    for _ in 0..2 {
      expect send(file_of("t12", 50_000)) == 0 and owed() == (0, [])
    }
  })
}

// t7 gets one burst through, and drives off.
fn leave_unfinished(file: File) {
  var t7 = Radio()
  expect t7.offer(3, file, 150) == :waiting
  hello_at = Clock.monotonic()
  t7.send_burst(file)
  t7.answer_roll_calls(until: hello_at + 10s)
  expect owed() == (0, ["t7, day.csv, 3, 32%, in 2m, in line"])

  // A silent turn takes a quarter of a second, with its roll call.
  wait(9 * 250ms)
  expect owed() == (0, ["t7, day.csv, 3, 32%, in 2m, out of touch"])
  wait(hello_at + 160.5s - Clock.monotonic())
  expect owed() == (3, ["t7, day.csv, 3, 32%, 10s ago, left unfinished"])
}

test "a truck leaves unfinished, and its file is owed through a restart, and when it comes back" {
  with_depot(() => {
    file = file_of("t7", 102_400)
    leave_unfinished(file)
    kill()
    wait(3h, jumps: 1)
    start([])
    expect owed() == (3, ["t7, day.csv, 3, 0%, 3h ago, left unfinished"])

    var t7 = Radio()
    expect t7.offer(5, file, 90 * 60) == :waiting
    t7.send_burst(file)
    expect owed() == (0, ["t7, day.csv, 5, 0%, in 1h, in line"])

    for _ in 0..3 { t7.send_burst(file) }
    kill_once_in_folder(file)
    expect t7.receive(1s) is none and stored_rows("debts").size == 1
    start([])
    expect owed() == (0, [])
  })
}

test "a file that's refused for its bay is owed, and comes first if it leaves first" {
  with_depot(() => {
    expect offer(4, file_of("t1", 10), 1830) == :waiting
    expect offer(4, named("t2", "bins.csv", 10), 630) == :refused(:bay_taken)
    rows: List<Text> = [
      "t2, bins.csv, 4, 0%, in 10m, bay taken",
      "t1, day.csv, 4, 0%, in 30m, in line",
    ]
    expect owed() == (0, rows)
    for file in ["--truck t1 --file day.csv", "--truck t2 --file bins.csv"] {
      result = office("write-off {file}")
      expect result.exit_code == 1 and result.stdout == "wrote off 0\n" and owed() == (0, rows)
    }
  })
}

test "a file is saved as owed before its truck is answered, however slow the disk" {
  with_depot(() => {
    set_disk_fault(:slow(50ms))
    expect offer(4, file_of("t1", 10), 1830) == :waiting
    expect offer(4, named("t2", "bins.csv", 10), 630) == :refused(:bay_taken)
    if each(true, false) { kill() } else { power_loss() }
    start([])
    expect owed()
      == (
        0,
        ["t2, bins.csv, 4, 0%, in 10m, out of touch", "t1, day.csv, 4, 0%, in 30m, out of touch"],
      )
  })
}

test "a truck that's answered as the server stops has its file saved as owed" {
  with_depot(() => {
    set_disk_fault(:slow(50ms), optional: true)
    var t1 = Radio(), t2 = Radio()
    expect t1.offer(1, file_of("t1", 10), 630) == :waiting
    (answer, _) = tasks.all(
      () => t2.offer(2, file_of("t2", 10), 630, wait: 30s),
      () => {
        wait(20ms * each(0..20))
        send_sigterm()
      },
    )

    start([])
    expect answer is none or (answer == :waiting and owed().1.size == 2)
  })
}

test "if what's owed can't be saved, uploads go on, and it's saved later" {
  with_depot(() => {
    file = file_of("t1", 102_400)
    set_disk_fault(each(DiskFault.full, DiskFault.error))
    since = checkpoint()
    var t1 = Radio()
    expect t1.offer(3, file, 630) == :waiting
    t1.send_burst(file)
    for _ in 0..5 { expect offer(3, file, 630) == :waiting }
    expect owed() == (0, ["t1, day.csv, 3, 32%, in 10m, in line"])
    expect since.log_lines().count(line => line.contains("couldn't save what's owed")) == 1

    set_disk_fault(:ok)
    wait(20s)
    power_loss()
    start([])
    expect owed() == (0, ["t1, day.csv, 3, 0%, in 10m, out of touch"])
  })
}

test "a new file doesn't wait for the retry of a save that failed" {
  with_depot(() => {
    set_disk_fault(:full)
    expect offer(1, file_of("t1", 10), 630) == :waiting
    set_disk_fault(:ok)
    expect offer(2, file_of("t2", 10), 630) == :waiting
    power_loss()
    start([])
    expect owed().1.size == 2
  })
}

test "a file that there's no room for is owed" {
  with_depot(() => {
    _ = tasks.map_index(32, i => {
      large = Offer { truck: "t1", name: "n{i}", size: max_file_size, sha256: [0; 32] }
      offer(i + 1, File { offer: large, bytes: [] }, 7200)
    })

    expect offer(33, file_of("t2", 1), 90) == :refused(:busy)
    expect owed().1.size == 33 and owed().1[0] == "t2, day.csv, 33, 0%, in 1m, no room"
  })
}

test "the table goes by the depot's clock, and not the office's" {
  with_depot(() => {
    expect offer(4, file_of("t1", 10), 630) == :waiting
    host("office").move_clock(each(-5h, 5h))
    expect owed() == (0, ["t1, day.csv, 4, 0%, in 10m, in line"])
  })
}

test "a depot that doesn't answer gets no table, and the same words as for its bays" {
  with_depot(() => {
    kill()
    result = office("owed")
    expect result == office("bays")
    expect result.exit_code == 1 and result.stdout == ""
  })
}

test "a stored file isn't owed for being refused while the folder can't be synced" {
  with_depot(() => {
    file = file_of("t1", 10)
    expect send(file) == 0
    wait(1s)
    set_disk_fault(:error)
    expect offer(1, file, 630) == :refused(:not_saved) and owed() == (0, [])
  })
}

test "a stored file that can't be read is owed only until it can, though its truck has gone" {
  with_depot(() => {
    file = file_of("t1", 10)
    expect send(file) == 0
    main_host().edit_disk(disk => disk.denied.push(file.stored_path()))
    expect offer(1, file, 630) == :refused(:not_saved)
    expect owed() == (0, ["t1, day.csv, 1, 0%, in 10m, couldn't save"])

    main_host().edit_disk(disk => disk.denied.clear())
    wait(20s)
    expect owed() == (0, [])
  })
}

test "a damaged copy in the folder doesn't settle a file" {
  with_depot(() => {
    file = file_of("t1", 10)
    expect offer(1, file, 630) == :waiting
    kill()
    main_host().write_file(file.stored_path(), "0123456789")
    start([])
    expect owed() == (0, ["t1, day.csv, 1, 0%, in 10m, out of touch"])
  })
}

test "a stored file that's taken from the folder stays settled" {
  with_depot(() => {
    file = file_of("t1", 10)
    expect send(file) == 0
    wait(1s)
    remove_file(file.stored_path())
    power_loss()
    start([])
    expect owed() == (0, [])
  })
}

test "whatever fails, an owed file is listed just until it's in the folder" {
  with_depot(() => {
    file = file_of("t1", 2000)
    expect offer(1, file, 630) == :waiting
    wait(2s)
    _ = simulate(() => send(file, leaves_in: "1s"))
    if each(true, false) {
      power_loss()
      start([])
    }

    wait(20s)
    is_in_folder = main_host().read_file_bytes(file.stored_path()) == file.bytes
    expect owed().1.size == Int(not is_in_folder)
  })
}

test "through any kill or power cut, a file whose truck was answered is listed" {
  with_depot(() => {
    answers = simulate(only: [:crash, :power_loss], () => {
      tasks.map_index(3, i => offer(1 + i / 2, file_of("t{i}", 10), 630))
    })

    power_loss()
    start([])
    (_, rows) = owed()
    for i, answer in answers {
      expect answer is none or rows.any(row => row.starts_with("t{i},"))
    }
  })
}

// The last release without a ledger saved this, when bays 1 and 2 conflicted. What follows the
// log's end is cut off.
const map_before_ledger = embed "map_before_ledger/"

test "data from before the ledger opens with its conflict, and with nothing owed" {
  with_depot(files: map_before_ledger.map(((name, bytes)) => (name[..], bytes[..])), () => {
    expect office("bays").stdout.contains("conflicts with 2") and owed() == (0, [])
    expect send(file_of("t1", 50_000)) == 0
    expect offer(3, file_of("t3", 10), 630) == :waiting
    kill()
    start([])
    expect office("bays").stdout.contains("conflicts with 2")
    expect owed() == (0, ["t3, day.csv, 3, 0%, in 10m, out of touch"])
  })
}

// Three fill a page, and 48 an answer.
test "each file is listed once, over a link that loses or repeats datagrams" {
  count = each(3, 48, 49, 100)
  with_depot(fault: each(Fault.all), () => {
    start_link()
    _ = tasks.map_index(count, i => offer(i + 1, named("t1", "n{i}", 10), u32(600 + 60 * i)))
    (code, rows) = owed(via: "link")
    expect code == 0 and rows.size == count
    for i, row in rows { expect row.starts_with("t1, n{i}, ") }
  })
}
