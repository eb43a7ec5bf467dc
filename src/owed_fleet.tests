// These tests run `truck owed --fleet` against the real server.
import server/scenarios {
  host, kill, main_host, move_clock, power_loss, set_disk_fault, start, wait,
}
import ./harness/commands { office, owed, send }
import ./harness/files { file_of }
import ./harness/radio { Radio, offer }
import ./harness/scene { kill_once_in_folder, with_depot }

with scenarios

fn expect_trucks(lines: Str) { host("office").write_file("fleet", lines) }

fn nothing_from(truck: Str) -> Text { "{truck}, -, -, -, -, nothing received" }

test "the trucks that have no row and stored nothing lately come last, in order of name" {
  with_depot(() => {
    expect_trucks("t4\nt1\n\nt3\nt2\nt3\n")
    expect send(file_of("t3", 10)) == 0
    move_clock(24h)
    expect send(file_of("t1", 10)) == 0
    move_clock(59m)
    expect send(file_of("t3", 10)) == 0
    move_clock(1m)
    if each(true, false) { kill() } else { power_loss() }
    start([])

    expect offer(2, file_of("t2", 10), 630) == :waiting
    t2 = "t2, day.csv, 2, 0%, in 10m, in line"
    expect owed("--fleet fleet") == (3, [t2, nothing_from("t3"), nothing_from("t4")])
    expect owed("--fleet fleet --since 26h") == (3, [t2, nothing_from("t4")])

    expect_trucks("t4\nt1\n\nt3\nt2\nt3\n../x\n")
    refused = office("owed --fleet fleet")
    expect refused.exit_code == 2 and refused.stdout == "" and refused.stderr.contains("line 7 ")
  })
}

test "a fleet that's all accounted for owes nothing, until a day has passed" {
  with_depot(() => {
    expect_trucks("t1\n")
    expect send(file_of("t1", 10)) == 0
    move_clock(24h - 1m)
    expect owed("--fleet fleet") == (0, [])
    move_clock(1m)
    expect owed("--fleet fleet") == (3, [nothing_from("t1")])
  })
}

test "bad options are refused without asking the depot" {
  with_depot(() => {
    kill()
    expect_trucks("t1\n")
    refused = office(
      "owed {each("--since 1h", "--fleet missing", "--fleet .", "--fleet fleet --since=-1h")}"
    )
    expect refused.exit_code == 2 and refused.stdout == ""
  })
}

test "a file that reached the folder as the server was killed counts from then" {
  with_depot(() => {
    expect_trucks("t7\n")
    file = file_of("t7", 10)
    var t7 = Radio()
    expect t7.offer(1, file, 630) == :waiting
    t7.send_burst(file)
    kill_once_in_folder(file)
    move_clock(3h)
    start([])
    expect owed("--fleet fleet --since 181m") == (0, [])
    expect owed("--fleet fleet --since 179m") == (3, [nothing_from("t7")])
  })
}

test "a file that the depot didn't write doesn't count, even if it was owed" {
  with_depot(() => {
    expect_trucks("t1\n")
    file = file_of("t1", 10)
    if each(true, false) { expect offer(1, file, 630) == :waiting }
    main_host().write_file(file.stored_path(), file.bytes)
    expect send(file) == 0
    expect owed("--fleet fleet") == (3, [nothing_from("t1")])
  })
}

test "through any kill or power cut, a file that's in the folder counts for its truck" {
  with_depot(() => {
    expect_trucks("t1\n")
    file = file_of("t1", 2000)
    _ = simulate(only: [:crash, :power_loss], () => send(file, leaves_in: "1s"))
    wait(2s)  // A truck that died may have left its turn still going.
    is_in_folder = main_host().read_file_bytes(file.stored_path()) == file.bytes
    expect (owed("--fleet fleet") == (0, [])) == is_in_folder
  })
}
