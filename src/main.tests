// These tests run the real main on a simulated network, disk and clock.
import codec
import server/scenarios {
  checkpoint, main_host, send_sigterm, set_disk_fault, udp_connect_to, wait, write_bytes,
}
import /share/terms { Offer, Status }
import /share/wire { Grant, Hello, ReplyBody }
import ./harness/files { File, file_of }
import ./harness/radio { Radio }
import ./harness/scene { with_depot }

with scenarios

// Turns are long, so that a test has time to act during one.
const long_turns: List<Str> = ["--turn-ms", "2000"]

// The states of the first few files that are owed.
fn Radio.owed_states(edit self) -> List<Status> {
  some(:owed(page)) = @ask(:ask_owed(none)) else panic("that isn't a page")
  page.rows.map(row => row.status)
}

test "a new depot has no bays to report" {
  with_depot(long_turns, () => {
    var office = Radio()
    expect office.ask(:ask_bay(0)) == :next_bay(0, none)
  })
}

test "a truck that never answers is reported as missing its turns" {
  with_depot(long_turns, () => {
    var truck = Radio()
    expect truck.offer(4, file_of("t1", 10)) == :waiting
    wait(1m)
    var office = Radio()
    expect office.ask(:ask_bay(0)) is some(:next_bay(0, some(report)))
      and report.bay == 4
      and report.missed_turns == 8
      and report.alone == []
    expect office.ask(:ask_bay(4)) == :next_bay(4, none)
  })
}

test "a token is good only for its own address and session" {
  with_depot(long_turns, () => {
    var office = Radio([1]), stranger = Radio()
    token = office.tokens[1]
    (stranger.tokens[1], office.tokens[2]) = (token, token)
    stranger.send(:ask_bay(0))
    expect stranger.receive(5s)?.body is some(:challenge(_))
    office.send(:ask_bay(0), truck: 2)
    expect office.receive(5s) is some(heard) and heard.truck == 2 and heard.body is :challenge(_)
  })
}

test "a datagram that isn't a request gets no reply" {
  with_depot(long_turns, () => {
    udp_connect_to("stranger", 8090)
    for junk in ["x", "TDO1", "TDO1".repeat(1000)] {
      expect write_bytes("stranger", junk, 1s).bytes().is_empty()
    }

    var office = Radio()
    expect office.ask(:ask_bay(0)) is some(:next_bay(_, _))
  })
}

test "the server stops when it's told to, even during a turn" {
  with_depot(long_turns, () => {
    var truck = Radio()
    if each(false, true) { expect truck.offer(1, file_of("t1", 10)) == :waiting }

    since = checkpoint()
    send_sigterm()
    expect since.exit_codes() == [0] and checkpoint().at - since.at < 1000
  })
}

test "a lost chunk is asked for again, and the whole file is stored" {
  with_depot(long_turns, () => {
    var truck = Radio()
    file = file_of("t1", 2500)
    expect truck.offer(4, file) == :waiting
    truck.send_slots(truck.next_grant(), file, [0, 2])

    second = truck.next_grant()
    expect second.round == 2 and second.wanted.all(index => index == 1)
    expect main_host().read_file_bytes(file.stored_path()) is none
    truck.send_slots(second, file, [31])
    expect truck.next() == :stored
    expect main_host().read_file_bytes(file.stored_path()) == file.bytes

    // A truck that missed the news doesn't have to send the file again.
    expect truck.offer(4, file) == :stored
    expect truck.next() is none
  })
}

test "only the truck whose file was stored is told so" {
  with_depot(long_turns, () => {
    var first = Radio(), second = Radio([1])
    file = file_of("t1", 10)
    expect first.offer(4, file) == :waiting
    grant = first.next_grant()

    // It has the same contents, and asks for the bay as the first truck finishes.
    second.send(:hello(Hello { bay: 4, leaves_in_seconds: 600, offer: file_of("t2", 10).offer }))
    first.send_slots(grant, file, [0])
    expect first.next() == :stored
    expect second.next() == :refused(:bay_taken) and second.next() is none
    expect second.offer(4, file_of("t2", 10)) == :waiting
  })
}

test "a stored file isn't replaced by another whose names spell the same path" {
  with_depot(long_turns, () => {
    (one, other) = (file_of("t1", 10), file_of("t1", 11))
    (one_hash, other_hash) =
      (codec.hex(one.offer.sha256)[..24], codec.hex(other.offer.sha256)[..24])
    first = File { ..one, offer: Offer { ..one.offer, name: "{other_hash}_day.csv" } }
    second = File { ..other, offer: Offer { ..other.offer, truck: "t1_{one_hash}" } }
    expect first.stored_path() == second.stored_path()

    var truck = Radio()
    for (file, reply) in [(first, ReplyBody.stored), (second, ReplyBody.refused(:not_saved))] {
      expect truck.offer(4, file) == :waiting
      truck.send_slots(truck.next_grant(), file, [0])
      expect truck.next() == reply
      expect main_host().read_file_bytes(first.stored_path()) == first.bytes
    }
  })
}

test "a file that was damaged at the depot is collected again" {
  with_depot(long_turns, () => {
    file = file_of("t1", 2500)
    main_host().write_file(
      file.stored_path(),
      file.bytes[..2499] + if each(true, false) { [~file.bytes[2499]] } else { [] },
    )
    var truck = Radio()
    expect truck.offer(4, file) == :waiting
    truck.send_slots(truck.next_grant(), file, [0, 1, 2])
    expect truck.next() == :stored
    expect main_host().read_file_bytes(file.stored_path()) == file.bytes
  })
}

test "a chunk counts only in its own round, and from the truck that was granted it" {
  with_depot(long_turns, () => {
    var truck = Radio(), stranger = Radio([1])
    file = file_of("t1", 10)
    expect truck.offer(4, file) == :waiting
    grant = truck.next_grant()
    stranger.send_slots(grant, file, [0])
    truck.send_slots(Grant { ..grant, round: 2 }, file, [0])
    expect truck.next() == :roll_call(1)
    truck.send(:answer(1, true))
    expect truck.next_grant().round == 2
    truck.send(:answer(2, false))
    expect stranger.offer(4, file_of("t2", 10)) == :refused(:bay_taken)
  })
}

test "a truck can't keep its turn going by sending its first chunk again and again" {
  with_depot(long_turns, () => {
    var truck = Radio()
    file = file_of("t1", 100_000)
    expect truck.offer(4, file) == :waiting
    grant = truck.next_grant()
    granted_at = Clock.monotonic()

    // The turn is 2 seconds, and this truck begins after 1.5.
    for _ in 0..2 {
      wait(1500ms)
      truck.send_slots(grant, file, [0])
    }

    expect truck.next_grant().round == 2
    expect 3300ms <= Clock.monotonic() - granted_at <= 3700ms
  })
}

test "a file that doesn't match its hash is refused" {
  with_depot(long_turns, () => {
    var truck = Radio()
    file = file_of("t1", 10)
    expect truck.offer(4, file) == :waiting
    truck.send_slots(truck.next_grant(), file_of("t1", 11), [0])
    expect truck.next() == :refused(:damaged)
    expect main_host().read_file_bytes(file.stored_path()) is none
  })
}

test "a file that met a full disk is saved later, without being sent again" {
  with_depot(long_turns, () => {
    var truck = Radio()
    file = file_of("t1", 10)
    expect truck.offer(4, file) == :waiting
    set_disk_fault(:full)
    truck.send_slots(truck.next_grant(), file, [0])
    expect truck.next() == :refused(:not_saved)

    set_disk_fault(:ok)
    expect truck.offer(4, file) == :waiting
    expect truck.next() == :stored
    expect main_host().read_file_bytes(file.stored_path()) == file.bytes
  })
}

test "a file is owed from its first answer until it's stored, and shows its last refusal" {
  with_depot(long_turns, () => {
    var truck = Radio(), office = Radio()
    file = file_of("t1", 10)
    expect office.owed_states() == []
    expect truck.offer(4, file) == :waiting and office.owed_states() == [:in_line]

    truck.send_slots(truck.next_grant(), file_of("t1", 11), [0])
    expect truck.next() == :refused(:damaged) and office.owed_states() == [:refused(:damaged)]

    expect truck.offer(4, file) == :waiting
    set_disk_fault(:full)
    truck.send_slots(truck.next_grant(), file, [0])
    expect truck.next() == :refused(:not_saved) and office.owed_states() == [:refused(:not_saved)]

    set_disk_fault(:ok)
    expect truck.offer(4, file) == :waiting
    expect truck.next() == :stored and office.owed_states() == []
  })
}
