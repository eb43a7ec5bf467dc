import ./harness/depots { empty_depot }
import ./harness/files { File, file_of }
import ./links { Conflict, Link }

const noon = Moment.from_seconds(1_800_000_000)

fn Depot.park(edit self, bay: Bay, offer: Offer, leaves_in: Duration = 1h) {
  @admit(bay, offer, Clock.monotonic() + leaves_in)
}

// Plays one round, in which `act` says what's heard from each bay.
fn Depot.play(edit self, act: fn(edit Burst)) -> Round {
  var round = @begin_round(noon, Clock.monotonic()) else panic("a truck is waiting")
  for edit burst in round.bursts { act(edit burst) }
  @end_round(round, noon, Clock.monotonic())
  round
}

fn Burst.hear_all(edit self, file: File) {
  for slot in 0..terms.burst_size {
    @hear_chunk(slot, file.chunk(@wanted[slot]), Clock.monotonic())
  }
}

test "a file is collected over several rounds" {
  var depot = empty_depot()
  expect depot.begin_round(noon, Clock.monotonic()) is none
  file = file_of("t1", 70_000)
  depot.park(3, file.offer)
  for _ in 0..3 { _ = depot.play(burst => burst.hear_all(file)) }

  expect depot.finished_bays() == [3]
  expect depot.visits[3].upload.assemble()?.bytes == file.bytes
}

test "the truck that leaves soonest leads, wherever it is in line" {
  var depot = empty_depot()
  for bay, minutes in Map.of_pairs([(1, 30), (2, 5), (3, 60)]) {
    depot.park(bay, file_of("t{bay}", 10).offer, 1m * minutes)
  }

  expect depot.play(_ => {}).bursts[0].bay == 2
  _ = depot.play(_ => {})
  depot.park(3, file_of("t3", 10).offer, 1m)
  expect depot.play(_ => {}).bursts[0].bay == 3
}

test "a silent truck loses its bay after eight turns, and carries on when it returns to another" {
  var depot = empty_depot()
  file = file_of("t1", 70_000)
  depot.park(1, file.offer)
  _ = depot.play(burst => burst.hear_all(file))
  for _ in 0..8 {
    expect depot.park(1, file_of("t2", 10).offer) fails :bay_taken
    _ = depot.play(_ => {})
  }

  expect depot.begin_round(noon, Clock.monotonic()) is none
  expect depot.map.history(1).alone == [0]
  depot.park(2, file.offer)
  expect depot.play(_ => {}).bursts[0].wanted[0] == 32
}

test "a truck that moves frees its old bay at once" {
  var depot = empty_depot()
  file = file_of("t1", 70_000)
  depot.park(1, file.offer)
  _ = depot.play(burst => burst.hear_all(file))
  depot.park(2, file.offer)
  expect depot.line.bays() == [2]
  expect depot.play(_ => {}).bursts[0].wanted[0] == 32
}

test "a bay that isn't heard counts as drowned only if its truck says that it sent" {
  var depot = empty_depot()
  file = file_of("t1", 70_000)
  depot.park(1, file.offer)
  depot.park(2, file_of("t2", 10).offer)
  answer: Bool? = each(none, some(false), some(true))
  _ = depot.play(burst => {
    if burst.bay == 1 { burst.hear_all(file) }
    if answer is some(did_send) { burst.hear_answer(did_send) }
  })

  expect (depot.map.link(1, 2) is :suspect(_)) == (answer == true)
  expect depot.map.history(1).alone.size == Int(answer == false)
}

test "uploads that were set aside make room for new ones, but those under way don't" {
  var depot = empty_depot()
  large = Offer { ..file_of("t", 0).offer, size: terms.max_file_size }
  for bay in 1..=32 { depot.park(bay, Offer { ..large, truck: "t{bay}" }) }
  expect depot.park(33, file_of("t33", 1).offer) fails :busy

  depot.set_aside_upload(1)
  expect depot.set_aside.size == 1
  depot.park(33, file_of("t33", 1).offer)
  expect depot.set_aside.is_empty()

  for i in 0..300 {
    depot.park(34, file_of("u{i}", 1).offer)
    depot.set_aside_upload(34)
  }

  expect depot.set_aside.size == 255
}

type OtherBay = Int where 2 <= it <= 6
type Visitor = Int where 0 <= it <= 5
type Event = arrives(OtherBay, Visitor) | is_dismissed(OtherBay) | is_set_aside(OtherBay) | nothing

test "a truck gets its turns, however those that conflict with it come and go" (
  events: List<Event>,
) {
  var conflicts = Map<(Bay, Bay), Link>()
  for other in 2..=6 {
    conflicts[(1, other)] = :conflict(Conflict { tested_at: noon })
  }

  var depot = empty_depot(max_group: 2, links: conflicts)
  for bay in 2..=6 { depot.park(bay, file_of("t{bay - 1}", 10).offer, 1m) }
  depot.park(1, file_of("patient", 10).offer, 10h)

  var waited = 0
  for round in 0..60 {
    match events.get(round % max(events.size, 1)) else :nothing {
      :arrives(bay, visitor) => depot.park(bay, file_of("t{visitor}", 10).offer, 1m) catch _ {}
      :is_dismissed(bay) => depot.dismiss(bay)
      :is_set_aside(bay) => depot.set_aside_upload(bay)
      :nothing => {}
    }

    // The others are silent, so they also lose their bays that way.
    played = depot.play(burst => if burst.bay == 1 { burst.hear_answer(false) })
    waited = if played.bursts.any(burst => burst.bay == 1) { 0 } else { waited + 1 }
    expect waited < 4 * 6
  }
}

test "a last call begins just that long before the departure, and ends at its very moment" {
  var depot = empty_depot(last_call: 5m)
  leaves = Clock.monotonic() + 1h
  depot.admit(1, file_of("t1", 10).offer, leaves)
  lefts = [5m + 1us, 5m, 1us, 0s, -1us]
  expect lefts.map(left => depot.is_on_last_call(1, leaves - left))
    == [false, true, true, false, false]

  depot.set_aside_upload(1)
  expect not depot.is_on_last_call(1, leaves - 1m)
}

test "of several on last call, the soonest is chosen first, and then the one that has waited longer" {
  var depot = empty_depot(max_group: 2, last_call: 5m)
  for bay, minutes in Map.of_pairs([(1, 60), (2, 4), (3, 4), (4, 3)]) {
    depot.park(bay, file_of("t{bay}", 10).offer, 1m * minutes)
  }

  rounds = List.filled_by(4, _ => depot.play(_ => {}).bursts.map(burst => burst.bay))
  expect rounds == [[4, 2], [4, 3], [4, 2], [1, 4]]
}

test "a silent truck is checked and given up on by the departure in its latest hello, even if refused" {
  var depot = empty_depot(max_group: 1)
  (offer, leaves) = (file_of("t2", 10).offer, Clock.monotonic() + 1h)
  depot.park(1, file_of("t1", 10).offer, 1s)
  depot.park(2, offer, each(1m, 2h))
  depot.hear_departure(offer, leaves)
  for (late, is_checked, stays) in [(2s - 1us, false, true), (2s, true, true), (4s, true, false)] {
    round = depot.begin_round(noon, leaves + late) else panic("a truck is waiting")
    expect round.checks.any(check => check.bay == 2) == is_checked
    depot.end_round(round, noon, leaves + late)
    expect depot.line.has(2) == stays
    depot.park(1, file_of("t1", 10).offer, 1s)
  }
}
