// Runs the rounds. One task does everything, so that turns never overlap, and it uses the disk only
// between turns, when no truck is sending.
import tasks
import /share/terms { Bay, Offer, time_of_slot }
import /share/wire { Grant, RequestBody }
import ./archive { Archive }
import ./books { Books }
import ./depot { Depot }
import ./desk { Arrival, Desk }
import ./gate { Call, Caller, Closed, Gate }
import ./ledger { Answer, Ledger }
import ./map_saver { MapSaver }
import ./radio_map
import ./retry { retry_interval }
import ./round { Burst, Round }
import ./state

const roll_call_tries = 3
const reassurance_interval = 2s

pub type Station {
  gate: Gate,
  depot: Depot,
  books: Books,
  map_saver: MapSaver,
  desk: Desk = Desk(),
  admitted: Map<Bay, Arrival> = Map(),  // the latest that was let into each bay
  on_last_call: Set<Offer> = Set(),     // the uploads that were, as the latest round began
  reassured_at: MonotonicTime = MonotonicTime.distant_past(),
}
  // The file that's collected in a bay is the one that its caller offered.
  claim every bay: Bay {
    if @depot.visits.get(bay) is some(visit) {
      @admitted.get(bay) is some(it)
        and it.hello.bay == bay
        and it.hello.offer == visit.upload.offer
    }
  }

  // Whatever has been learned since the last save is on the list for the next.
  claim @depot.map.differs_only_at(@map_saver.saved, @map_saver.unsaved.keys())

  // Nothing else can call the map saved, or put off its saving.
  claim every method except [run] {
    identical(@map_saver.saved, old @map_saver.saved) and @map_saver.retry == old @map_saver.retry
  }

pub fn Station.new(take gate: Gate, take depot: Depot, take books: Books) -> Station {
  proved require depot.visits.is_empty()
  claim identical(result.map_saver.saved, (old depot).map)
    and result.map_saver.retry.at == MonotonicTime.distant_past()
  claim identical(result.books, old books)

  map_saver = MapSaver(depot.map)
  Station { gate, depot, books, map_saver }
}

pub fn Station.run(edit self) -> never fails Closed {
  claim if fails Closed.socket_failed { Udp.receive returned :closed | :malformed }
  claim if fails Closed.told_to_stop { tasks.Tasks.canceled returned true }

  // Each round that's planned is played, once and as it was planned, before the next is planned.
  claim before Station.play(_, round) {
    last Depot.begin_round returned some(planned) and round == planned
  }

  claim before Station.play(_, _) {
    after Station.play returned _ { Depot.begin_round called }
  }

  claim before Depot.begin_round(_, _, _) {
    after Depot.begin_round returned some(_) { Station.play returned _ }
  }

  // No turn is granted until the map has had its chance to be saved.
  claim before Station.play(_, _) {
    after Station.play returned _ { MapSaver.save called }
  }

  // Nothing else sends a truck away, ends a round or touches a stored file.
  claim never uses Depot.dismiss except [Station.deliver]
  claim never uses Depot.set_aside_upload except [
    Station.deliver,
    Depot.admit,
    Depot.end_round,
    Depot.close_roll,
  ]
  claim never uses Depot.end_round except [Station.play]
  claim never uses Depot.close_roll except [Station.play]
  claim never uses files except [
    Archive.save,
    Archive.holds,
    Archive.has_copy,
    state.save_map,
    state.save_ledger,
    state.save_write_off,
  ]

  // **An owed file is dropped only by those that claim when it may be.**
  claim never uses Ledger.settle except [Books.check_folder, Station.admit, Station.deliver]
  claim never uses Ledger.write_off except [Books.write_off]
  claim never uses Books.write_off except [Station.answer_write_offs]
  claim never uses Ledger.forget except [Ledger.settle, Ledger.write_off]
  claim never uses Ledger.mark_saved except [Books.save]
  claim never uses Ledger.mark_save_failed except [Books.save]
  claim never uses Station.admit except [Station.answer_hellos]

  // No request is heard until the files from the last run have been looked for.
  claim before Gate.receive(_, _) { Books.check_folder called }

  loop {
    @map_saver.save(@depot.map)
    @books.check_folder()
    @answer_hellos()
    finished = @depot.finished_bays()
    for done, bay in finished {
      invariant every it: Bay { @depot.is_finished(it) == finished[done..].has(it) }

      @deliver(bay)
    }

    @answer_write_offs()
    @books.save()
    @reassure_those_waiting()

    now = Clock.monotonic()
    @log_last_calls(now)
    match @depot.begin_round(Clock.now(), now) {
      some(round) => @play(round)
      none => if @gate.receive(retry_interval) is some(call) { @pass_to_desk(call) }
    }
  }
}

// ## Between turns

// One save does for all the hellos of a turn, and comes before any is told to wait or is refused.
fn Station.answer_hellos(edit self) {
  claim before Gate.send(_, _, _) {
    after Station.admit returned _ { Books.save called }
  }

  var answers = List<(Caller, Answer)>()
  for _, arrival in @desk.take_arrivals() {
    if @admit(arrival) is some(answer) { answers.push((arrival.caller, answer)) }
  }

  @books.save()
  for (caller, answer) in answers {
    @gate.send(caller, if answer is :refused(refusal) { :refused(refusal) } else { :waiting })
  }
}

// Returns none if the file is here already, and its truck has been told so.
fn Station.admit(edit self, arrival: Arrival) -> Answer? {
  // A truck that's told to wait or is refused owes its file, unless that's in the folder already.
  claim Gate.send never called
  claim if result is some(answer) {
    (@books.ledger.debts.get(arrival.hello.offer) is some(debt) and debt.bay == arrival.hello.bay)
      or (answer == :refused(:not_saved)
        and Archive.has_copy(offer: arrival.hello.offer) returned true)
  }

  claim before Ledger.settle(_, settled) { Archive.holds(offer: settled) returned true }
  claim if Archive.holds returned true { not @books.ledger.debts.has(arrival.hello.offer) }
  claim before Gate.confirm(_, caller) {
    caller == arrival.caller and Archive.holds(offer: arrival.hello.offer) returned true
  }

  // A truck is ranked by the time that it said it leaves.
  claim before Depot.admit(_, _, _, leaves) {
    leaves == arrival.at + 1s * arrival.hello.leaves_in_seconds
  }

  claim every bay: Bay {
    @admitted.get(bay) == (old @admitted).get(bay) or @admitted.get(bay) == arrival
  }

  Arrival { caller, hello, at } = arrival
  leaves = at + Duration.from_seconds(hello.leaves_in_seconds)
  @depot.hear_departure(hello.offer, leaves)
  is_stored = @books.settle_if_stored(hello.offer) catch e {
    Log.line("couldn't look for {hello.offer.name} from {hello.offer.truck}: {e}")
    return if @books.was_stored_before(hello.offer) {
      :refused(:not_saved)
    } else {
      @owe(arrival, :refused(:not_saved))
    }
  }

  if is_stored {
    @gate.confirm(caller)
    return none
  }

  @depot.admit(hello.bay, hello.offer, leaves) catch refusal {
    return @owe(arrival, :refused(refusal))
  }

  @admitted[hello.bay] = arrival
  @owe(arrival, :waiting)
}

// The departure is kept by the wall clock, which goes on while the server is down.
fn Station.owe(edit self, arrival: Arrival, answer: Answer) -> Answer {
  heard_at = Clock.now() - (Clock.monotonic() - arrival.at)
  leaves = heard_at + Duration.from_seconds(arrival.hello.leaves_in_seconds)
  @books.owe(arrival.hello.offer, arrival.hello.bay, leaves, answer)
  answer
}

fn Station.deliver(edit self, bay: Bay) {
  // A truck isn't sent away before it has finished, and takes nobody with it.
  proved require @depot.is_finished(bay)
  claim @depot.has_freed_just(bay, old @depot)

  claim before Gate.confirm(_, caller) {
    (old @admitted).get(bay) is some(arrival)
      and caller == arrival.caller
      and any Archive.save(_, file) returned _ { file.offer == arrival.hello.offer }
  }

  claim before Ledger.settle(_, settled) {
    any Archive.save(_, file) returned _ { file.offer == settled }
  }

  claim every Archive.save(_, file) returned _ { not @books.ledger.debts.has(file.offer) }

  caller = @caller_in(bay)
  file = @depot.visit(bay).upload.assemble() else {
    @books.refuse(@depot.visit(bay).upload.offer, :damaged)
    @depot.dismiss(bay)
    return @gate.send(caller, :refused(:damaged))
  }

  @books.store(file) catch e {
    Log.line("couldn't save {file.offer.name} from {file.offer.truck}: {e}")
    @books.refuse(file.offer, :not_saved)
    @depot.set_aside_upload(bay)
    return @gate.send(caller, :refused(:not_saved))
  }

  Log.line("stored {file.offer.name} from {file.offer.truck} in bay {bay}")
  @depot.dismiss(bay)
  @gate.confirm(caller)
}

fn Station.answer_write_offs(edit self) {
  // **A write-off changes nothing of the turns or the map.**
  claim identical(@depot, old @depot)
    and identical(@admitted, old @admitted)
    and identical(@desk.arrivals, old @desk.arrivals)
  claim before Books.write_off(_, _, yard, _) { identical(yard, old @depot) }

  for order, caller in @desk.take_write_offs() {
    outcome = @books.write_off(order, @depot, Clock.now())
    @gate.send(caller, :outcome(outcome))
  }
}

// A truck that hears nothing says hello again, which would be noise in someone else's turn.
fn Station.reassure_those_waiting(edit self) {
  if Clock.monotonic() - @reassured_at < reassurance_interval { return }
  @reassured_at = Clock.monotonic()
  for bay in @depot.line.bays() { @gate.send(@caller_in(bay), :waiting) }
}

fn Station.log_last_calls(edit self, now: MonotonicTime) {
  earlier = replace(edit @on_last_call, Set())
  for bay, visit in @depot.visits {
    if not @depot.is_on_last_call(bay, now) { continue }
    offer = visit.upload.offer
    @on_last_call.add(offer)
    if not earlier.has(offer) {
      Log.line("last call for {offer.name} from {offer.truck} in bay {bay}")
    }
  }
}

fn Station.caller_in(self, bay: Bay) -> Caller {
  proved require @admitted.has(bay)

  @admitted[bay].caller
}

// ## A turn

fn Station.play(edit self, take round: Round) fails Closed {
  proved require round.has_each_bay_once()
    and every burst in round.bursts { @depot.can_take(burst) }
  proved require every check in round.checks { @depot.visits.has(check.bay) }

  // **The trucks in the plan are granted the turn, with its mark, and nobody else is.**
  claim before Gate.grant(_, caller, grant) {
    any burst in (old round).bursts { (old self).is_grant_for(burst, old round, caller, grant) }
  }

  claim every burst in (old round).bursts {
    any Gate.grant(_, caller, grant) returned _ {
      (old self).is_grant_for(burst, old round, caller, grant)
    }
  }

  // The whole turn is waited out after its last grant, so the next can't overlap it.
  claim if succeeds {
    after Gate.grant returned _ { Station.listen(time: 1ms * old @depot.turn_ms) returned _ }
  }

  // So is the rest of each burst that was heard, though its truck may have begun late.
  claim before Depot.end_round(_, heard, _) {
    any Clock.monotonic returned now { heard.is_quiet_by(now) }
  }

  // The depot learns from that same round, once it's over.
  claim if succeeds { Depot.end_round.calls.size == 1 }
  claim before Depot.end_round(_, heard, _) { is_as_heard(heard) and heard.has_plan_of(old round) }
  claim if succeeds { Depot.close_roll.calls.size == 1 }
  claim before Depot.close_roll(_, heard, _) { is_as_heard(heard) and heard.has_plan_of(old round) }

  number = u64(round.number)
  bays = round.bursts.map(burst => burst.bay)
  if round.mark is :retest { Log.line("round {number} is a retest of bays {bays}") }
  for burst in round.bursts {
    grant = Grant { round: number, mark: round.mark, turn_ms: @depot.turn_ms, wanted: burst.wanted }
    @gate.grant(@caller_in(burst.bay), grant)
  }

  turn = @depot.turn_length()
  @listen(edit round, turn)
  @call_roll(edit round, turn)

  // A truck whose grant came late mustn't drown the next turn, or have its last chunks called lost.
  while round.time_left_on_air(Clock.monotonic()) is some(left) {
    invariant is_as_heard(round)

    @listen(edit round, min(left, turn / 4))
  }

  spec was = self
  prove round.bursts.map(burst => burst.bay) == bays
  @depot.end_round(round, Clock.now())
  @depot.close_roll(round, Clock.monotonic())
  @map_saver.mark_changed(bays)
  proof radio_map.differences_add_up(
    @map_saver.saved,
    was.depot.map,
    @depot.map,
    was.map_saver.unsaved.keys(),
    bays,
    @map_saver.unsaved.keys(),
  )
}

// Asks one truck at a time, so that the answers can't drown each other. It goes on to the next
// without waiting, or a shift that had left would hold up the round for many seconds.
fn Station.call_roll(edit self, edit round: Round, turn: Duration) fails Closed {
  proved require every burst in round.bursts { @admitted.has(burst.bay) }
  proved require every check in round.checks { @admitted.has(check.bay) }
  claim round.has_plan_of(old round)
  claim if succeeds { is_as_heard_since(round, old round) }

  for tries in 1..roll_call_tries + 1 {
    invariant is_as_heard_since(round, old round)

    for bay in round.roll() {
      invariant is_as_heard_since(round, old round)

      if round.has_heard_from(bay) { continue }
      @gate.send(@caller_in(bay), :roll_call(u64(round.number)))
      @listen(edit round, time_of_slot(1, turn))
    }

    // A round trip can take as long as a turn.
    end = Clock.monotonic() + if tries == roll_call_tries { turn } else { turn / 4 }
    while not round.has_heard_from_all() and Clock.monotonic() < end {
      invariant is_as_heard_since(round, old round)

      @listen(edit round, time_of_slot(1, turn))
    }
  }
}

spec fn Station.is_grant_for(
  self,
  burst: Burst,
  round: Round,
  caller: Caller,
  grant: Grant,
) -> Bool {
  @admitted.get(burst.bay)?.caller == caller
    and grant.round == round.number
    and grant.mark == round.mark
    and grant.wanted == burst.wanted
    and grant.turn_ms == @depot.turn_ms
}

spec fn is_as_heard(round: Round) -> Bool {
  last Station.listen(_, listened, _) returned _ and round == listened
}

spec fn is_as_heard_since(round: Round, was: Round) -> Bool {
  if Station.listen called { is_as_heard(round) } else { round == was }
}

fn Station.listen(edit self, edit round: Round, time: Duration) fails Closed {
  claim round.has_plan_of(old round)
  claim if succeeds {
    any Clock.monotonic returned start {
      any Clock.monotonic returned now { now >= start + time }
    }
  }

  // Nothing that has arrived is taken for lost.
  claim after Gate.receive returned some(call) { Station.hear(call: call) called }
  claim if succeeds {
    any Gate.backlog returned calls {
      every call in calls { Station.hear(call: call) called }
    }
  }

  end = Clock.monotonic() + time
  while Clock.monotonic() < end {
    call = @gate.receive(end - Clock.monotonic()) else continue
    @hear(edit round, call)
    @pass_to_desk(call)
  }

  // If this machine was slow, what's still in the socket's buffer mustn't count as lost.
  backlog = @gate.backlog()
  for done, call in backlog {
    invariant every heard in backlog[..done] { Station.hear(call: heard) called }

    @hear(edit round, call)
    @pass_to_desk(call)
  }
}

fn Station.pass_to_desk(edit self, call: Call) {
  // No request changes the turns, the map or the ledger as it's heard, or touches the disk.
  claim identical(@depot, old @depot) and identical(@books, old @books)
  claim never uses files

  @desk.handle(call, @gate, @depot, @books.ledger)
}

// A chunk or an answer counts for its own truck's burst in its own round, and for no other.
fn Station.hear(self, edit round: Round, call: Call) {
  claim round.has_plan_of(old round)
  claim every i, was in old round.bursts {
    if @admitted.get(was.bay)?.caller == call.caller {
      has_heard(round.bursts[i], was, round.number, call.body)
    } else {
      round.bursts[i] == was
    }
  }

  claim every i, was in old round.checks {
    is_its_answer = @admitted.get(was.bay)?.caller == call.caller and call.body is :answer(_, _)
    round.checks[i].has_answered == (was.has_answered or is_its_answer)
  }

  for edit burst in round.bursts {
    if @admitted.get(burst.bay)?.caller != call.caller { continue }
    match call.body {
      :chunk(number, slot, chunk) if number == u64(round.number) => {
        turn = @depot.turn_length()
        burst.hear_chunk(slot, chunk, stops_by: Clock.monotonic() - time_of_slot(slot, turn) + turn)
      }
      :answer(number, did_send) if number == u64(round.number) => burst.hear_answer(did_send)
      else => {}
    }
  }

  // Even an answer that's too late for its own round shows that the truck is here.
  if call.body is not :answer(_, _) { return }
  for edit check in round.checks {
    if @admitted.get(check.bay)?.caller == call.caller { check.has_answered = true }
  }
}

spec fn has_heard(burst: Burst, was: Burst, round: Int, body: RequestBody) -> Bool {
  match body {
    :chunk(number, slot, chunk) if number == round => burst.follows_chunk(was, slot, chunk)
    :answer(number, did_send) if number == round => burst.follows_answer(was, did_send)
    else => burst == was
  }
}
