// Runs the rounds. One task does everything, so that turns never overlap, and it uses the disk only
// between turns, when no truck is sending.
part station/hellos, station/delivery, station/turn

import tasks
import /share/terms { Bay, Offer, time_of_slot }
import /share/wire { Grant, RequestBody }
import ./archive { Archive }
import ./books { Books }
import ./depot { Depot }
import ./desk { Arrival, Desk }
import ./gate { Call, Caller, Closed, Gate }
import ./ledger { Answer, Ledger }
import ./map_saver { MapSaver }
import ./radio_map
import ./retry { retry_interval }
import ./round { Burst, Round }
import ./state

const reassurance_interval = 2s

pub type Station {
  gate: Gate,
  depot: Depot,
  books: Books,
  map_saver: MapSaver,
  desk: Desk = Desk(),
  admitted: Map<Bay, Arrival> = Map(),  // the latest that was let into each bay
  on_last_call: Set<Offer> = Set(),     // the uploads that were, as the latest round began
  reassured_at: MonotonicTime = MonotonicTime.distant_past(),
}
  // The file that's collected in a bay is the one that its caller offered.
  claim every bay: Bay {
    if @depot.visits.get(bay) is some(visit) {
      @admitted.get(bay) is some(it)
        and it.hello.bay == bay
        and it.hello.offer == visit.upload.offer
    }
  }

  // Whatever has been learned since the last save is on the list for the next.
  claim @depot.map.differs_only_at(@map_saver.saved, @map_saver.unsaved.keys())

  // Nothing else can call the map saved, or put off its saving.
  claim every method except [run] {
    identical(@map_saver.saved, old @map_saver.saved) and @map_saver.retry == old @map_saver.retry
  }

pub fn Station.new(take gate: Gate, take depot: Depot, take books: Books) -> Station {
  proved require depot.visits.is_empty()
  claim identical(result.map_saver.saved, (old depot).map)
    and result.map_saver.retry.at == MonotonicTime.distant_past()
  claim identical(result.books, old books)

  map_saver = MapSaver(depot.map)
  Station { gate, depot, books, map_saver }
}

pub fn Station.run(edit self) -> never fails Closed {
  claim if fails Closed.socket_failed { Udp.receive returned :closed | :malformed }
  claim if fails Closed.told_to_stop { tasks.Tasks.canceled returned true }

  // Each round that's planned is played, once and as it was planned, before the next is planned.
  claim before Station.play(_, round) {
    last Depot.begin_round returned some(planned) and round == planned
  }

  claim before Station.play(_, _) {
    after Station.play returned _ { Depot.begin_round called }
  }

  claim before Depot.begin_round(_, _, _) {
    after Depot.begin_round returned some(_) { Station.play returned _ }
  }

  // No turn is granted until the map has had its chance to be saved.
  claim before Station.play(_, _) {
    after Station.play returned _ { MapSaver.save called }
  }

  // Nothing else sends a truck away, ends a round or touches a stored file.
  claim never uses Depot.dismiss except [Station.deliver]
  claim never uses Depot.set_aside_upload except [Station.deliver, Depot.admit, Depot.close_roll]
  claim never uses Depot.close_roll except [Depot.end_round]
  claim never uses Depot.end_round except [Station.play]
  claim never uses files except [
    Archive.save,
    Archive.holds,
    Archive.has_copy,
    state.save_map,
    state.save_ledger,
    state.save_write_off,
  ]

  // **An owed file is dropped only by those that claim when it may be.**
  claim never uses Ledger.settle except [Books.check_folder, Station.admit, Station.deliver]
  claim never uses Ledger.write_off except [Books.write_off]
  claim never uses Books.write_off except [Station.answer_write_offs]
  claim never uses Ledger.forget except [Ledger.settle, Ledger.write_off]
  claim never uses Ledger.mark_saved except [Books.save]
  claim never uses Ledger.mark_save_failed except [Books.save]
  claim never uses Station.admit except [Station.answer_hellos]

  // No request is heard until the files from the last run have been looked for.
  claim before Gate.receive(_, _) { Books.check_folder called }

  loop {
    @map_saver.save(@depot.map)
    @books.check_folder()
    @answer_hellos()
    finished = @depot.finished_bays()
    for done, bay in finished {
      invariant every it: Bay { @depot.is_finished(it) == finished[done..].has(it) }

      @deliver(bay)
    }

    @answer_write_offs()
    @books.save()
    @reassure_those_waiting()

    now = Clock.monotonic()
    @log_last_calls(now)
    match @depot.begin_round(Clock.now(), now) {
      some(round) => @play(round)
      none => if @gate.receive(retry_interval) is some(call) { @pass_to_desk(call) }
    }
  }
}

fn Station.pass_to_desk(edit self, call: Call) {
  // No request changes the turns, the map or the ledger as it's heard, or touches the disk.
  claim identical(@depot, old @depot) and identical(@books, old @books)
  claim never uses files

  @desk.handle(call, @gate, @depot, @books.ledger)
}

fn Station.answer_write_offs(edit self) {
  // **A write-off changes nothing of the turns or the map.**
  claim identical(@depot, old @depot)
    and identical(@admitted, old @admitted)
    and identical(@desk.arrivals, old @desk.arrivals)
  claim before Books.write_off(_, _, yard, _) { identical(yard, old @depot) }

  for order, caller in @desk.take_write_offs() {
    outcome = @books.write_off(order, @depot, Clock.now())
    @gate.send(caller, :outcome(outcome))
  }
}

// A truck that hears nothing says hello again, which would be noise in someone else's turn.
fn Station.reassure_those_waiting(edit self) {
  if Clock.monotonic() - @reassured_at < reassurance_interval { return }
  @reassured_at = Clock.monotonic()
  for bay in @depot.line.bays() { @gate.send(@caller_in(bay), :waiting) }
}

fn Station.log_last_calls(edit self, now: MonotonicTime) {
  earlier = replace(edit @on_last_call, Set())
  for bay, visit in @depot.visits {
    if not @depot.is_on_last_call(bay, now) { continue }
    offer = visit.upload.offer
    @on_last_call.add(offer)
    if not earlier.has(offer) {
      Log.line("last call for {offer.name} from {offer.truck} in bay {bay}")
    }
  }
}

fn Station.caller_in(self, bay: Bay) -> Caller {
  proved require @admitted.has(bay)

  @admitted[bay].caller
}
