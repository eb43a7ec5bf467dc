// Answers the hellos that came during a turn.
part of station

// One save does for all the hellos of a turn, and comes before any is told to wait or is refused.
fn Station.answer_hellos(edit self) {
  claim before Gate.send(_, _, _) {
    after Station.admit returned _ { Books.save called }
  }

  var answers = List<(Caller, Answer)>()
  for _, arrival in @desk.take_arrivals() {
    if @admit(arrival) is some(answer) { answers.push((arrival.caller, answer)) }
  }

  @books.save()
  for (caller, answer) in answers {
    @gate.send(caller, if answer is :refused(refusal) { :refused(refusal) } else { :waiting })
  }
}

// Returns none if the file is here already, and its truck has been told so.
fn Station.admit(edit self, arrival: Arrival) -> Answer? {
  // A truck that's told to wait or is refused owes its file, unless that's in the folder already.
  claim Gate.send never called
  claim if result is some(answer) {
    (@books.ledger.debts.get(arrival.hello.offer) is some(debt) and debt.bay == arrival.hello.bay)
      or (answer == :refused(:not_saved)
        and Archive.has_copy(offer: arrival.hello.offer) returned true)
  }

  claim before Ledger.settle(_, settled) { Archive.holds(offer: settled) returned true }
  claim if Archive.holds returned true { not @books.ledger.debts.has(arrival.hello.offer) }
  claim before Gate.confirm(_, caller) {
    caller == arrival.caller and Archive.holds(offer: arrival.hello.offer) returned true
  }

  // A truck is ranked by the time that it said it leaves.
  claim before Depot.admit(_, _, _, leaves) {
    leaves == arrival.at + 1s * arrival.hello.leaves_in_seconds
  }

  claim every bay: Bay {
    @admitted.get(bay) == (old @admitted).get(bay) or @admitted.get(bay) == arrival
  }

  Arrival { caller, hello, at } = arrival
  leaves = at + Duration.from_seconds(hello.leaves_in_seconds)
  @depot.hear_departure(hello.offer, leaves)
  is_stored = @books.settle_if_stored(hello.offer) catch e {
    Log.line("couldn't look for {hello.offer.name} from {hello.offer.truck}: {e}")
    return if @books.was_stored_before(hello.offer) {
      :refused(:not_saved)
    } else {
      @owe(arrival, :refused(:not_saved))
    }
  }

  if is_stored {
    @gate.confirm(caller)
    return none
  }

  @depot.admit(hello.bay, hello.offer, leaves) catch refusal {
    return @owe(arrival, :refused(refusal))
  }

  @admitted[hello.bay] = arrival
  @owe(arrival, :waiting)
}

// The departure is kept by the wall clock, which goes on while the server is down.
fn Station.owe(edit self, arrival: Arrival, answer: Answer) -> Answer {
  heard_at = Clock.now() - (Clock.monotonic() - arrival.at)
  leaves = heard_at + Duration.from_seconds(arrival.hello.leaves_in_seconds)
  @books.owe(arrival.hello.offer, arrival.hello.bay, leaves, answer)
  answer
}
