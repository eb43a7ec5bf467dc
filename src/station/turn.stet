// Plays one round: grants its turn, listens to it, and calls the roll.
part of station

const roll_call_tries = 3

fn Station.play(edit self, take round: Round) fails Closed {
  proved require round.has_each_bay_once()
    and every burst in round.bursts { @depot.can_take(burst) }
  proved require every check in round.checks { @depot.visits.has(check.bay) }

  // **The trucks in the plan are granted the turn, with its mark, and nobody else is.**
  claim before Gate.grant(_, caller, grant) {
    any burst in (old round).bursts { (old self).is_grant_for(burst, old round, caller, grant) }
  }

  claim every burst in (old round).bursts {
    any Gate.grant(_, caller, grant) returned _ {
      (old self).is_grant_for(burst, old round, caller, grant)
    }
  }

  // The whole turn is waited out after its last grant, so the next can't overlap it.
  claim if succeeds {
    after Gate.grant returned _ { Station.listen(time: 1ms * old @depot.turn_ms) returned _ }
  }

  // So is the rest of each burst that was heard, though its truck may have begun late.
  claim before Depot.end_round(_, heard, _, _) {
    any Clock.monotonic returned now { heard.is_quiet_by(now) }
  }

  // The depot learns from that same round, once it's over.
  claim if succeeds { Depot.end_round.calls.size == 1 }
  claim before Depot.end_round(_, heard, _, _) {
    is_as_heard(heard) and heard.has_plan_of(old round)
  }

  number = u64(round.number)
  bays = round.bursts.map(burst => burst.bay)
  if round.mark is :retest { Log.line("round {number} is a retest of bays {bays}") }
  for burst in round.bursts {
    grant = Grant { round: number, mark: round.mark, turn_ms: @depot.turn_ms, wanted: burst.wanted }
    @gate.grant(@caller_in(burst.bay), grant)
  }

  turn = @depot.turn_length()
  @listen(edit round, turn)
  @call_roll(edit round, turn)

  // A truck whose grant came late mustn't drown the next turn, or have its last chunks called lost.
  while round.time_left_on_air(Clock.monotonic()) is some(left) {
    invariant is_as_heard(round)

    @listen(edit round, min(left, turn / 4))
  }

  spec was = self
  prove round.bursts.map(burst => burst.bay) == bays
  @depot.end_round(round, Clock.now(), Clock.monotonic())
  @map_saver.mark_changed(bays)
  proof radio_map.differences_add_up(
    @map_saver.saved,
    was.depot.map,
    @depot.map,
    was.map_saver.unsaved.keys(),
    bays,
    @map_saver.unsaved.keys(),
  )
}

// Asks one truck at a time, so that the answers can't drown each other. It goes on to the next
// without waiting, or a shift that had left would hold up the round for many seconds.
fn Station.call_roll(edit self, edit round: Round, turn: Duration) fails Closed {
  proved require every burst in round.bursts { @admitted.has(burst.bay) }
  proved require every check in round.checks { @admitted.has(check.bay) }
  claim round.has_plan_of(old round)
  claim if succeeds { is_as_heard_since(round, old round) }

  for tries in 1..roll_call_tries + 1 {
    invariant is_as_heard_since(round, old round)

    for bay in round.roll() {
      invariant is_as_heard_since(round, old round)

      if round.has_heard_from(bay) { continue }
      @gate.send(@caller_in(bay), :roll_call(u64(round.number)))
      @listen(edit round, time_of_slot(1, turn))
    }

    // A round trip can take as long as a turn.
    end = Clock.monotonic() + if tries == roll_call_tries { turn } else { turn / 4 }
    while not round.has_heard_from_all() and Clock.monotonic() < end {
      invariant is_as_heard_since(round, old round)

      @listen(edit round, time_of_slot(1, turn))
    }
  }
}

spec fn Station.is_grant_for(
  self,
  burst: Burst,
  round: Round,
  caller: Caller,
  grant: Grant,
) -> Bool {
  @admitted.get(burst.bay)?.caller == caller
    and grant.round == round.number
    and grant.mark == round.mark
    and grant.wanted == burst.wanted
    and grant.turn_ms == @depot.turn_ms
}

spec fn is_as_heard(round: Round) -> Bool {
  last Station.listen(_, listened, _) returned _ and round == listened
}

spec fn is_as_heard_since(round: Round, was: Round) -> Bool {
  if Station.listen called { is_as_heard(round) } else { round == was }
}

fn Station.listen(edit self, edit round: Round, time: Duration) fails Closed {
  claim round.has_plan_of(old round)
  claim if succeeds {
    any Clock.monotonic returned start {
      any Clock.monotonic returned now { now >= start + time }
    }
  }

  // Nothing that has arrived is taken for lost.
  claim after Gate.receive returned some(call) { Station.hear(call: call) called }
  claim if succeeds {
    any Gate.backlog returned calls {
      every call in calls { Station.hear(call: call) called }
    }
  }

  end = Clock.monotonic() + time
  while Clock.monotonic() < end {
    call = @gate.receive(end - Clock.monotonic()) else continue
    @hear(edit round, call)
    @pass_to_desk(call)
  }

  // If this machine was slow, what's still in the socket's buffer mustn't count as lost.
  backlog = @gate.backlog()
  for done, call in backlog {
    invariant every heard in backlog[..done] { Station.hear(call: heard) called }

    @hear(edit round, call)
    @pass_to_desk(call)
  }
}

// A burst hears only its own truck's chunks and answers, for its own round. A check takes its
// truck's answer for any round, since even a late one shows that the truck is here.
fn Station.hear(self, edit round: Round, call: Call) {
  claim round.has_plan_of(old round)
  claim every i, was in old round.bursts {
    if @admitted.get(was.bay)?.caller == call.caller {
      has_heard(round.bursts[i], was, round.number, call.body)
    } else {
      round.bursts[i] == was
    }
  }

  claim every i, was in old round.checks {
    is_its_answer = @admitted.get(was.bay)?.caller == call.caller and call.body is :answer(_, _)
    round.checks[i].has_answered == (was.has_answered or is_its_answer)
  }

  for edit burst in round.bursts {
    if @admitted.get(burst.bay)?.caller != call.caller { continue }
    match call.body {
      :chunk(number, slot, chunk) if number == u64(round.number) => {
        turn = @depot.turn_length()
        burst.hear_chunk(slot, chunk, stops_by: Clock.monotonic() - time_of_slot(slot, turn) + turn)
      }
      :answer(number, did_send) if number == u64(round.number) => burst.hear_answer(did_send)
      else => {}
    }
  }

  if call.body is not :answer(_, _) { return }
  for edit check in round.checks {
    if @admitted.get(check.bay)?.caller == call.caller { check.has_answered = true }
  }
}

spec fn has_heard(burst: Burst, was: Burst, round: Int, body: RequestBody) -> Bool {
  match body {
    :chunk(number, slot, chunk) if number == round => burst.follows_chunk(was, slot, chunk)
    :answer(number, did_send) if number == round => burst.follows_answer(was, did_send)
    else => burst == was
  }
}
