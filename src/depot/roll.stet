// Who is in a round's roll call, and who loses a place for being silent in it.
part of depot

// The overdue trucks that have to answer, though they don't have the turn.
fn Depot.checks(self, turn: [Bay], now: MonotonicTime) -> List<Check> {
  claim @checks_the_overdue(result, turn, now)

  overdue = @visits.keys().filter(bay => @visit(bay).is_due_a_check(now, @turn_length()))
  overdue.filter(bay => not turn.has(bay)).map(bay => Check { bay })
}

// Each truck that has been silent for 20 turns' time past its departure has the turn or a check.
spec fn Depot.checks_the_overdue(self, checks: [Check], turn: [Bay], now: MonotonicTime) -> Bool {
  (every check in checks { @visits.has(check.bay) and not check.has_answered })
    and every bay, visit in @visits {
      turn.has(bay)
        or checks.any(check => check.bay == bay)
        or now - max(visit.overdue_at, visit.heard_at) < 1ms * @turn_ms * 20
    }
}

// **A truck that's heard keeps its place, and so does one that wasn't asked.** A silent one loses
// it if this was its eighth silent turn in a row, or if 40 turns' time has passed both since its
// departure and since it was last heard.
spec fn Depot.drops_just_the_silent(
  self,
  earlier: Depot,
  round: Round,
  now: MonotonicTime,
) -> Bool {
  (every bay: Bay {
    if earlier.visits.get(bay) is some(was) {
      is_out_of_turns = round.has_silent_turn(bay) and was.silent_turns >= 7
      has_driven_off =
        round.has_in_roll(bay) and was.is_silent_and_overdue_for(1ms * earlier.turn_ms * 40, now)
      @visits.has(bay) == (round.has_heard_from(bay) or not (is_out_of_turns or has_driven_off))
    }
  })
    and every place in earlier.line.places { @line.places.has(place) or not @visits.has(place.bay) }
}

// Each truck's count is of its own silent turns since it was last heard.
spec fn Depot.counts_silence(self, earlier: Depot, round: Round, now: MonotonicTime) -> Bool {
  every bay: Bay {
    if @visits.get(bay) is some(visit) {
      earlier.visits.get(bay) is some(was)
        and if round.has_heard_from(bay) {
          visit.heard_at == now and visit.silent_turns == 0
        } else {
          visit.heard_at == was.heard_at
            and visit.silent_turns == was.silent_turns + Int(round.has_silent_turn(bay))
        }
    }
  }
}

// Records who was heard, and frees the bays of those that have been silent for too long.
fn Depot.close_roll(edit self, round: Round, now: MonotonicTime) {
  proved require round.has_each_bay_once() and @has_all_of(round)
  claim @drops_just_the_silent(old self, round, now) and @counts_silence(old self, round, now)
  claim @has_same_trucks(old self) and @has_same_uploads(old self)

  @count_silence(round, now)
  @set_aside_each(@bays_to_free(round, now))
}

// A bay may be listed twice. Of the uploads that are set aside, the first is forgotten first.
fn Depot.bays_to_free(self, round: Round, now: MonotonicTime) -> List<Bay> {
  claim every bay: Bay {
    result.has(bay)
      == (@visits.get(bay) is some(visit)
        and ((round.has_silent_turn(bay) and visit.silent_turns >= 8)
          or (round.has_in_roll(bay)
            and visit.is_silent_and_overdue_for(1ms * @turn_ms * 40, now))))
  }

  turn = @turn_length()
  out_of_turns =
    round.silent_bays().filter(bay => @visits.get(bay) is some(it) and it.is_out_of_turns())
  driven_off =
    round.roll().filter(bay => @visits.get(bay) is some(it) and it.has_driven_off(now, turn))
  out_of_turns + driven_off
}

fn Depot.count_silence(edit self, round: Round, now: MonotonicTime) {
  proved require round.has_each_bay_once() and @has_all_of(round)
  claim @counts_silence(old self, round, now) and @line == old @line
  claim every bay: Bay { @visits.has(bay) == (old @visits).has(bay) }
  claim @has_same_trucks(old self) and @has_same_uploads(old self)

  silent = round.silent_bays()
  for done, bay in silent {
    invariant @has_counted(old self, silent[..done], [], round, now)

    prove not silent[..done].has(bay)
    @visits[bay].silent_turns += 1
  }

  roll = round.roll()
  for done, bay in roll {
    invariant @has_counted(old self, silent, roll[..done], round, now)

    if round.has_heard_from(bay) { @visits[bay].mark_heard(now) }
  }
}

// `counts_silence`, partway through.
spec fn Depot.has_counted(
  self,
  earlier: Depot,
  silent: [Bay],
  called: [Bay],
  round: Round,
  now: MonotonicTime,
) -> Bool {
  every bay: Bay {
    if earlier.visits.get(bay) is some(was) {
      @visits.get(bay) is some(visit)
        and visit == Visit { ..was, heard_at: visit.heard_at, silent_turns: visit.silent_turns }
        and if called.has(bay) and round.has_heard_from(bay) {
          visit.heard_at == now and visit.silent_turns == 0
        } else {
          visit.heard_at == was.heard_at
            and visit.silent_turns == was.silent_turns + Int(silent.has(bay))
        }
    } else {
      not @visits.has(bay)
    }
  }
}

fn Depot.set_aside_each(edit self, bays: [Bay]) {
  claim every bay: Bay {
    @visits.get(bay) == if bays.has(bay) { none } else { (old @visits).get(bay) }
  }

  claim every place in old @line.places { @line.places.has(place) or bays.has(place.bay) }

  for done, bay in bays {
    invariant every it: Bay {
      @visits.get(it) == if bays[..done].has(it) { none } else { (old @visits).get(it) }
    }

    @set_aside_upload(bay)
  }
}

spec fn Depot.has_same_uploads(self, earlier: Depot) -> Bool {
  every bay: Bay {
    if @visits.get(bay) is some(visit) { earlier.visits.get(bay)?.upload == visit.upload }
  }
}

spec fn Depot.has_all_of(self, round: Round) -> Bool {
  every bay: Bay { @visits.has(bay) or not round.has_in_roll(bay) }
}
