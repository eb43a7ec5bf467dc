// The depot's state and its rules. Nothing here waits or touches the network.
import /share/terms { Bay, Offer, Percent, Refusal, TurnMs, chunk_size, max_bays }
import ./line { Line }
import ./planner { Policy }
import ./radio_map { RadioMap }
import ./round { Burst, Check, Round }
import ./upload { Upload }

// A truck that's silent for this many of its turns in a row is taken to have driven off.
const max_silent_turns = 8

// Eight turns can be slow to come, so a truck that's past its departure goes by the clock too. Once
// it has been silent for so many turns' time, it's in every roll call, and later it's given up on.
const turns_until_checked = 20
const turns_until_given_up = 40

// The sizes of the files that are under way can add up to this much, since they're held in memory.
const max_held_bytes = 512 << 20

pub data Visit {
  upload: Upload,
  leaves: MonotonicTime,     // by its latest hello that was let in
  last_said: MonotonicTime,  // its departure by its latest hello, even if that was refused
  silent_turns: Size = 0,
  // the end of the last round that heard it
  heard_at: MonotonicTime = MonotonicTime.distant_past(),
}

// It's negative until the departure.
fn Visit.silence_since_departure(self, now: MonotonicTime) -> Duration {
  now - max(@last_said, @heard_at)
}

pub type Depot {
  policy: Policy,
  pub readonly turn_ms: TurnMs,
  last_call: Duration,  // how long before its departure a truck comes onto last call
  pub readonly map: RadioMap,
  pub readonly line: Line = Line.new(),
  pub readonly visits: Map<Bay, Visit> = Map(),
  set_aside: List<Upload> = [],  // unfinished uploads, in case their trucks return, oldest first
}
  // Every truck that has been admitted is in line.
  claim every bay: Bay { @visits.has(bay) == @line.has(bay) }

  // The files under way add up to at most 512 MiB.
  claim @visits.values().sum(visit => visit.upload.offer.size) <= 512 << 20

  // Nothing but the end of a round changes the map.
  claim every method except [end_round] { identical(@map, old @map) }

  // Only a round that's played counts toward a promise, and every new promise is for a turn soon.
  claim every method except [begin_round] { @line.round == old @line.round }
  claim every method { @line.promises_soon(old @line) }

pub fn Depot.new(
  policy: Policy,
  turn_ms: TurnMs,
  last_call: Duration,
  take map: RadioMap,
) -> Depot {
  claim identical(result.map, old map) and result.visits.is_empty()

  Depot { policy, turn_ms, last_call, map }
}

pub fn Depot.turn_length(self) -> Duration { Duration.from_ms(@turn_ms) }

// That bay is free, and the other trucks keep their uploads, their order and their promises.
pub spec fn Depot.has_freed_just(self, bay: Bay, earlier: Depot) -> Bool {
  @line.places == earlier.line.places.filter(place => place.bay != bay)
    and not @visits.has(bay)
    and every other: Bay {
      other == bay or @visits.get(other) == earlier.visits.get(other)
    }
}

pub fn Depot.visit(self, bay: Bay) -> read Visit {
  proved require @visits.has(bay)

  @visits[bay]
}

pub fn Depot.is_in_line(self, offer: Offer) -> Bool {
  @visits.any((_, visit) => visit.upload.offer == offer)
}

// How much of this file is held, whether it's under way or has been set aside.
pub fn Depot.percent_received(self, offer: Offer) -> Percent {
  for _, visit in @visits {
    if visit.upload.offer == offer { return visit.upload.percent_received() }
  }

  @set_aside.first_where(upload => upload.offer == offer)?.percent_received() else 0
}

// Puts a truck in line. If it has offered this file before, in any bay, the upload carries on.
pub fn Depot.admit(edit self, bay: Bay, offer: Offer, leaves: MonotonicTime) fails Refusal {
  claim if succeeds { @line.has(bay) }
  claim every at: Bay {
    if @visits.get(at) is some(visit) {
      if succeeds and at == bay {
        visit.upload.offer == offer
          and visit.leaves == leaves
          and visit.last_said == leaves
          and visit.silent_turns == 0
      } else {
        (old @visits).get(at) == visit
      }
    }
  }

  // A truck is refused only if another is in its bay, or if there's no room for its file.
  claim (fails Refusal.bay_taken)
    == ((old @visits).get(bay) is some(it) and it.upload.offer != offer)
  claim if fails {
    @line == old @line
      and (fails Refusal.bay_taken
        or @visits.values().sum(visit => visit.upload.offer.size) + offer.size > 512 << 20)
  }

  // Nobody loses their place to a newcomer, or by saying hello again.
  claim every place in old @line.places {
    @line.places.has(place)
      or (place.bay != bay
        and (old @visits).get(place.bay) is some(visit)
        and visit.upload.offer == offer)
  }

  if edit @visits.get(bay) is some(visit) {
    if visit.upload.offer != offer { fail :bay_taken }
    (visit.leaves, visit.last_said, visit.silent_turns) = (leaves, leaves, 0)
    return
  }

  if @bay_of(offer) is some(former_bay) {
    @set_aside_upload(former_bay)

    // A truck that moves has just freed the room that it needs.
    prove @bytes_under_way() + offer.size <= max_held_bytes
  }

  if @bytes_under_way() + offer.size > max_held_bytes { fail :busy }
  upload = match @set_aside.find_where(it => it.offer == offer) {
    some(at) => @set_aside.remove(at)
    none => Upload(offer)
  }

  @visits[bay] = Visit { upload, leaves, last_said: leaves }
  @line.join(bay)
  @trim_set_aside()
}

// A truck keeps its place if a later hello is refused, but what that said still limits its last
// call.
pub fn Depot.hear_departure(edit self, offer: Offer, leaves: MonotonicTime) {
  claim @line == old @line and every bay: Bay {
    if (old @visits).get(bay) is some(was) {
      @visits.get(bay) is some(visit)
        and visit == Visit { ..was, last_said: visit.last_said }
        and (visit.last_said == was.last_said or was.upload.offer == offer)
    } else {
      not @visits.has(bay)
    }
  }

  bay = @bay_of(offer) else return
  @visits[bay].last_said = leaves
}

fn Depot.bay_of(self, offer: Offer) -> Bay? {
  @visits.keys().first_where(bay => @visit(bay).upload.offer == offer)
}

// Frees a bay, and forgets its upload.
pub fn Depot.dismiss(edit self, bay: Bay) {
  claim @has_freed_just(bay, old self)

  _ = @visits.swap_remove(bay)
  @line.leave(bay)
}

// Frees a bay, and keeps its upload for as long as there's room.
pub fn Depot.set_aside_upload(edit self, bay: Bay) {
  claim @has_freed_just(bay, old self)
  claim @bytes_under_way()
    == (old self).bytes_under_way() - ((old @visits).get(bay)?.upload.offer.size else 0)

  if @visits.swap_remove(bay) is some(visit) { @set_aside.push(visit.upload) }
  @line.leave(bay)
  @trim_set_aside()
}

fn Depot.bytes_under_way(self) -> Int { @visits.map((_, visit) => visit.upload.offer.size).sum() }

fn Depot.trim_set_aside(edit self) {
  room = max_held_bytes - @bytes_under_way()
  while not @set_aside.is_empty()
      and (@set_aside.size > max_bays or @set_aside.sum(it => it.offer.size) > room) {
    _ = @set_aside.remove(0)
  }
}

pub fn Depot.is_finished(self, bay: Bay) -> Bool {
  @visits.get(bay) is some(visit) and visit.upload.is_complete()
}

// The bays that have nothing more to send. Each has to be freed before the next round begins.
pub fn Depot.finished_bays(self) -> List<Bay> {
  claim every bay: Bay { result.has(bay) == @is_finished(bay) }
  claim result.all_distinct(bay => bay)

  @line.bays().filter(bay => @is_finished(bay))
}

// The burst is of a truck that's here, and asks for nothing past the end of its file.
pub spec fn Depot.can_take(self, burst: Burst) -> Bool {
  @visits.get(burst.bay) is some(visit)
    and every index in burst.wanted { Int(index) * chunk_size < visit.upload.offer.size }
}

pub fn Depot.is_on_last_call(self, bay: Bay, now: MonotonicTime) -> Bool {
  // **A truck is on last call only while it's in line, and within that time before its departure.**
  claim result
    == (@visits.get(bay) is some(it)
      and every leaves in [it.leaves, it.last_said] { now < leaves and leaves - now <= @last_call })

  claim if result { @line.has(bay) and @last_call > 0s }

  visit = @visits.get(bay) else return false
  0s < visit.leaves - now <= @last_call and 0s < visit.last_said - now <= @last_call
}

// Returns none if no truck is waiting. Retests go by the wall clock, and departures by the steady
// one.
pub fn Depot.begin_round(edit self, now: Moment, steady_now: MonotonicTime) -> Round? {
  proved require every bay: Bay { not @is_finished(bay) }
  claim (result is none) == (old @visits).is_empty() and identical(@visits, old @visits)
  claim if result is some(round) {
    planner.is_safe(round.mark, round.bursts.map(burst => burst.bay), @map)
      and round.has_each_bay_once()
      and every burst in round.bursts { @can_take(burst) }
  }

  // The turn is the planner's choice among all the trucks that wait, so its claims hold here too.
  claim before planner.plan(line, waiting, _, map, policy, at) {
    line == old @line
      and identical(map, old @map)
      and policy == old @policy
      and at == now
      and every bay, _ in old @visits { waiting.has(bay) }
  }

  // It's given them in order of departure, and is told of just those that are on last call.
  claim before planner.plan(_, waiting, called, _, _, _) {
    (every i, bay in waiting {
      every earlier in waiting[..i] { (old @visits)[earlier].leaves <= (old @visits)[bay].leaves }
    }) and called == waiting.filter(bay => (old self).is_on_last_call(bay, steady_now))
  }

  claim if result is some(round) {
    any planner.plan returned turn {
      round.mark == turn.mark and round.bursts.map(burst => burst.bay) == turn.bays
    }
  }

  // Only those who had this turn lose their place in line, and they get a new one.
  claim if result is some(round) {
    @line.round == old @line.round + 1
      and @line.keeps_promises(old @line, round.bursts.map(burst => burst.bay))
      and @line.promises_soon(old @line)
  }

  // Every second round has a truck that leaves no later than any other.
  claim if result is some(round) { round.number == old @line.round }
  claim if result is some(round) and round.number % 2 == 1 {
    any burst in round.bursts {
      @visits.get(burst.bay) is some(favored)
        and every _, visit in @visits { favored.leaves <= visit.leaves }
    }
  }

  claim if result is some(round) {
    @checks_the_overdue(round.checks, round.bursts.map(burst => burst.bay), steady_now)
  }

  prove every bay, _ in @visits { @line.has(bay) }
  if @line.places.is_empty() { return none }

  // The sort is stable, so of two trucks that leave together, the one that has waited longer leads.
  by_departure = @line.bays().sorted_by(bay => @visit(bay).leaves)
  prove every bay, _ in @visits { by_departure.has(bay) }
  prove every bay in by_departure { @visits[by_departure[0]].leaves <= @visits[bay].leaves }
  last_call = by_departure.filter(bay => @is_on_last_call(bay, steady_now))
  turn = planner.plan(@line, by_departure, last_call, @map, @policy, now)
  number = @line.round
  @line.advance(turn.bays)

  bursts = turn.bays.map(bay => Burst { bay, wanted: @visit(bay).upload.wanted() })
  prove if number % 2 == 1 { bursts.any(burst => burst.bay == by_departure[0]) }
  prove every _, visit in @visits { @visits[by_departure[0]].leaves <= visit.leaves }
  Round { number, mark: turn.mark, bursts, checks: @checks(turn.bays, steady_now) }
}

fn Depot.checks(self, turn: [Bay], now: MonotonicTime) -> List<Check> {
  claim @checks_the_overdue(result, turn, now)

  overdue = @visits.keys().filter(bay => {
    @visit(bay).silence_since_departure(now) >= @turn_length() * turns_until_checked
  })

  overdue.filter(bay => not turn.has(bay)).map(bay => Check { bay })
}

// Each truck that has been silent for 20 turns' time past its departure has the turn or a check.
spec fn Depot.checks_the_overdue(self, checks: [Check], turn: [Bay], now: MonotonicTime) -> Bool {
  (every check in checks { @visits.has(check.bay) and not check.has_answered })
    and every bay, visit in @visits {
      turn.has(bay)
        or checks.any(check => check.bay == bay)
        or now - max(visit.last_said, visit.heard_at) < 1ms * @turn_ms * 20
    }
}

// A truck loses its place only if it was silent in this turn, and in the seven before.
spec fn Depot.keeps_all_but_the_silent(self, earlier: Depot, bursts: [Burst]) -> Bool {
  every place in earlier.line.places {
    @line.places.has(place)
      or (bursts.any(it => it.bay == place.bay and it.activity is :unknown)
        and earlier.visits.get(place.bay) is some(visit)
        and visit.silent_turns >= 7)
  }
}

// No truck is new, and none has another file or another time to leave.
spec fn Depot.has_same_trucks(self, earlier: Depot) -> Bool {
  every bay: Bay {
    if @visits.get(bay) is some(visit) {
      earlier.visits.get(bay) is some(was)
        and visit.upload.offer == was.upload.offer
        and visit.leaves == was.leaves
        and visit.last_said == was.last_said
    }
  }
}

// Each truck's count is of its silent turns in a row. When it was last heard is left to the roll.
spec fn Depot.counts_silence(self, earlier: Depot, bursts: [Burst]) -> Bool {
  every bay: Bay {
    if @visits.get(bay) is some(visit) {
      earlier.visits.get(bay) is some(was)
        and visit.heard_at == was.heard_at
        and (bursts.any(it => it.bay == bay) or visit.silent_turns == was.silent_turns)
        and every burst in bursts {
          if burst.bay == bay {
            visit.silent_turns == if burst.activity is :unknown { was.silent_turns + 1 } else { 0 }
          }
        }
    }
  }
}

// No truck may have been admitted or dismissed since the round began.
pub fn Depot.end_round(edit self, round: Round, now: Moment) {
  proved require round.has_each_bay_once() and every burst in round.bursts { @can_take(burst) }
  claim @keeps_all_but_the_silent(old self, round.bursts)
    and @counts_silence(old self, round.bursts)
  claim @has_same_trucks(old self)
  claim @map.follows_from(old @map, round.measurements())
  claim @map.differs_only_at(old @map, round.bursts.map(burst => burst.bay))

  // A pair is blamed only as one of them sends, and every other truck has said that it didn't.
  claim every a: Bay {
    every b: Bay {
      if @map.link(a, b) is :conflict(_) and (old @map).link(a, b) is not :conflict(_) {
        round.was_sent_by_just([a]) or round.was_sent_by_just([b])
      }
    }
  }

  // A conflict goes only in a round in which just those two bays sent.
  claim every a: Bay {
    every b: Bay {
      if (old @map).link(a, b) is :conflict(_) and @map.link(a, b) is not :conflict(_) {
        round.was_sent_by_just([a, b])
      }
    }
  }

  @map.learn(round.measurements(), now)
  spec learned = @map
  spec bays = round.bursts.map(burst => burst.bay)
  for done, burst in round.bursts {
    invariant @keeps_all_but_the_silent(old self, round.bursts[..done])
    invariant @counts_silence(old self, round.bursts[..done])
    invariant @has_same_trucks(old self)
    invariant every it in round.bursts[done..] { @visits.has(it.bay) }
    invariant @line.round == old @line.round
      and every place in @line.places { (old @line.places).has(place) }
    invariant @map.differs_only_at(old @map, bays)
    invariant identical(@map.links, learned.links)
    invariant every bay: Bay { @map.history(bay).alone == learned.history(bay).alone }

    prove every it in round.bursts[..done] { it.bay != burst.bay }
    spec uncounted = @map
    @map.count_turn(burst.bay, was_missed: burst.activity is not :sent)
    proof radio_map.differences_add_up(old @map, uncounted, @map, bays, [burst.bay], bays)
    edit visit = @visits[burst.bay]
    for slot, arrived in burst.arrived {
      if arrived is some(chunk) { visit.upload.put(burst.wanted[slot], chunk) }
    }

    if burst.activity is :unknown { visit.silent_turns += 1 } else { visit.silent_turns = 0 }
    if visit.silent_turns >= max_silent_turns { @set_aside_upload(burst.bay) }
  }
}

// **A truck that answers keeps its place, and so does one whose departure is still to come.** One
// that was asked and didn't answer loses it if 40 turns' time has passed since its departure, and
// since it was last heard.
spec fn Depot.drops_just_the_departed(
  self,
  earlier: Depot,
  round: Round,
  asked: [Bay],
  now: MonotonicTime,
) -> Bool {
  (every bay: Bay {
    if earlier.visits.get(bay) is some(was) {
      has_left = asked.has(bay)
        and not round.has_heard_from(bay)
        and now - was.last_said >= 1ms * earlier.turn_ms * 40
        and now - was.heard_at >= 1ms * earlier.turn_ms * 40
      @visits.has(bay) != has_left
        and if @visits.get(bay) is some(visit) {
          if asked.has(bay) and round.has_heard_from(bay) {
            visit.heard_at == now and visit.silent_turns == 0
          } else {
            visit == was
          }
        }
    }
  })
    and every place in earlier.line.places { @line.places.has(place) or not @visits.has(place.bay) }
}

// Frees the bays of the overdue trucks that have stopped answering. It follows `end_round`.
pub fn Depot.close_roll(edit self, round: Round, now: MonotonicTime) {
  claim @has_same_trucks(old self)
  claim @drops_just_the_departed(old self, round, round.roll(), now)

  roll = round.roll()
  for done, bay in roll {
    invariant @has_same_trucks(old self)
    invariant @drops_just_the_departed(old self, round, roll[..done], now)
    invariant @line.round == old @line.round
      and every place in @line.places { (old @line.places).has(place) }

    edit visit = @visits.get(bay) else continue
    if round.has_heard_from(bay) {
      (visit.heard_at, visit.silent_turns) = (now, 0)
    } else if visit.silence_since_departure(now) >= @turn_length() * turns_until_given_up {
      @set_aside_upload(bay)
    }
  }
}
