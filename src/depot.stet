// The depot's state and its rules. Nothing here waits or touches the network.
part depot/roll

import /share/terms { Bay, Offer, Percent, Refusal, TurnMs, chunk_size, max_bays }
import ./line { Line }
import ./planner { Policy }
import ./radio_map { RadioMap }
import ./round { Burst, Check, Round }
import ./upload { Upload }
import ./visit { Visit }

// The sizes of the files that are under way can add up to this much, since they're held in memory.
const max_held_bytes = 512 << 20

pub type Depot {
  policy: Policy,
  pub readonly turn_ms: TurnMs,
  last_call: Duration,  // how long before its departure a truck comes onto last call
  pub readonly map: RadioMap,
  pub readonly line: Line = Line.new(),
  pub readonly visits: Map<Bay, Visit> = Map(),
  set_aside: List<Upload> = [],  // unfinished uploads, in case their trucks return, oldest first
}
  // Every truck that has been admitted is in line.
  claim every bay: Bay { @visits.has(bay) == @line.has(bay) }

  // The files under way add up to at most 512 MiB.
  claim @visits.values().sum(visit => visit.upload.offer.size) <= 512 << 20

  // Nothing but the end of a round changes the map.
  claim every method except [end_round] { identical(@map, old @map) }

  // Only a round that's played counts toward a promise, and every new promise is for a turn soon.
  claim every method except [begin_round] { @line.round == old @line.round }
  claim every method { @line.promises_soon(old @line) }

pub fn Depot.new(
  policy: Policy,
  turn_ms: TurnMs,
  last_call: Duration,
  take map: RadioMap,
) -> Depot {
  claim identical(result.map, old map) and result.visits.is_empty()

  Depot { policy, turn_ms, last_call, map }
}

pub fn Depot.turn_length(self) -> Duration { Duration.from_ms(@turn_ms) }

// That bay is free, and the other trucks keep their uploads, their order and their promises.
pub spec fn Depot.has_freed_just(self, bay: Bay, earlier: Depot) -> Bool {
  @line.places == earlier.line.places.filter(place => place.bay != bay)
    and not @visits.has(bay)
    and every other: Bay {
      other == bay or @visits.get(other) == earlier.visits.get(other)
    }
}

pub fn Depot.visit(self, bay: Bay) -> read Visit {
  proved require @visits.has(bay)

  @visits[bay]
}

pub fn Depot.is_in_line(self, offer: Offer) -> Bool {
  @visits.any((_, visit) => visit.upload.offer == offer)
}

// How much of this file is held, whether it's under way or has been set aside.
pub fn Depot.percent_received(self, offer: Offer) -> Percent {
  for _, visit in @visits {
    if visit.upload.offer == offer { return visit.upload.percent_received() }
  }

  @set_aside.first_where(upload => upload.offer == offer)?.percent_received() else 0
}

// Puts a truck in line. If it has offered this file before, in any bay, the upload carries on.
pub fn Depot.admit(edit self, bay: Bay, offer: Offer, leaves: MonotonicTime) fails Refusal {
  claim if succeeds { @line.has(bay) }
  claim every at: Bay {
    if @visits.get(at) is some(visit) {
      if succeeds and at == bay {
        visit.upload.offer == offer
          and visit.ranked_departure == leaves
          and visit.overdue_at == leaves
          and visit.silent_turns == 0
      } else {
        (old @visits).get(at) == visit
      }
    }
  }

  // A truck is refused only if another is in its bay, or if there's no room for its file.
  claim (fails Refusal.bay_taken)
    == ((old @visits).get(bay) is some(it) and it.upload.offer != offer)
  claim if fails {
    @line == old @line
      and (fails Refusal.bay_taken
        or @visits.values().sum(visit => visit.upload.offer.size) + offer.size > 512 << 20)
  }

  // Nobody loses their place to a newcomer, or by saying hello again.
  claim every place in old @line.places {
    @line.places.has(place)
      or (place.bay != bay
        and (old @visits).get(place.bay) is some(visit)
        and visit.upload.offer == offer)
  }

  if edit @visits.get(bay) is some(visit) {
    if visit.upload.offer != offer { fail :bay_taken }
    (visit.ranked_departure, visit.overdue_at, visit.silent_turns) = (leaves, leaves, 0)
    return
  }

  if @bay_of(offer) is some(former_bay) {
    @set_aside_upload(former_bay)

    // A truck that moves has just freed the room that it needs.
    prove @bytes_under_way() + offer.size <= max_held_bytes
  }

  if @bytes_under_way() + offer.size > max_held_bytes { fail :busy }
  upload = match @set_aside.find_where(it => it.offer == offer) {
    some(at) => @set_aside.remove(at)
    none => Upload(offer)
  }

  @visits[bay] = Visit { upload, ranked_departure: leaves, overdue_at: leaves }
  @line.join(bay)
  @trim_set_aside()
}

// A truck keeps its place if a later hello is refused, but what that said still limits its last
// call, and says when it's overdue.
pub fn Depot.hear_departure(edit self, offer: Offer, leaves: MonotonicTime) {
  claim @line == old @line and every bay: Bay {
    if (old @visits).get(bay) is some(was) {
      @visits.get(bay) is some(visit)
        and visit == Visit { ..was, overdue_at: visit.overdue_at }
        and (visit.overdue_at == was.overdue_at or was.upload.offer == offer)
    } else {
      not @visits.has(bay)
    }
  }

  bay = @bay_of(offer) else return
  @visits[bay].overdue_at = leaves
}

fn Depot.bay_of(self, offer: Offer) -> Bay? {
  @visits.keys().first_where(bay => @visit(bay).upload.offer == offer)
}

// Frees a bay, and forgets its upload.
pub fn Depot.dismiss(edit self, bay: Bay) {
  claim @has_freed_just(bay, old self)

  _ = @visits.swap_remove(bay)
  @line.leave(bay)
}

// Frees a bay, and keeps its upload for as long as there's room.
pub fn Depot.set_aside_upload(edit self, bay: Bay) {
  claim @has_freed_just(bay, old self)
  claim @bytes_under_way()
    == (old self).bytes_under_way() - ((old @visits).get(bay)?.upload.offer.size else 0)

  if @visits.swap_remove(bay) is some(visit) { @set_aside.push(visit.upload) }
  @line.leave(bay)
  @trim_set_aside()
}

fn Depot.bytes_under_way(self) -> Int { @visits.map((_, visit) => visit.upload.offer.size).sum() }

fn Depot.trim_set_aside(edit self) {
  room = max_held_bytes - @bytes_under_way()
  while not @set_aside.is_empty()
      and (@set_aside.size > max_bays or @set_aside.sum(it => it.offer.size) > room) {
    _ = @set_aside.remove(0)
  }
}

pub fn Depot.is_finished(self, bay: Bay) -> Bool {
  @visits.get(bay) is some(visit) and visit.upload.is_complete()
}

// The bays that have nothing more to send. Each has to be freed before the next round begins.
pub fn Depot.finished_bays(self) -> List<Bay> {
  claim every bay: Bay { result.has(bay) == @is_finished(bay) }
  claim result.all_distinct(bay => bay)

  @line.bays().filter(bay => @is_finished(bay))
}

// The burst is of a truck that's here, and asks for nothing past the end of its file.
pub spec fn Depot.can_take(self, burst: Burst) -> Bool {
  @visits.get(burst.bay) is some(visit)
    and every index in burst.wanted { Int(index) * chunk_size < visit.upload.offer.size }
}

pub fn Depot.is_on_last_call(self, bay: Bay, now: MonotonicTime) -> Bool {
  // **A truck is on last call only while it's in line, and within that time before its departure.**
  claim result
    == (@visits.get(bay) is some(it) and every leaves in [it.ranked_departure, it.overdue_at] {
      now < leaves and leaves - now <= @last_call
    })

  claim if result { @line.has(bay) and @last_call > 0s }

  visit = @visits.get(bay) else return false
  0s < visit.ranked_departure - now <= @last_call and 0s < visit.overdue_at - now <= @last_call
}

// Returns none if no truck is waiting. Retests go by the wall clock, and departures by the steady
// one.
pub fn Depot.begin_round(edit self, now: Moment, steady_now: MonotonicTime) -> Round? {
  proved require every bay: Bay { not @is_finished(bay) }
  claim (result is none) == (old @visits).is_empty() and identical(@visits, old @visits)
  claim if result is some(round) {
    planner.is_safe(round.mark, round.bursts.map(burst => burst.bay), @map)
      and round.has_each_bay_once()
      and every burst in round.bursts { @can_take(burst) }
  }

  // The turn is the planner's choice among all the trucks that wait, so its claims hold here too.
  claim before planner.plan(line, waiting, _, map, policy, at) {
    line == old @line
      and identical(map, old @map)
      and policy == old @policy
      and at == now
      and every bay, _ in old @visits { waiting.has(bay) }
  }

  // It's given them in order of departure, and is told of just those that are on last call.
  claim before planner.plan(_, waiting, called, _, _, _) {
    (every i, bay in waiting {
      every earlier in waiting[..i] {
        (old @visits)[earlier].ranked_departure <= (old @visits)[bay].ranked_departure
      }
    }) and called == waiting.filter(bay => (old self).is_on_last_call(bay, steady_now))
  }

  claim if result is some(round) {
    any planner.plan returned turn {
      round.mark == turn.mark and round.bursts.map(burst => burst.bay) == turn.bays
    }
  }

  // Only those who had this turn lose their place in line, and they get a new one.
  claim if result is some(round) {
    @line.round == old @line.round + 1
      and @line.keeps_promises(old @line, round.bursts.map(burst => burst.bay))
      and @line.promises_soon(old @line)
  }

  // Every second round has a truck that leaves no later than any other.
  claim if result is some(round) { round.number == old @line.round }
  claim if result is some(round) and round.number % 2 == 1 {
    any burst in round.bursts {
      @visits.get(burst.bay) is some(favored)
        and every _, visit in @visits { favored.ranked_departure <= visit.ranked_departure }
    }
  }

  claim if result is some(round) {
    @checks_the_overdue(round.checks, round.bursts.map(burst => burst.bay), steady_now)
  }

  prove every bay, _ in @visits { @line.has(bay) }
  if @line.places.is_empty() { return none }

  // The sort is stable, so of two trucks that leave together, the one that has waited longer leads.
  by_departure = @line.bays().sorted_by(bay => @visit(bay).ranked_departure)
  prove every bay, _ in @visits { by_departure.has(bay) }
  prove every bay in by_departure {
    @visits[by_departure[0]].ranked_departure <= @visits[bay].ranked_departure
  }

  last_call = by_departure.filter(bay => @is_on_last_call(bay, steady_now))
  turn = planner.plan(@line, by_departure, last_call, @map, @policy, now)
  number = @line.round
  @line.advance(turn.bays)

  bursts = turn.bays.map(bay => Burst { bay, wanted: @visit(bay).upload.wanted() })
  prove if number % 2 == 1 { bursts.any(burst => burst.bay == by_departure[0]) }
  prove every _, visit in @visits {
    @visits[by_departure[0]].ranked_departure <= visit.ranked_departure
  }

  Round { number, mark: turn.mark, bursts, checks: @checks(turn.bays, steady_now) }
}

// No truck is new, and none has another file or another time to leave.
spec fn Depot.has_same_trucks(self, earlier: Depot) -> Bool {
  every bay: Bay {
    if @visits.get(bay) is some(visit) {
      earlier.visits.get(bay) is some(was)
        and visit.upload.offer == was.upload.offer
        and visit.ranked_departure == was.ranked_departure
        and visit.overdue_at == was.overdue_at
    }
  }
}

// Learns from the round, keeps its chunks and closes its roll. No truck may have been admitted or
// dismissed since it began.
pub fn Depot.end_round(edit self, round: Round, now: Moment, steady_now: MonotonicTime) {
  proved require round.has_each_bay_once() and every burst in round.bursts { @can_take(burst) }
  proved require every check in round.checks { @visits.has(check.bay) }
  claim @drops_just_the_silent(old self, round, steady_now)
    and @counts_silence(old self, round, steady_now)
  claim @has_same_trucks(old self)
  claim @map.follows_from(old @map, round.measurements())
  claim @map.differs_only_at(old @map, round.bursts.map(burst => burst.bay))

  // A pair is blamed only as one of them sends, and every other truck has said that it didn't.
  claim every a: Bay {
    every b: Bay {
      if @map.link(a, b) is :conflict(_) and (old @map).link(a, b) is not :conflict(_) {
        round.was_sent_by_just([a]) or round.was_sent_by_just([b])
      }
    }
  }

  // A conflict goes only in a round in which just those two bays sent.
  claim every a: Bay {
    every b: Bay {
      if (old @map).link(a, b) is :conflict(_) and @map.link(a, b) is not :conflict(_) {
        round.was_sent_by_just([a, b])
      }
    }
  }

  @map.learn(round.measurements(), now)
  spec learned = @map
  spec bays = round.bursts.map(burst => burst.bay)
  for burst in round.bursts {
    invariant @has_same_trucks(old self)
    invariant every bay: Bay {
      if (old @visits).get(bay) is some(was) {
        @visits.get(bay) is some(visit)
          and visit.heard_at == was.heard_at
          and visit.silent_turns == was.silent_turns
      }
    }

    invariant @map.differs_only_at(old @map, bays)
    invariant identical(@map.links, learned.links)
    invariant every bay: Bay { @map.history(bay).alone == learned.history(bay).alone }

    spec uncounted = @map
    @map.count_turn(burst.bay, was_missed: burst.activity is not :sent)
    proof radio_map.differences_add_up(old @map, uncounted, @map, bays, [burst.bay], bays)
    edit visit = @visits[burst.bay]
    for slot, arrived in burst.arrived {
      if arrived is some(chunk) { visit.upload.put(burst.wanted[slot], chunk) }
    }
  }

  @close_roll(round, steady_now)
}
