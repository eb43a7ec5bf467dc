// The depot's state and its rules. Nothing here waits or touches the network.
import /share/terms { Bay, Offer, Refusal, max_bays }
import ./line { Line }
import ./planner { Policy }
import ./radio_map { RadioMap }
import ./round { Burst, Round }
import ./upload { Upload }

// A truck that's silent for this many of its turns in a row is taken to have driven off.
const max_silent_turns = 8

// The sizes of the files that are under way can add up to this much, since they're held in memory.
const max_held_bytes = 512 << 20

pub data Visit { upload: Upload, leaves: MonotonicTime, silent_turns: Size = 0 }

pub type Depot {
  policy: Policy,
  pub readonly map: RadioMap,
  pub readonly line: Line = Line.new(),
  pub readonly visits: Map<Bay, Visit> = Map(),
  set_aside: List<Upload> = [],  // unfinished uploads, in case their trucks return, oldest first
}
  // Every truck that has been admitted is in line.
  claim every bay: Bay { @visits.has(bay) == @line.has(bay) }

pub fn Depot.new(policy: Policy, take map: RadioMap) -> Depot { Depot { policy, map } }

pub fn Depot.visit(self, bay: Bay) -> read Visit {
  @visits.get(bay) else panic("every bay in line has a truck")
}

// Puts a truck in line. If it has offered this file before, in any bay, the upload carries on.
pub fn Depot.admit(edit self, bay: Bay, offer: Offer, leaves: MonotonicTime) fails Refusal {
  claim if succeeds { @line.has(bay) }

  // Nobody loses their place to a newcomer, or by saying hello again.
  claim every place in old @line.places {
    @line.places.has(place)
      or (place.bay != bay
        and (old @visits).get(place.bay) is some(visit)
        and visit.upload.offer == offer)
  }

  if edit @visits.get(bay) is some(visit) {
    if visit.upload.offer != offer { fail :bay_taken }
    (visit.leaves, visit.silent_turns) = (leaves, 0)
    return
  }

  if @visits.keys().first_where(it => @visit(it).upload.offer == offer) is some(former_bay) {
    @set_aside_upload(former_bay)
  }

  if @bytes_under_way() + offer.size > max_held_bytes { fail :busy }
  upload = match @set_aside.find_where(it => it.offer == offer) {
    some(at) => @set_aside.remove(at)
    none => Upload(offer)
  }

  @visits[bay] = Visit { upload, leaves }
  @line.join(bay)
  @trim_set_aside()
}

// Frees a bay, and forgets its upload.
pub fn Depot.dismiss(edit self, bay: Bay) {
  _ = @visits.swap_remove(bay)
  @line.leave(bay)
}

// Frees a bay, and keeps its upload for as long as there's room.
pub fn Depot.set_aside_upload(edit self, bay: Bay) {
  if @visits.swap_remove(bay) is some(visit) { @set_aside.push(visit.upload) }
  @line.leave(bay)
  @trim_set_aside()
}

fn Depot.bytes_under_way(self) -> Int { @visits.map((_, visit) => visit.upload.offer.size).sum() }

fn Depot.trim_set_aside(edit self) {
  room = max_held_bytes - @bytes_under_way()
  while not @set_aside.is_empty()
      and (@set_aside.size > max_bays or @set_aside.sum(it => it.offer.size) > room) {
    _ = @set_aside.remove(0)
  }
}

// The bays that have nothing more to send. Each has to be freed before the next round begins.
pub fn Depot.finished_bays(self) -> List<Bay> {
  @line.bays().filter(bay => @visit(bay).upload.is_complete())
}

// Returns none if no truck is waiting. Every finished bay must have been freed.
pub fn Depot.begin_round(edit self, now: Moment) -> Round? {
  claim (result is none) == (old @visits).is_empty()
  claim if result is some(round) {
    planner.is_safe(round.mark, round.bursts.map(burst => burst.bay), @map)
      and round.has_each_bay_once()
  }

  // Only those who had this turn lose their place in line, and they get a new one.
  claim if result is some(round) {
    @line.round == old @line.round + 1
      and @line.keeps_promises(old @line, round.bursts.map(burst => burst.bay))
      and @line.promises_soon(old @line)
  }

  // Every second round has a truck that leaves no later than any other.
  claim if result is some(round) { round.number == old @line.round }
  claim if result is some(round) and round.number % 2 == 1 {
    any burst in round.bursts {
      @visits.get(burst.bay) is some(favored)
        and every _, visit in @visits { favored.leaves <= visit.leaves }
    }
  }

  prove every bay, _ in @visits { @line.has(bay) }
  if @line.places.is_empty() { return none }

  // The sort is stable, so of two trucks that leave together, the one that has waited longer leads.
  by_departure = @line.bays().sorted_by(bay => @visit(bay).leaves)
  prove every bay, _ in @visits { by_departure.has(bay) }
  prove every bay in by_departure { @visits[by_departure[0]].leaves <= @visits[bay].leaves }
  turn = planner.plan(@line, by_departure, @map, @policy, now)
  number = @line.round
  @line.advance(turn.bays)

  bursts = turn.bays.map(bay => Burst { bay, wanted: @visit(bay).upload.wanted() })
  prove if number % 2 == 1 { bursts.any(burst => burst.bay == by_departure[0]) }
  prove every _, visit in @visits { @visits[by_departure[0]].leaves <= visit.leaves }
  Round { number, mark: turn.mark, bursts }
}

spec fn Depot.keeps_all_but_the_silent(self, before: Line, round: Round) -> Bool {
  every place in before.places {
    @line.places.has(place)
      or round.bursts.any(it => it.bay == place.bay and it.activity is :unknown)
  }
}

// No truck may have been admitted or dismissed since the round began.
pub fn Depot.end_round(edit self, round: Round, now: Moment) {
  claim @keeps_all_but_the_silent(old @line, round)
  claim @map.follows_from(old @map, round.measurements())

  // A pair is blamed only as one of them sends, and every other truck has said that it didn't.
  claim every a: Bay {
    every b: Bay {
      if @map.link(a, b) is :conflict(_) and (old @map).link(a, b) is not :conflict(_) {
        round.was_sent_by_just([a]) or round.was_sent_by_just([b])
      }
    }
  }

  // A conflict goes only in a round in which just those two bays sent.
  claim every a: Bay {
    every b: Bay {
      if (old @map).link(a, b) is :conflict(_) and @map.link(a, b) is not :conflict(_) {
        round.was_sent_by_just([a, b])
      }
    }
  }

  @map.learn(round.measurements(), now)
  spec learned = @map
  for burst in round.bursts {
    invariant @keeps_all_but_the_silent(old @line, round)
    invariant identical(@map.links, learned.links)
    invariant every bay: Bay { @map.history(bay).alone == learned.history(bay).alone }

    @map.count_turn(burst.bay, was_missed: burst.activity is not :sent)
    edit visit = @visits.get(burst.bay) else panic("a truck stays until its round ends")
    for slot, arrived in burst.arrived {
      if arrived is some(chunk) { visit.upload.put(burst.wanted[slot], chunk) }
    }

    if burst.activity is :unknown { visit.silent_turns += 1 } else { visit.silent_turns = 0 }
    if visit.silent_turns >= max_silent_turns { @set_aside_upload(burst.bay) }
  }
}
