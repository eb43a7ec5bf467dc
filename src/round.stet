// One round's turn as it happens: what each bay was asked for, and what has been heard from it.
import /share/terms { Bay, Chunk, Loss, Mark, Slot, burst_size }
import ./radio_map { Measurement }

pub data Round { number: Size, mark: Mark, bursts: List<Burst>, checks: List<Check> }

// An overdue truck that doesn't have the turn, but is in the roll call, to see if it's still here.
pub data Check { bay: Bay, has_answered: Bool = false }

// A bay that isn't heard may have been drowned, or may never have got its grant. Only its truck's
// answer to a roll call tells which.
pub type Activity = unknown | sent | did_not_send

pub data Burst {
  bay: Bay,
  wanted: [u16; burst_size],
  arrived: [Chunk?; burst_size] = [none; burst_size],
  activity: Activity = :unknown,
  stops_by: MonotonicTime? = none,  // when its truck's own turn ends, by the first chunk heard
}

// The chunk is in its slot and in no other, and shows that the bay sent.
pub spec fn Burst.follows_chunk(self, was: Burst, slot: Slot, chunk: Chunk) -> Bool {
  @bay == was.bay and @wanted == was.wanted and @activity is :sent and every i in 0..burst_size {
    @arrived[i] == if i == slot { some(chunk) } else { was.arrived[i] }
  }
}

// Only the first chunk says when the truck stops, so that no truck can keep a turn going.
pub fn Burst.hear_chunk(edit self, slot: Slot, take chunk: Chunk, stops_by: MonotonicTime) {
  claim @follows_chunk(old self, slot, old chunk)
  claim @stops_by == (old @stops_by else stops_by)

  @arrived[slot] = chunk
  @activity = :sent
  @stops_by = @stops_by else stops_by
}

// Returns none if no chunk has been heard, or if the last one has.
pub fn Burst.sending_until(self) -> MonotonicTime? {
  if @arrived[burst_size - 1] is none { @stops_by } else { none }
}

// The truck is believed, but can't take back a chunk that was heard, or an earlier answer.
pub spec fn Burst.follows_answer(self, was: Burst, did_send: Bool) -> Bool {
  if was.activity is not :unknown { return self == was }
  self == Burst { ..was, activity: if did_send { :sent } else { :did_not_send } }
}

pub fn Burst.hear_answer(edit self, did_send: Bool) {
  claim @follows_answer(old self, did_send)

  if @activity is :unknown {
    @activity = if did_send { :sent } else { :did_not_send }
  }
}

pub fn Burst.loss(self) -> Loss { @arrived.count(chunk => chunk is none) }

// The bay sent this burst, and its loss is the part of 32 that wasn't heard.
spec fn Burst.is_measured_as(self, measurement: Measurement) -> Bool {
  @activity is :sent
    and measurement.bay == @bay
    and measurement.loss == 32 - @arrived.count(chunk => chunk is not none)
}

// The bays that have the turn, and then those that are only checked.
pub fn Round.roll(self) -> List<Bay> {
  claim every bay: Bay { result.has(bay) == @has_in_roll(bay) }

  @bursts.map(burst => burst.bay) + @checks.map(it => it.bay)
}

pub spec fn Round.has_in_roll(self, bay: Bay) -> Bool {
  @bursts.any(burst => burst.bay == bay) or @checks.any(check => check.bay == bay)
}

pub spec fn Round.has_silent_turn(self, bay: Bay) -> Bool {
  @bursts.any(burst => burst.bay == bay and burst.activity is :unknown)
}

// The bays that have the turn, and whose trucks have neither been heard nor answered.
pub fn Round.silent_bays(self) -> List<Bay> {
  claim every bay: Bay { result.has(bay) == @has_silent_turn(bay) }
  claim if @has_each_bay_once() { result.all_distinct(bay => bay) }

  @bursts.filter(burst => burst.activity is :unknown).map(burst => burst.bay)
}

pub fn Round.has_heard_from(self, bay: Bay) -> Bool {
  @bursts.any(burst => burst.bay == bay and burst.activity is not :unknown)
    or @checks.any(check => check.bay == bay and check.has_answered)
}

pub fn Round.has_heard_from_all(self) -> Bool {
  @bursts.all(burst => burst.activity is not :unknown) and @checks.all(check => check.has_answered)
}

// How long it may be until every burst that has been heard is over. Returns none if they all are.
pub fn Round.time_left_on_air(self, now: MonotonicTime) -> Duration? {
  claim (result is none) == @is_quiet_by(now)

  end = try @bursts.filter_map(burst => burst.sending_until()).max()
  if now < end { end - now } else { none }
}

pub spec fn Round.is_quiet_by(self, now: MonotonicTime) -> Bool {
  every burst in @bursts {
    if burst.sending_until() is some(end) { end <= now }
  }
}

// The two differ only in what has been heard.
pub spec fn Round.has_plan_of(self, other: Round) -> Bool {
  @number == other.number
    and @mark == other.mark
    and @bursts.size == other.bursts.size
    and every i, burst in @bursts {
      burst.bay == other.bursts[i].bay and burst.wanted == other.bursts[i].wanted
    }
    and @checks.size == other.checks.size
    and every i, check in @checks { check.bay == other.checks[i].bay }
}

// These bays sent, and any other that had the turn has said that it didn't.
pub spec fn Round.was_sent_by_just(self, bays: [Bay]) -> Bool {
  (every bay in bays {
    @bursts.any(burst => burst.bay == bay and burst.activity is :sent)
  }) and every burst in @bursts { bays.has(burst.bay) or burst.activity is :did_not_send }
}

pub spec fn Round.has_each_bay_once(self) -> Bool { @bursts.all_distinct(burst => burst.bay) }

// Returns the losses of the bays that sent. If it isn't known who they were, the turn shows
// nothing: a bay that seems to have been alone, or with one partner, may have had more company.
pub fn Round.measurements(self) -> List<Measurement> {
  // No loss is made up, so a truck that never got its grant isn't taken to be drowned.
  claim every measurement in result {
    any burst in @bursts { burst.is_measured_as(measurement) }
  }

  // No sender is left out or counted twice, so a bay that seems to have been alone really was.
  claim if every burst in @bursts { burst.activity is not :unknown } {
    result.size == @bursts.count(burst => burst.activity is :sent) and every burst in @bursts {
      if burst.activity is :sent {
        any measurement in result { burst.is_measured_as(measurement) }
      }
    }
  } else {
    result.is_empty()
  }

  claim if @has_each_bay_once() { result.all_distinct(measurement => measurement.bay) }

  if @bursts.any(burst => burst.activity is :unknown) { return [] }

  senders = @bursts.filter(burst => burst.activity is :sent)
  senders.map(burst => Measurement { bay: burst.bay, loss: burst.loss() })
}
