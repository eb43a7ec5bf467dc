// One truck's stay in a bay, and the two ways in which silence ends it.
//
// A truck loses its place when it's silent for eight of its turns in a row. Eight turns can be slow
// to come, so one that's overdue goes by the clock too. After some silence it's in every roll call,
// and after more it's taken to have driven off.
import ./upload { Upload }

const max_silent_turns = 8

fn silence_until_checked(turn: Duration) -> Duration { turn * 20 }

fn silence_until_given_up(turn: Duration) -> Duration { turn * 40 }

// The two departures differ only once a hello has been refused. A last call needs both to be near.
pub data Visit {
  upload: Upload,
  // orders the trucks, and is from its latest hello that was let in
  ranked_departure: MonotonicTime,
  overdue_at: MonotonicTime,  // the departure in its latest hello, even if that was refused
  silent_turns: Size = 0,
  // the end of the last round that heard it
  heard_at: MonotonicTime = MonotonicTime.distant_past(),
}

pub fn Visit.mark_heard(edit self, now: MonotonicTime) { (@heard_at, @silent_turns) = (now, 0) }

pub fn Visit.is_out_of_turns(self) -> Bool { @silent_turns >= max_silent_turns }

pub fn Visit.is_due_a_check(self, now: MonotonicTime, turn: Duration) -> Bool {
  @silence_while_overdue(now) >= silence_until_checked(turn)
}

pub fn Visit.has_driven_off(self, now: MonotonicTime, turn: Duration) -> Bool {
  claim result == @is_silent_and_overdue_for(turn * 40, now)

  @silence_while_overdue(now) >= silence_until_given_up(turn)
}

pub spec fn Visit.is_silent_and_overdue_for(self, time: Duration, now: MonotonicTime) -> Bool {
  now - @overdue_at >= time and now - @heard_at >= time
}

// It's negative until the departure.
fn Visit.silence_while_overdue(self, now: MonotonicTime) -> Duration {
  now - max(@overdue_at, @heard_at)
}
