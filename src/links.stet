// What's known about one pair of bays, and how each turn changes it.
//
// A loss in company only raises a suspicion. The pair then takes turns with nobody else, and after
// each of them the victim takes one alone, as a control. The pair conflicts only if the victim was
// drowned every time, as judged by controls that came afterward as well as before.
import /share/terms { Bay, Loss }
import ./history { History }

pub const strikes_to_convict = 3
pub const clean_retests_to_clear = 2

pub type Link = untested | compatible | suspect(Suspicion) | conflict(Conflict)

pub data Suspicion {
  victim: Bay,
  least_loss: Loss,      // the victim's, in the turns that it has shared since the suspicion began
  strikes: Size,         // how many of those turns had just the two bays
  awaits_control: Bool,  // whether the victim has yet to send alone since the last of them
}

pub data Conflict { tested_at: Moment, clean_retests: Size = 0 }

// How one bay fared in a shared turn.
pub data Side { bay: Bay, loss: Loss, is_drowned: Bool }

fn suspect(victim: Side, strikes: Size) -> Link {
  :suspect(Suspicion { victim: victim.bay, least_loss: victim.loss, strikes, awaits_control: true })
}

// After a turn that the pair had to itself.
pub fn Link.after_pair_turn(self, a: Side, b: Side, now: Moment) -> Link {
  match self {
    :conflict(conflict) => conflict.after_retest(a.is_drowned or b.is_drowned, now)
    :suspect(suspicion) if a.bay == suspicion.victim and a.is_drowned => suspicion.after_strike(a)
    :suspect(suspicion) if b.bay == suspicion.victim and b.is_drowned => suspicion.after_strike(b)
    :untested | :compatible | :suspect(_) => {
      if a.is_drowned { suspect(a, 1) } else if b.is_drowned { suspect(b, 1) } else { :compatible }
    }
  }
}

fn Conflict.after_retest(self, was_drowned: Bool, now: Moment) -> Link {
  clean_retests = if was_drowned { 0 } else { @clean_retests + 1 }
  if clean_retests >= clean_retests_to_clear { return :compatible }
  :conflict(Conflict { tested_at: now, clean_retests })
}

// Two strikes with no control between them count as one, since they may be one long fade.
fn Suspicion.after_strike(self, victim: Side) -> Link {
  var next = Suspicion { ..self, least_loss: min(@least_loss, victim.loss), awaits_control: true }
  if not @awaits_control { next.strikes += 1 }
  :suspect(next)
}

// After a turn with other bays too. `accuser` is the one of the pair, if either, whose loss is most
// likely the other's doing.
pub fn Link.after_group_turn(self, a: Side, b: Side, accuser: Side?) -> Link {
  if self is :suspect(_) | :conflict(_) { return self }
  if accuser is some(victim) { return suspect(victim, 0) }
  if a.is_drowned or b.is_drowned { self } else { :compatible }
}

// After a turn that one of the pair had alone, which `history` includes.
pub fn Link.after_turn_alone(self, bay: Bay, history: History, now: Moment) -> Link {
  :suspect(suspicion) = self else return self
  if suspicion.victim != bay { return self }
  if not history.is_drowned(suspicion.least_loss) { return :untested }
  if suspicion.strikes >= strikes_to_convict { return :conflict(Conflict { tested_at: now }) }
  :suspect(Suspicion { ..suspicion, awaits_control: false })
}

// A retest that went well is repeated at once. So is one that the clock puts in the future.
pub fn Conflict.is_due_a_retest(self, now: Moment, interval: Duration) -> Bool {
  @clean_retests > 0 or now < @tested_at or now - @tested_at >= interval
}
