// What's known about one pair of bays, and how each turn changes it.
//
// A loss in company only raises a suspicion. The pair then takes turns with nobody else, and after
// each of them the victim takes one alone, as a control. The pair conflicts only if the victim was
// drowned every time, as judged by controls that came afterward as well as before.
// That can still be bad luck, so it's retested early if the victim later loses as much alone.
//
// A bay that has faded alone can't be found to be drowned. If it keeps losing in company all the
// same, it's kept apart from that company, which blames nobody and counts toward no conflict.
import server/store
import /share/terms { Bay, Loss }
import ./history { History, margin }

pub const strikes_to_convict = 3
pub const clean_retests_to_clear = 2

pub type Link = untested | compatible | suspect(Suspicion) | conflict(Conflict) | apart(Separation)

pub data Suspicion {
  victim: Bay,
  least_loss: Loss,      // the victim's, in the turns that it has shared since the suspicion began
  strikes: Size,         // how many of those turns had just the two bays
  awaits_control: Bool,  // whether the victim has yet to send alone since the last of them
}

pub data Separation {
  victim: Bay,
  loss: Loss,            // the victim's, in the last turn that the two shared
  awaits_control: Bool,  // whether the victim has yet to send alone since then
}

pub data Conflict {
  tested_at: Moment,
  clean_retests: Size = 0,
  // What it rests on, for each of the pair at most. Earlier releases saved none.
  evidence: (Evidence?, Evidence?) = (none, none),
  is_in_doubt: Bool = false,  // whether anything has undercut the evidence since `tested_at`
}

pub Conflict is store.Row {
  version = 2

  // A bay may have lost everything in a retest that version 1 called clean, so that's done again.
  fn upgrade(take old: ConflictV1) -> Conflict {
    is_in_doubt = old.is_in_doubt or old.clean_retests > 0
    Conflict { tested_at: old.tested_at, clean_retests: 0, evidence: old.evidence, is_in_doubt }
  }
}

// Its retests were judged by each bay's worst turn alone.
data ConflictV1 {
  tested_at: Moment,
  clean_retests: Size = 0,
  evidence: (Evidence?, Evidence?) = (none, none),
  is_in_doubt: Bool = false,
}

pub ConflictV1 is store.Row

// The least that a bay lost in the turns that showed it to be drowned.
pub data Evidence { victim: Bay, least_loss: Loss }

// How one bay fared in a shared turn.
pub data Side {
  bay: Bay,
  loss: Loss,
  is_drowned: Bool,          // by the worst of its recent turns alone
  is_far_above_usual: Bool,  // by the middle one
  keeps_losing: Bool,
}

fn suspect(victim: Side, strikes: Size) -> Link {
  :suspect(Suspicion { victim: victim.bay, least_loss: victim.loss, strikes, awaits_control: true })
}

// After a turn that the pair had to itself.
pub fn Link.after_pair_turn(self, a: Side, b: Side, now: Moment) -> Link {
  match self {
    :conflict(conflict) => conflict.after_retest(a, b, now)
    :suspect(suspicion) if a.bay == suspicion.victim and a.is_drowned => suspicion.after_strike(a)
    :suspect(suspicion) if b.bay == suspicion.victim and b.is_drowned => suspicion.after_strike(b)
    :untested | :compatible | :suspect(_) | :apart(_) => {
      if a.is_drowned { return suspect(a, 1) }
      if b.is_drowned { return suspect(b, 1) }
      @separation(a) else @separation(b) else :compatible
    }
  }
}

// A bay that keeps losing is kept from its company, and then one bad turn is enough to stay so.
// One that's drowned has its suspects, and needs no more.
fn Link.separation(self, side: Side) -> Link? {
  is_apart = self is :apart(it) and it.victim == side.bay
  is_losing = if is_apart { side.is_far_above_usual } else { side.keeps_losing }
  if side.is_drowned or not is_losing { return none }
  :apart(Separation { victim: side.bay, loss: side.loss, awaits_control: true })
}

// A retest goes by the usual loss, so that one fade alone can't clear a real conflict.
fn Conflict.after_retest(self, a: Side, b: Side, now: Moment) -> Link {
  is_bad = a.is_far_above_usual or b.is_far_above_usual
  clean_retests = if is_bad { 0 } else { @clean_retests + 1 }
  if clean_retests >= clean_retests_to_clear { return :compatible }
  evidence = (@evidence_after(a), @evidence_after(b))
  :conflict(Conflict { tested_at: now, clean_retests, evidence, is_in_doubt: false })
}

// A bad retest shows the conflict again, whichever bay it was found by.
fn Conflict.evidence_after(self, side: Side) -> Evidence? {
  least_loss = match @least_loss(side.bay) {
    some(least) => if side.is_far_above_usual { min(least, side.loss) } else { least }
    none => if side.is_far_above_usual { side.loss } else { return none }
  }

  Evidence { victim: side.bay, least_loss }
}

// Returns none if the conflict doesn't rest on this bay's losses.
pub fn Conflict.least_loss(self, bay: Bay) -> Loss? {
  if @evidence.0 is some(it) and it.victim == bay { return it.least_loss }
  if @evidence.1 is some(it) and it.victim == bay { return it.least_loss }
  none
}

// Two strikes with no control between them count as one, since they may be one long fade.
fn Suspicion.after_strike(self, victim: Side) -> Link {
  var next = Suspicion { ..self, least_loss: min(@least_loss, victim.loss), awaits_control: true }
  if not @awaits_control { next.strikes += 1 }
  :suspect(next)
}

// After a turn with other bays too. `accuser` is the one of the pair, if either, whose loss is most
// likely the other's doing.
pub fn Link.after_group_turn(self, a: Side, b: Side, accuser: Side?) -> Link {
  if self is :suspect(_) | :conflict(_) | :apart(_) { return self }
  if accuser is some(victim) { return suspect(victim, 0) }
  if (@separation(a) else @separation(b)) is some(apart) { return apart }
  if a.is_drowned or b.is_drowned { self } else { :compatible }
}

// After a turn that one of the pair had alone, which `history` includes.
pub fn Link.after_turn_alone(self, bay: Bay, loss: Loss, history: History, now: Moment) -> Link {
  match self {
    :suspect(suspicion) if suspicion.victim == bay => suspicion.after_control(history, now)
    :apart(it) if it.victim == bay => {
      if not history.is_far_above_usual(it.loss) { return :untested }
      :apart(Separation { ..it, awaits_control: false })
    }
    // Only this turn counts and not the history, or one bad turn would bring retest after retest.
    :conflict(conflict) if conflict.least_loss(bay) is some(least) and least < loss + margin => {
      :conflict(Conflict { ..conflict, is_in_doubt: true })
    }
    else => self
  }
}

fn Suspicion.after_control(self, history: History, now: Moment) -> Link {
  if not history.is_drowned(@least_loss) { return :untested }
  if @strikes < strikes_to_convict { return :suspect(Suspicion { ..self, awaits_control: false }) }
  evidence = Evidence { victim: @victim, least_loss: @least_loss }
  :conflict(Conflict { tested_at: now, evidence: (evidence, none) })
}

// A retest that went well is repeated at once. So is one that the clock puts in the future.
pub fn Conflict.is_due_a_retest(self, now: Moment, interval: Duration) -> Bool {
  claim if @is_in_doubt { result }

  // Nothing else brings a retest before its time.
  claim if not @is_in_doubt and @clean_retests == 0 and @tested_at <= now {
    result == (now - @tested_at >= interval)
  }

  @is_in_doubt or @clean_retests > 0 or now < @tested_at or now - @tested_at >= interval
}
