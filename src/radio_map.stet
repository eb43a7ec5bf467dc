// The map of which bays interfere, as it's learned from the losses of each turn.
import /share/terms { Bay, Loss, max_bays }
import ./history { History, is_last_eight }
import ./links { Link, Side }

// The lower bay comes first.
pub type Pair = (Bay, Bay)

pub fn pair(a: Bay, b: Bay) -> Pair {
  claim result == (min(a, b), max(a, b))

  if a < b { (a, b) } else { (b, a) }
}

pub type RadioMap {
  pub readonly histories: Map<Bay, History> = Map(),
  pub readonly links: Map<Pair, Link> = Map(),
}

// What one bay lost of a burst that it's known to have sent.
pub data Measurement { bay: Bay, loss: Loss }

pub fn RadioMap.new(take histories: Map<Bay, History>, take links: Map<Pair, Link>) -> RadioMap {
  RadioMap { histories, links }
}

pub fn RadioMap.link(self, a: Bay, b: Bay) -> Link { @links.get(pair(a, b)) else :untested }

pub fn RadioMap.history(self, bay: Bay) -> History { @histories.get(bay) else History {} }

spec fn RadioMap.link_at(self, key: Pair) -> Link { @links.get(key) else :untested }

// The two agree on every other bay, and on every pair of other bays.
pub spec fn RadioMap.differs_only_at(self, earlier: RadioMap, bays: [Bay]) -> Bool {
  every a: Bay {
    bays.has(a)
      or (@history(a) == earlier.history(a)
        and every b: Bay { bays.has(b) or @link(a, b) == earlier.link(a, b) })
  }
}

pub proof fn differences_add_up(
  first: RadioMap,
  second: RadioMap,
  third: RadioMap,
  earlier: [Bay],
  later: [Bay],
  both: [Bay],
) {
  require second.differs_only_at(first, earlier), third.differs_only_at(second, later)
  require every bay in earlier { both.has(bay) }, every bay in later { both.has(bay) }
  claim third.differs_only_at(first, both)
}

spec fn has_bay(turn: [Measurement], bay: Bay) -> Bool { turn.any(it => it.bay == bay) }

// A pair is found to conflict only as its victim sends alone, and only if that bay has lost at
// least 8 more of 32, in each of three turns with just the other, than now or in any recent turn
// alone.
spec fn blames_fairly(before: Link, after: Link, turn: [Measurement], map: RadioMap) -> Bool {
  if after is :conflict(_) and before is not :conflict(_) {
    turn is [only]
      and before is :suspect(suspicion)
      and suspicion.victim == only.bay
      and suspicion.strikes >= 3
      and suspicion.least_loss >= only.loss + 8
      and every own in map.history(only.bay).alone { suspicion.least_loss >= own + 8 }
  }
}

// A suspicion never overstates what happened. Its loss is no more than the victim really had, and
// it gains at most one strike, in a turn of two bays.
spec fn records_truly(before: Link, after: Link, turn: [Measurement]) -> Bool {
  :suspect(now) = after else return true
  was_heard = any it in turn { it.bay == now.victim and now.least_loss <= it.loss }
  strike = if turn.size == 2 { 1 } else { 0 }
  if before is :suspect(was) and was.victim == now.victim {
    now.least_loss <= was.least_loss
      and (now.strikes == was.strikes or (now.strikes == was.strikes + strike and was_heard))
  } else {
    turn.size >= 2 and was_heard and now.strikes <= strike
  }
}

// A conflict is cleared by two good retests in a row, and by nothing else. A retest is good if
// neither bay loses 8 or more above what was its usual loss in `map`.
spec fn clears_fairly(
  key: Pair,
  before: Link,
  after: Link,
  turn: [Measurement],
  map: RadioMap,
) -> Bool {
  :conflict(was) = before else return after is not :conflict(_) or stands(after, good_retests: 0)
  [a, b] = turn else return stands(after, was.clean_retests)
  if pair(a.bay, b.bay) != key { return stands(after, was.clean_retests) }
  if map.history(a.bay).is_8_above_usual(a.loss) or map.history(b.bay).is_8_above_usual(b.loss) {
    return stands(after, good_retests: 0)
  }

  if was.clean_retests == 0 { stands(after, good_retests: 1) } else { after is :compatible }
}

spec fn stands(link: Link, good_retests: Int) -> Bool {
  link is :conflict(it) and it.clean_retests == good_retests
}

// A conflict begins with the loss that its bay was suspected for, and is put in doubt as soon as
// that bay loses about as much alone. Only a turn of two bays ends the doubt, and no turn raises or
// drops a loss that the conflict rests on.
spec fn reconsiders(key: Pair, before: Link, after: Link, turn: [Measurement]) -> Bool {
  :conflict(now) = after else return true
  if before is :suspect(it) { return now.least_loss(it.victim) == it.least_loss }
  :conflict(was) = before else return true
  (now.is_in_doubt or not was.is_in_doubt or turn.size == 2) and every bay: Bay {
    if (bay == key.0 or bay == key.1) and was.least_loss(bay) is some(least) {
      now.least_loss(bay) is some(kept)
        and kept <= least
        and if turn is [only] and only.bay == bay and least < only.loss + 8 { now.is_in_doubt }
    }
  }
}

// Two bays are found compatible only in a turn that they shared, in which neither lost 8 more than
// in its worst turn alone in `map`.
spec fn trusts_fairly(
  key: Pair,
  before: Link,
  after: Link,
  turn: [Measurement],
  map: RadioMap,
) -> Bool {
  if after is :compatible and before is not :compatible {
    turn.size >= 2 and was_heard_well(key.0, turn, map) and was_heard_well(key.1, turn, map)
  }
}

spec fn was_heard_well(bay: Bay, turn: [Measurement], map: RadioMap) -> Bool {
  any it in turn {
    it.bay == bay and (it.loss < 8 or any own in map.history(bay).alone { it.loss < own + 8 })
  }
}

// A turn changes only the pairs that were in it, or those of a bay that sent alone.
spec fn concerns(key: Pair, turn: [Measurement]) -> Bool {
  if turn is [only] {
    only.bay == key.0 or only.bay == key.1
  } else {
    has_bay(turn, key.0) and has_bay(turn, key.1)
  }
}

// A bay's record has just its last eight turns alone. Neither a turn in company nor another bay's
// turn changes it.
spec fn RadioMap.records_turns_alone(self, earlier: RadioMap, turn: [Measurement]) -> Bool {
  every bay: Bay {
    if turn is [only] and only.bay == bay {
      is_last_eight(@history(bay).alone, earlier.history(bay).alone, only.loss)
    } else {
      @history(bay).alone == earlier.history(bay).alone
    }
  }
}

pub spec fn RadioMap.follows_from(self, earlier: RadioMap, turn: [Measurement]) -> Bool {
  @records_turns_alone(earlier, turn) and every key: Pair {
    before = earlier.link_at(key)
    after = @link_at(key)
    (after == before or concerns(key, turn))
      and blames_fairly(before, after, turn, self)
      and records_truly(before, after, turn)
      and trusts_fairly(key, before, after, turn, earlier)
      and clears_fairly(key, before, after, turn, earlier)
      and if key.0 < key.1 { reconsiders(key, before, after, turn) }
  }
}

// Learns from one turn. `turn` must have every bay that sent in it, once each.
pub fn RadioMap.learn(edit self, turn: [Measurement], now: Moment) {
  claim @follows_from(old self, turn) and @differs_only_at(old self, turn.map(it => it.bay))

  if turn is [only] { @learn_alone(only, now) } else { @learn_shared(turn, now) }
}

pub fn RadioMap.count_turn(edit self, bay: Bay, was_missed: Bool) {
  claim identical(@links, old @links) and @records_turns_alone(old self, [])
  claim @differs_only_at(old self, [bay])

  @histories.get_or_insert(bay, History {}).add_turn(was_missed)
}

fn RadioMap.learn_alone(edit self, only: Measurement, now: Moment) {
  claim @follows_from(old self, [only]) and @differs_only_at(old self, [only.bay])

  var history = @history(only.bay)
  history.add_alone(only.loss)
  for other in 1..max_bays + 1 {
    invariant every key: Pair {
      before = (old self).link_at(key)
      is_done = key.0 <= key.1
        and (key.0 == only.bay or key.1 == only.bay)
        and key.0 + key.1 - only.bay < other
      @link_at(key)
        == if is_done { before.after_turn_alone(only.bay, only.loss, history, now) } else { before }
    }

    if edit @links.get(pair(only.bay, other)) is some(link) {
      link = link.after_turn_alone(only.bay, only.loss, history, now)
    }
  }

  @histories[only.bay] = history
}

fn RadioMap.learn_shared(edit self, turn: [Measurement], now: Moment) {
  require turn.size != 1
  claim @follows_from(old self, turn)
  claim every bay: Bay {
    has_bay(turn, bay) or @history(bay) == (old self).history(bay)
  }

  if turn is [a, b] {
    @links[pair(a.bay, b.bay)] = @link(a.bay, b.bay).after_pair_turn(@side(a), @side(b), now)
  } else {
    @learn_group(turn.map(it => @side(it)))
  }

  for it in turn {
    @histories.get_or_insert(it.bay, History {}).add_in_company(it.loss)
  }
}

fn RadioMap.side(self, measurement: Measurement) -> Side {
  Measurement { bay, loss } = measurement
  history = @history(bay)
  Side {
    bay,
    loss,
    is_drowned: history.is_drowned(loss),
    is_far_above_usual: history.is_far_above_usual(loss),
    keeps_losing: history.keeps_losing(loss),
  }
}

fn RadioMap.learn_group(edit self, sides: [Side]) {
  claim every key: Pair {
    is_group_step(key, (old self).link_at(key), @link_at(key), sides)
  }

  suspects = sides.map(side => @suspects_of(side, sides))
  for i, a in sides {
    for j, b in sides[..i] {
      invariant every key: Pair {
        is_group_step(key, (old self).link_at(key), @link_at(key), sides)
      }

      accuser = if suspects[i].has(b) { a } else if suspects[j].has(a) { b } else { none }
      @links[pair(a.bay, b.bay)] = @link(a.bay, b.bay).after_group_turn(a, b, accuser)
    }
  }
}

// Guesses who drowned a bay in a group. Drowning is usually mutual, and failing that, a new partner
// is likelier than an old one. A wrong guess costs only a turn, since a suspicion has to be tested.
fn RadioMap.suspects_of(self, victim: Side, sides: [Side]) -> List<Side> {
  if not victim.is_drowned { return [] }

  partners = sides.filter(side => side.bay != victim.bay)
  also_drowned = partners.filter(side => side.is_drowned)
  if not also_drowned.is_empty() { return also_drowned }

  untested = partners.filter(side => @link(victim.bay, side.bay) is :untested)
  if untested.is_empty() { partners } else { untested }
}

// All that a turn of three or more can do to a pair.
spec fn is_group_step(key: Pair, before: Link, after: Link, sides: [Side]) -> Bool {
  if after == before { return true }
  before is :untested | :compatible
    and sides.any(side => side.bay == key.0)
    and sides.any(side => side.bay == key.1)
    and match after {
      :compatible =>
        [key.0, key.1].all(bay => sides.any(side => side.bay == bay and not side.is_drowned))
      :suspect(it) =>
        it.strikes == 0 and sides.any(side => side.bay == it.victim and side.loss == it.least_loss)
      :apart(_) => true
      :untested | :conflict(_) => false
    }
}
