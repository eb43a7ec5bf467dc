// The map of which bays interfere, as it's learned from the losses of each turn.
import /share/terms { Bay, Loss, max_bays }
import ./history { History }
import ./links { Link, Side }

// The lower bay comes first.
pub type Pair = (Bay, Bay)

pub fn pair(a: Bay, b: Bay) -> Pair {
  if a < b { (a, b) } else { (b, a) }
}

pub type RadioMap {
  pub readonly histories: Map<Bay, History> = Map(),
  pub readonly links: Map<Pair, Link> = Map(),
}

// What one bay lost of a burst that it's known to have sent.
pub data Measurement { bay: Bay, loss: Loss }

pub fn RadioMap.new(take histories: Map<Bay, History>, take links: Map<Pair, Link>) -> RadioMap {
  RadioMap { histories, links }
}

pub fn RadioMap.link(self, a: Bay, b: Bay) -> Link { @links.get(pair(a, b)) else :untested }

pub fn RadioMap.history(self, bay: Bay) -> History { @histories.get(bay) else History {} }

// Learns from one turn. `turn` must have every bay that sent in it, once each.
pub fn RadioMap.learn(edit self, turn: [Measurement], now: Moment) {
  if turn is [only] { @learn_alone(only, now) } else { @learn_shared(turn, now) }
}

pub fn RadioMap.count_turn(edit self, bay: Bay, was_missed: Bool) {
  @histories.get_or_insert(bay, History {}).add_turn(was_missed)
}

fn RadioMap.learn_alone(edit self, only: Measurement, now: Moment) {
  var history = @history(only.bay)
  history.add_alone(only.loss)
  for other in 1..max_bays + 1 {
    if edit @links.get(pair(only.bay, other)) is some(link) {
      link = link.after_turn_alone(only.bay, history, now)
    }
  }

  @histories[only.bay] = history
}

fn RadioMap.learn_shared(edit self, turn: [Measurement], now: Moment) {
  sides = turn.map(it => {
    Side { bay: it.bay, loss: it.loss, is_drowned: @history(it.bay).is_drowned(it.loss) }
  })

  if sides is [a, b] {
    @links[pair(a.bay, b.bay)] = @link(a.bay, b.bay).after_pair_turn(a, b, now)
  } else {
    @learn_group(sides)
  }

  for it in turn {
    @histories.get_or_insert(it.bay, History {}).add_in_company(it.loss)
  }
}

fn RadioMap.learn_group(edit self, sides: [Side]) {
  suspects = sides.map(side => @suspects_of(side, sides))
  for i, a in sides {
    for j, b in sides[..i] {
      accuser = if suspects[i].has(b) { a } else if suspects[j].has(a) { b } else { none }
      @links[pair(a.bay, b.bay)] = @link(a.bay, b.bay).after_group_turn(a, b, accuser)
    }
  }
}

// Guesses who drowned a bay in a group. Drowning is usually mutual, and failing that, a new partner
// is likelier than an old one. A wrong guess costs only a turn, since a suspicion has to be tested.
fn RadioMap.suspects_of(self, victim: Side, sides: [Side]) -> List<Side> {
  if not victim.is_drowned { return [] }

  partners = sides.filter(side => side.bay != victim.bay)
  also_drowned = partners.filter(side => side.is_drowned)
  if not also_drowned.is_empty() { return also_drowned }

  untested = partners.filter(side => @link(victim.bay, side.bay) is :untested)
  if untested.is_empty() { partners } else { untested }
}
