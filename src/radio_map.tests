const noon = Moment.from_seconds(1_800_000_000)

fn RadioMap.hear(edit self, turn: [(Bay, Loss)]) {
  @learn(turn.map(((bay, loss)) => Measurement { bay, loss }), noon)
}

// Bay 1 is drowned by bay 2, but not the other way around.
fn with_conflict() -> RadioMap {
  var map = RadioMap {}
  for _ in 0..3 {
    expect map.link(1, 2) is not :conflict(_)
    map.hear([(1, 30), (2, 0)])
    expect map.link(1, 2) is :suspect(_)
    map.hear([(1, 1)])
  }

  map
}

test "three drowned turns, each followed by a good one alone, make a conflict" {
  expect with_conflict().link(2, 1) is :conflict(_)
}

test "bays that are heard together are compatible" {
  var map = RadioMap {}
  map.hear([(3, 0), (1, 7), (2, 2)])
  expect [map.link(1, 2), map.link(1, 3), map.link(2, 3)].all(link => link is :compatible)
  expect map.link(1, 4) is :untested
}

test "a bay that turns out to lose as much alone clears all its suspects" {
  var map = RadioMap {}
  map.hear([(1, 20), (2, 0), (3, 0)])
  expect map.link(1, 2) is :suspect(_) and map.link(1, 3) is :suspect(_)
  map.hear([(1, 18)])
  expect map.link(1, 2) is :untested and map.link(1, 3) is :untested
  map.hear([(1, 22), (2, 0), (3, 0)])
  expect map.link(1, 2) is :compatible and map.link(1, 3) is :compatible
}

test "a radio that breaks during its last test doesn't get its neighbor blamed" {
  var map = RadioMap {}
  for loss_alone in [0, 0, 30] {
    map.hear([(1, 30), (2, 0)])
    map.hear([(1, loss_alone)])
  }

  expect map.link(1, 2) is :untested
}

test "one long fade is one strike" {
  var map = RadioMap {}
  for _ in 0..10 { map.hear([(1, 32), (2, 0)]) }
  map.hear([(1, 0)])
  expect map.link(1, 2) is :suspect(suspicion) and suspicion.strikes == 1
}

test "a loss in a larger group never makes a conflict" {
  var map = RadioMap {}
  for _ in 0..10 {
    map.hear([(1, 32), (2, 32), (3, 0)])
    map.hear([(1, 0)])
    map.hear([(2, 0)])
  }

  expect map.link(1, 2) is :suspect(_)
  expect map.link(1, 3) is :untested
}

test "a drowned bay suspects a new partner before an old one" {
  var map = RadioMap {}
  map.hear([(1, 0), (2, 0)])
  map.hear([(1, 32), (2, 0), (3, 0)])
  expect map.link(1, 2) is :compatible and map.link(1, 3) is :suspect(_)
}

test "a suspect is cleared by one good turn with the victim" {
  var map = RadioMap {}
  map.hear([(1, 32), (2, 0), (3, 0)])
  map.hear([(1, 0)])
  map.hear([(1, 0), (3, 0)])
  expect map.link(1, 3) is :compatible and map.link(1, 2) is :suspect(_)
}

test "a conflict is cleared by two good retests in a row" {
  var map = with_conflict()
  map.hear([(1, 0), (2, 0)])
  map.hear([(1, 0), (2, 32)])
  map.hear([(1, 0), (2, 0)])
  expect map.link(1, 2) is :conflict(_)
  map.hear([(1, 0), (2, 0)])
  expect map.link(1, 2) is :compatible
}

test "a retest is due after the interval, or if the clock was set back" {
  :conflict(conflict) = with_conflict().link(1, 2) else panic("they conflict")
  expect not conflict.is_due_a_retest(noon + 59m, 1h)
  expect conflict.is_due_a_retest(noon + 1h, 1h)
  expect conflict.is_due_a_retest(noon - 1s, 1h)
}

// Bay 1 usually loses 2 alone, but its fade excuses any loss.
fn with_a_fade() -> RadioMap {
  var map = RadioMap {}
  for loss in [2, 32, 2] { map.hear([(1, loss)]) }
  map
}

test "a bay is kept from its company at the sixth of eight turns that lose 8 more than usual" {
  var map = with_a_fade()
  for loss in [10, 10, 10, 9, 10, 9, 10] {
    map.hear([(1, loss), (2, 0), (3, 0)])
    expect map.link(1, 2) is :compatible
  }

  map.hear([(1, 10), (2, 0), (3, 0)])
  expect map.link(1, 2) is :apart(_) and map.link(1, 3) is :apart(_)
  expect map.link(2, 3) is :compatible

  // Each pair then goes by its own turns, however well the bay does with others.
  for _ in 0..8 { map.hear([(1, 9), (3, 0)]) }
  map.hear([(1, 10), (2, 0)])
  expect map.link(1, 2) is :apart(_) and map.link(1, 3) is :compatible
}

test "a pair is no longer kept apart once its bay usually loses as much alone" {
  var map = with_a_fade()
  for _ in 0..6 { map.hear([(1, 32), (2, 0)]) }
  map.hear([(1, 25)])
  expect map.link(1, 2) is :apart(_)
  map.hear([(1, 25)])
  expect map.link(1, 2) is :untested
}

test "a pair that's kept apart still needs three strikes, once the fade is forgotten" {
  var map = with_a_fade()
  for _ in 0..6 { map.hear([(1, 32), (2, 0)]) }
  for turns in 1..=10 {
    expect map.link(1, 2) is not :conflict(_)
    map.hear([(1, 32), (2, 0)])
    map.hear([(1, 2)])
    expect (map.link(1, 2) is :apart(_)) == (turns <= 7)
  }

  expect map.link(1, 2) is :conflict(_)
}

type OneOfPair = Int where 1 <= it <= 2
type HeavyLoss = Int where 8 <= it <= 32

// Bay 3 is a bystander.
type Step = alone(OneOfPair, Loss) | bystander(Loss) | retest(Loss, Loss) | half_an_hour

// Drops the highest and the lowest of the last eight, until one or two are left.
fn usual_loss_of(bay: Bay, turns_alone: [Measurement]) -> Loss {
  var losses = copy turns_alone.filter(it => it.bay == bay).map(it => it.loss).last_items(8)
  while losses.size > 2 {
    _ = losses.remove(losses.find_max_by(loss => loss) else panic("there are three"))
    _ = losses.remove(losses.find_min_by(loss => loss) else panic("there are two"))
  }

  losses.min() else 0
}

test "a conflict is due a retest, and is cleared, just when a plain record of its turns says so" (
  victim: OneOfPair,
  strikes: [HeavyLoss; 3],
  steps: List<Step>,
) {
  var map = RadioMap {}, turns_alone = List<Measurement>()
  for loss in strikes {
    map.hear([(victim, loss), (3 - victim, 0)])
    map.hear([(victim, 0)])
    turns_alone.push(Measurement { bay: victim, loss: 0 })
  }

  var drownings = strikes.map(loss => Measurement { bay: victim, loss })
  var since_retest = List<Measurement>(), last_was_good = false, now = noon, tested_at = noon
  for step in steps {
    match step {
      :alone(bay, loss) => {
        map.learn([Measurement { bay, loss }], now)
        turns_alone.push(Measurement { bay, loss })
        since_retest.push(Measurement { bay, loss })
      }
      :bystander(loss) => map.learn([Measurement { bay: 3, loss }], now)
      :retest(first, second) => {
        turn = [Measurement { bay: 1, loss: first }, Measurement { bay: 2, loss: second }]
        drowned = turn.filter(it => it.loss - usual_loss_of(it.bay, turns_alone) >= 8)
        map.learn(turn, now)
        if drowned.is_empty() and last_was_good {
          expect map.link(1, 2) is :compatible
          return
        }

        drownings.extend(drowned)
        (since_retest, last_was_good, tested_at) = ([], drowned.is_empty(), now)
      }
      :half_an_hour => now += 30m
    }

    lost_as_much_alone = since_retest.any(alone => {
      drownings.any(shared => shared.bay == alone.bay and shared.loss - alone.loss < 8)
    })

    is_due = lost_as_much_alone or last_was_good or now - tested_at >= 1h
    expect map.link(1, 2) is :conflict(conflict) and conflict.is_due_a_retest(now, 1h) == is_due
  }
}
