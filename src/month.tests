// A month of evenings at a depot of 40 bays, played against the rules with a model of the air.
import random
import /share/terms { Bay, Offer, chunk_size }
import ./harness/air { Air, row_of }
import ./depot { Depot }
import ./harness/depots { empty_depot }

const bays = 40
const chunks_per_file = 640

// Returns how many rounds it took to collect every file.
fn play_day(edit yard: Depot, air: Air, day: Int, edit rng: random.Rng) -> Int {
  for bay in 1..=bays {
    offer = Offer {
      truck: "t{bay}",
      name: "day",
      size: chunks_per_file * chunk_size,
      sha256: [0; 32],
    }

    yard.admit(bay, offer, Clock.monotonic() + 1m * rng.below(600))
  }

  chunk = List.filled(chunk_size, u8(0))
  evening = Moment.epoch() + 24h * day
  var rounds = 0
  while yard.begin_round(evening, Clock.monotonic()) is some(begun) {
    var round = copy begun
    senders = round.bursts.map(burst => burst.bay)
    for edit burst in round.bursts {
      for slot, has_arrived in air.carry(burst.bay, senders, edit rng) {
        if has_arrived { burst.hear_chunk(slot, chunk, Clock.monotonic()) }
      }

      burst.hear_answer(true)
    }

    yard.end_round(round, evening, Clock.monotonic())
    for bay in yard.finished_bays() { yard.dismiss(bay) }
    rounds += 1
  }

  rounds
}

test "the map fills in, nobody is wrongly blamed, and uploads get faster" {
  var air = row_of(bays)
  for bay in [3, 11, 25, 26] { air.weak[bay] = 0.4 }
  for bay in [7, 30] { air.fading[bay] = 0.2 }
  var yard = empty_depot()
  var rng = random.new(1)
  var rounds = List<Int>()
  for day in 0..25 {
    rounds.push(play_day(edit yard, air, day, edit rng))
    expect yard.map.links.all((key, link) => link is not :conflict(_) or air.conflict(key.0, key.1))
  }

  expect yard.map.links.count((_, link) => link is :conflict(_)) == bays - 1

  // One truck at a time would take over 800 rounds.
  expect rounds[0] < 300 and rounds[1..].all(count => count < 200)
}
