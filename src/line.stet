// The line of waiting trucks, which bounds how long each can wait.
//
// Every fourth round is a fair round, and goes to the truck at the front. A truck goes to the back
// when it has had a turn, and nobody ever gets ahead of one that hasn't.
import /share/terms { Bay }

pub const rounds_per_cycle = 4

// `due` is the round in which, at the latest, this bay's truck will have its turn.
pub data Place { bay: Bay, due: Int }

pub type Line { pub readonly round: Size = 1, pub readonly places: List<Place> = [] }
  // **No truck is ever overdue.**
  claim every place in @places { @round <= place.due }

  // There are enough fair rounds left to keep every promise.
  claim every i, place in @places { next_fair_round(@round) + rounds_per_cycle * i <= place.due }

  claim every i, a in @places {
    every j, b in @places { i == j or a.bay != b.bay }
  }

pub fn Line.new() -> Line { Line {} }

fn next_fair_round(round: Size) -> Int { round.round_up(rounds_per_cycle) }

pub fn Line.is_fair_round(self) -> Bool { @round % rounds_per_cycle == 0 }

pub fn Line.has(self, bay: Bay) -> Bool { @places.any(place => place.bay == bay) }

// From front to back.
pub fn Line.bays(self) -> List<Bay> { @places.map(place => place.bay) }

// Nobody who was in line and isn't `excused` has lost their place, or had their turn put off.
pub spec fn Line.keeps_promises(self, before: Line, excused: [Bay]) -> Bool {
  every place in before.places { excused.has(place.bay) or @places.has(place) }
}

// Each new promise is for a turn within four rounds for each truck that's now in line.
pub spec fn Line.promises_soon(self, before: Line) -> Bool {
  every place in @places {
    before.places.has(place) or place.due < @round + 4 * @places.size
  }
}

// A truck that's already in line keeps its place.
pub fn Line.join(edit self, bay: Bay) {
  claim @round == old @round and @keeps_promises(old self, []) and @promises_soon(old self)
  claim every other: Bay { @has(other) == (other == bay or (old self).has(other)) }

  if @has(bay) { return }
  @places.push(Place { bay, due: next_fair_round(@round) + rounds_per_cycle * @places.size })
}

pub fn Line.leave(edit self, bay: Bay) {
  claim @round == old @round and @keeps_promises(old self, [bay]) and @promises_soon(old self)
  claim @places == (old @places).filter(place => place.bay != bay)
  claim every other: Bay { @has(other) == (other != bay and (old self).has(other)) }

  if @places.find_where(place => place.bay == bay) is some(at) { _ = @places.remove(at) }
}

// Ends the round, and sends the bays that had its turn to the back.
pub fn Line.advance(edit self, served: [Bay]) {
  proved require if @is_fair_round() and @places.first() is some(front) { served.has(front.bay) }
  claim @round == old @round + 1 and @keeps_promises(old self, served) and @promises_soon(old self)
  claim every bay: Bay { @has(bay) == (served.has(bay) or (old self).has(bay)) }

  if @is_fair_round() and not @places.is_empty() { _ = @places.remove(0) }
  @round += 1

  for bay in served {
    invariant every place in @places { (old @places).has(place) }

    @leave(bay)
  }

  for bay in served { @join(bay) }
}
