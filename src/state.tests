// The proofs trust the store to keep its rows. This test runs the real one, on a simulated disk.
import system { FakeDisk, FakeEnv }
import /share/terms { Loss }
import ./radio_map { Measurement }

with Fs, Disk, FileInfo, FileControl = FakeDisk.new(), Env = FakeEnv.new()

const noon = Moment.from_seconds(1_800_000_000)

// The lowest bay and the highest, and one between.
const test_bays: List<Bay> = [1, 2, 255]

// What each of those bays loses in a turn, if it sends.
type Turn = [Loss?; 3]
type Turns = List<Turn> where it.size <= 12

// These leave a conflict between the first bay and the last, which is in doubt, and a suspicion.
const first_turns: List<Turn> = [
  [30, none, 0],
  [1, none, none],
  [31, none, 0],
  [2, none, none],
  [32, none, 0],
  [3, none, none],
  [25, none, none],
  [none, 20, 0],
]

test "after a power cut, the map loads just as it was last saved" (later_turns: Turns) {
  var map = RadioMap(Map(), Map())
  with saved_state.Store = database.open_in("data") {
    for turn in first_turns + later_turns {
      var heard = List<Measurement>()
      for i, bay in test_bays {
        if turn[i] is some(loss) { heard.push(Measurement { bay, loss }) }
      }

      map.learn(heard, noon)
      save_map(map, heard.map(it => it.bay))
    }

    if later_turns.is_empty() {
      expect map.link(1, 255) is :conflict(it)
        and it.is_in_doubt
        and map.link(2, 255) is :suspect(_)
    }
  }

  Disk.restart(0)
  with saved_state.Store = database.open_in("data") {
    loaded = load_map()
    expect loaded.histories == map.histories
    for a in test_bays {
      for b in test_bays { expect loaded.link(a, b) == map.link(a, b) }
    }
  }
}
