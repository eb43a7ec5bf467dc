// What the depot keeps across a restart.
import server/rules
import server/saved_state
import server/store
import /share/terms { Bay, max_bays }
import ./history { History }
import ./links { Link }
import ./radio_map { Pair, RadioMap, pair }

pub type State {
  histories: store.Table<Bay, History> = store.Table(),
  links: store.Table<Pair, Link> = store.Table(),
}

pub State is store.Tables

pub State is saved_state.Stored {
  fn rules(_before: State, _after: State, edit _tx: saved_state.Tx) {}
}

pub const database = saved_state.Database<State>.new()

pub fn load_map() -> RadioMap {
  state = database.state()
  RadioMap(Map.of_pairs(state.histories.all().to_list()), Map.of_pairs(state.links.all().to_list()))
}

// Saves all that the map has on these bays, and logs each conflict that has come or gone.
pub fn save_map(map: RadioMap, bays: [Bay]) {
  database.change(rules.no_caller(), (state, tx) => {
    for bay in bays {
      if state.histories.get(bay) != map.history(bay) { state.histories.put(bay, map.history(bay)) }
      for other in 1..=max_bays {
        state.put_link(edit tx, pair(bay, other), map.link(bay, other))
      }
    }
  })
}

fn State.put_link(edit self, edit tx: saved_state.Tx, key: Pair, link: Link) {
  saved = @links.get(key) else :untested
  if saved == link { return }

  @links.put(key, link)
  match (saved is :conflict(_), link is :conflict(_)) {
    (false, true) => tx.log_after_commit("bays {key.0} and {key.1} conflict")
    (true, false) => tx.log_after_commit("bays {key.0} and {key.1} no longer conflict")
    else => {}
  }
}
