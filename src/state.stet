// What the depot keeps across a restart.
import server/saved_state
import server/store
import /share/terms { Bay }
import ./history { History }

pub type State { pub histories: store.Table<Bay, History> = store.Table() }

pub State is store.Tables

pub State is saved_state.Stored {
  fn rules(_before: State, _after: State, edit _tx: saved_state.Tx) {}
}

pub const database = saved_state.Database<State>.new()
