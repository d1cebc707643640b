// What's saved, which is the latest revision of the mine.
import server/saved_state
import server/store
import ./revision { Revision }

// Sessions share the revision that they began from, so it's frozen.
pub type State { pub readonly latest: Frozen<Revision> = Frozen.of(Revision.empty()) }

pub State is store.Tables

pub State is saved_state.Stored {
  fn rules(_before: State, _after: State, edit _tx: saved_state.Tx) {}
}

pub const database = saved_state.Database<State>.new()
