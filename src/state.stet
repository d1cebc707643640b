// What's saved, which is the latest revision of the mine.
import server/saved_state
import server/store
import ./revision { Revision }

// Sessions share the revision that they began from, so it's frozen.
pub type State { pub readonly latest: Frozen<Revision> = Frozen.of(Revision.empty()) }

pub State is store.Tables

// The rules about a revision are claims on its type, which hold for any that can be stored.
pub State is saved_state.Stored {
  fn rules(_before: State, _after: State, edit _tx: saved_state.Tx) {}
}

pub const database = saved_state.Database<State>.new()

// Returns false if another revision was published after the one that `next` was worked out from.
pub fn State.publish(edit self, next: Frozen<Revision>) -> Bool {
  claim result == (next.number == old @latest.number + 1)
  claim identical(@latest, if result { next } else { old @latest })

  if next.number != @latest.number + 1 { return false }
  @latest = next
  true
}
