// What's saved, which is the latest revision of the mine.
import server/saved_state
import server/store
import ./revision { Revision }

// Sessions share the revision that they began from, so it's frozen.
pub type State { pub readonly latest: Frozen<Revision> = Frozen.of(Revision.empty()) }

pub State is store.Tables

// The rules about one revision are claims on its type. These are about how it's replaced.
pub State is saved_state.Stored {
  fn rules(before: State, after: State, edit tx: saved_state.Tx) {
    if after.latest.number == before.latest.number and after.latest == before.latest { return }

    // So a number never stands for two revisions, and none is skipped or taken back.
    is_next = after.latest.number == before.latest.number + 1
    kept_is_next = tx.keeps_rule("a revision is only replaced by the next one", is_next)
    proved require kept_is_next

    has_settled = after.latest.pressures is not none
    kept_has_settled =
      tx.keeps_rule("a new revision has the pressures that show it settled", has_settled)
    proved require kept_has_settled
  }
}

pub const database = saved_state.Database<State>.new()

// Returns false if another revision was published after the one that `next` was worked out from.
pub fn State.publish(edit self, next: Frozen<Revision>) -> Bool {
  require next.pressures is not none

  claim result == (next.number == old @latest.number + 1)
  claim identical(@latest, if result { next } else { old @latest })

  if next.number != @latest.number + 1 { return false }
  @latest = next
  true
}
