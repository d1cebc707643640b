import server/saved_state { fake_tx, run_rules }
import ./samples { edited, first_revision, revision_after, saved_without_pressures, two_crews }

test "of two revisions that were worked out from the same one, only the first is published" {
  var state = State {}
  next = Frozen.of(revision_after(state.latest, two_crews()))
  expect state.publish(next)
  expect not state.publish(next)
}

fn broken_rule(before: Revision, after: Revision) -> Text? {
  var tx = fake_tx("", Moment.epoch())
  run_rules(State { latest: Frozen.of(before) }, State { latest: Frozen.of(after) }, edit tx)
  tx.broken_rule.map(rule => "{rule}")
}

test "the store refuses a revision that's out of turn, or doesn't show that it settled" {
  first = first_revision(two_crews())
  expect broken_rule(Revision.empty(), first) is none and broken_rule(first, first) is none

  rival = first_revision(edited(two_crews(), [:drop_area("west-crew")]))
  third = revision_after(revision_after(first, two_crews()), two_crews())
  for after in [rival, Revision.empty(), third] {
    expect broken_rule(first, after) == "a revision is only replaced by the next one"
  }

  earlier = saved_without_pressures(first)
  expect broken_rule(Revision.empty(), earlier)
    == "a new revision has the pressures that show it settled"
  expect broken_rule(earlier, earlier) is none
    and broken_rule(earlier, revision_after(earlier, two_crews())) is none
}
