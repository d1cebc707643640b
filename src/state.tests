import server/saved_state { fake_tx, run_rules }
import ./airflow { Airflow }
import ./samples { edited, saved_without_pressures, two_crews }

test "of two revisions that were worked out from the same one, only the first is published" {
  var state = State {}
  next = Frozen.of(state.latest.next(Airflow.of(Frozen.of(two_crews()), 1_000)))
  expect state.publish(next)
  expect not state.publish(next)
}

fn broken_rule(before: Revision, after: Revision) -> Text? {
  var tx = fake_tx("", Moment.epoch())
  run_rules(State { latest: Frozen.of(before) }, State { latest: Frozen.of(after) }, edit tx)
  tx.broken_rule.map(rule => "{rule}")
}

test "the store refuses a revision that's out of turn, or doesn't show that it settled" {
  airflow = Airflow.of(Frozen.of(two_crews()), 1_000)
  first = Revision.empty().next(airflow)
  expect broken_rule(Revision.empty(), first) is none and broken_rule(first, first) is none

  fewer = edited(two_crews(), [:drop_area("west-crew")])
  rival = Revision.empty().next(Airflow.of(Frozen.of(fewer), 1_000))
  for after in [rival, Revision.empty(), first.next(airflow).next(airflow)] {
    expect broken_rule(first, after) == "a revision is only replaced by the next one"
  }

  earlier = saved_without_pressures(first)
  expect broken_rule(Revision.empty(), earlier)
    == "a new revision has the pressures that show it settled"
  expect broken_rule(earlier, earlier) is none
    and broken_rule(earlier, earlier.next(airflow)) is none
}
