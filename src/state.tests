import ./airflow { Airflow }
import ./samples { two_crews }

test "of two revisions that were worked out from the same one, only the first is published" {
  var state = State {}
  next = Frozen.of(state.latest.next(Airflow.of(Frozen.of(two_crews()), 1_000)))
  expect state.publish(next)
  expect not state.publish(next)
}
