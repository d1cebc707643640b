import ./network { Area }
import ./samples { curve_of, edited, two_crews }

fn first_revision() -> Frozen<Revision> {
  Frozen.of(Revision.empty().next(Airflow.of(Frozen.of(two_crews()), 1_000)))
}

type Place = east | raise | spare
type Mark = first | second

type Step =
  | dig(Place)
  | fill(Place)
  | door(Place)
  | fan(Place, Bool)
  | staff(Place)
  | rename(Place, Place)
  | save(Mark)
  | back(Mark)

test "rolling back gives what replaying the edits up to the savepoint gives" (steps: List<Step>) {
  var session = Session.begin(first_revision()), log = List<Edit>(), logs = Map<Mark, List<Edit>>()
  for step in steps {
    change: Edit = match step {
      :dig(place) => :tunnel(place.name, "foot", "end", 2)
      :fill(place) => :drop_tunnel(place.name)
      :door(place) => :fit_door(place.name, 50)
      :fan(place, true) => :fit_fan(place.name, curve_of([(0, 9), (9, 0)]))
      :fan(place, false) => :set_fan(place.name, false)
      :staff(place) => :area("east-crew", Area { airway: place.name, need: 3 })
      :rename(place, to) => :rename_tunnel(place.name, to.name)
      :save(mark) => {
        session.save(mark.name)
        logs[mark] = log
        continue
      }
      :back(mark) => {
        log = logs.get(mark) else continue
        session.roll_back_to(mark.name)
        expect session.draft.plan == edited(two_crews(), log)
        continue
      }
    }

    session.apply(change) catch _ { continue }
    log.push(change)
  }

  expect session.draft.base.network.value == two_crews()
}

test "releasing a savepoint makes room for another" {
  var session = Session.begin(first_revision())
  for i in 0..max_savepoints { session.save("s{i}") }
  expect session.save("more") fails :too_many("savepoints")
  session.release("s0")
  expect session.roll_back_to("s0") fails :missing("savepoint", "s0")
  expect session.release("s0") fails :missing("savepoint", "s0")
  session.save("more")
}
