import ./network { Edit }
import ./plan { Plan }
import ./samples { edited }

type Place = a | b | c | d
type Step = dig(Place) | fill(Place) | rename(Place, Place) | commit

// An airway's id is the revision that added it, and its name there.
data Committed { network: Network, lineage: Lineage, ids: Map<Name, (Int, Name)> }

// Revision 0 has the airways a, b and c, with no marks, as in old data.
fn history_of(steps: [Step]) -> List<Committed> {
  first = edited(Network.empty(), [
    :tunnel("a", "x", "y", 1),
    :tunnel("b", "x", "y", 1),
    :tunnel("c", "x", "y", 1),
  ])
  var ids = Map<Name, (Int, Name)>.of_pairs(first.airways.map((name, _) => (name, (0, name))))
  var history: List<Committed> = [Committed { network: first, lineage: Lineage(), ids }]
  var plan = Plan(first)
  for step in steps {
    latest = history[history.size - 1]
    change: Edit = match step {
      :dig(place) => :tunnel(place.name, "x", "y", 1)
      :fill(place) => :drop_tunnel(place.name)
      :rename(place, to) => :rename_tunnel(place.name, to.name)
      :commit => {
        lineage = latest.lineage.next(latest.network, history.size, plan.network, plan.renames)
        ids.clear()
        for name, _ in plan.network.airways {
          origin = plan.renames.origin(latest.network, name)
          ids[name] = if origin is some(it) { latest.ids[it] } else { (history.size, name) }
        }

        history.push(Committed { network: plan.network, lineage, ids })
        plan = Plan(plan.network)
        continue
      }
    }

    plan.apply(latest.network, change) catch _ { continue }
  }

  history
}

fn expect_airways_recognized(steps: [Step]) {
  history = history_of(steps)
  for number, base in history {
    for later in history[number..] {
      renames = later.lineage.since(number, base.network, base.lineage)
      for name, id in later.ids {
        expect renames.origin(base.network, name)
          == base.ids.keys().first_where(it => base.ids[it] == id)
      }

      expect later.lineage.marks.size <= later.network.airways.size
    }
  }
}

test "an airway is recognized in every revision that had it, and is new to all the others" (
  commits: List<List<Step>>,
) {
  expect_airways_recognized(commits.flat_map(steps => steps + [:commit]))
}

// Returns what the airways a to d of the last revision were called in an earlier one.
fn origins_in(number: Int, steps: [Step]) -> List<Name?> {
  history = history_of(steps)
  base = history[number]
  renames = history[history.size - 1].lineage.since(number, base.network, base.lineage)
  Place.all.map(place => renames.origin(base.network, place.name))
}

test "a freed name is new, and a dropped airway's name doesn't make another the same" {
  expect origins_in(0, [:rename(:a, :d), :commit, :dig(:a), :commit])
    == [none, some("b"), some("c"), some("a")]
  expect origins_in(0, [:fill(:a), :dig(:d), :commit, :rename(:d, :a), :commit])[0] is none
  expect origins_in(0, [:fill(:a), :dig(:d), :rename(:d, :a), :commit])[0] is none
}

test "an airway that's dropped and declared again is only the same one within a commit" {
  expect origins_in(1, [:rename(:a, :d), :commit, :fill(:d), :dig(:d), :dig(:a), :commit])
    == [none, some("b"), some("c"), some("d")]
  expect origins_in(1, [:rename(:a, :d), :commit, :fill(:d), :commit, :dig(:d), :dig(:a), :commit])
    == [none, some("b"), some("c"), none]
}
