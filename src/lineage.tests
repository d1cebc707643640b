import ./network { Edit }
import ./samples { edited }
import ./units { SquareLaw }

type Place = a | b | c | d
type Step = dig(Place) | fill(Place) | rename(Place, Place) | commit

data Committed { network: Network, lineage: Lineage }

// Each airway that's dug gets a resistance of its own, which tells it apart whatever it's called.
// Revision 0 has the airways a, b and c.
fn history_of(steps: [Step]) -> List<Committed> {
  var plan = edited(Network.empty(), [
    :tunnel("a", "x", "y", 0.1),
    :tunnel("b", "x", "y", 0.2),
    :tunnel("c", "x", "y", 0.3),
  ])
  var history: List<Committed> = [Committed { network: plan, lineage: Lineage() }]
  var renames = Renames()
  for at, step in steps {
    latest = history[history.size - 1]
    change: Edit = match step {
      :dig(place) if plan.airways.has(place.name) => continue
      :dig(place) => :tunnel(place.name, "x", "y", SquareLaw.units(at + 1))
      :fill(place) => :drop_tunnel(place.name)
      :rename(place, to) => :rename_tunnel(place.name, to.name)
      :commit => {
        lineage = latest.lineage.next(history.size, plan, renames)
        history.push(Committed { network: plan, lineage })
        renames = Renames()
        continue
      }
    }

    plan.apply(change) catch _ { continue }
    if change is :rename_tunnel(name, new_name) { renames.add(latest.network, name, new_name) }
  }

  history
}

fn expect_airways_recognized(steps: [Step]) {
  history = history_of(steps)
  for number, base in history {
    for later in history[number..] {
      renames = later.lineage.since(number, base.network, base.lineage)
      var origins = Set<Name>()
      for name, airway in later.network.airways {
        origin = renames.origin(base.network, name)
        if origin is some(it) { expect origins.add(it) }
        for earlier_name, earlier in base.network.airways {
          if earlier == airway { expect origin == earlier_name }
        }
      }

      expect later.lineage.marks.size <= later.network.airways.size
    }
  }
}

test "an airway is recognized in every revision that had it, and no two are taken for one" (
  commits: List<List<Step>>,
) {
  expect_airways_recognized(commits.flat_map(steps => steps + [:commit]))
}

// Returns what the airways a to d of the last revision were called in an earlier one.
fn origins_in(number: Int, steps: [Step]) -> List<Name?> {
  history = history_of(steps)
  base = history[number]
  renames = history[history.size - 1].lineage.since(number, base.network, base.lineage)
  Place.all.map(place => renames.origin(base.network, place.name))
}

test "a freed name is new, and a dropped airway's name doesn't make another the same" {
  expect origins_in(0, [:rename(:a, :d), :commit, :dig(:a), :commit])
    == [none, some("b"), some("c"), some("a")]
  expect origins_in(0, [:fill(:a), :dig(:d), :commit, :rename(:d, :a), :commit])[0] is none
  expect origins_in(0, [:fill(:a), :dig(:d), :rename(:d, :a), :commit])[0] is none
}

test "an airway that's dropped and declared again is the same one, whatever it was once called" {
  expect origins_in(1, [:rename(:a, :d), :commit, :fill(:d), :commit, :dig(:d), :dig(:a), :commit])
    == [none, some("b"), some("c"), some("d")]
}
