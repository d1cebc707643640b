import ./network { Area }
import ./numbered_mine { Crew, Label, Level, Mine, Sketch, Tunnel }
import ./samples { curve_of, edited, first_revision, two_crews }

fn new_session() -> Session { Session.begin(Frozen.of(first_revision(two_crews()))) }

type Place = east | raise | spare
type Mark = first | second

type Step =
  | dig(Place)
  | fill(Place)
  | door(Place)
  | fan(Place, Bool)
  | staff(Place)
  | rename(Place, Place)
  | save(Mark)
  | back(Mark)

test "rolling back gives what replaying the edits up to the savepoint gives" (steps: List<Step>) {
  var session = new_session(), log = List<Edit>(), logs = Map<Mark, List<Edit>>()
  for step in steps {
    change: Edit = match step {
      :dig(place) => :tunnel(place.name, "foot", "end", 2)
      :fill(place) => :drop_tunnel(place.name)
      :door(place) => :fit_door(place.name, 50)
      :fan(place, true) => :fit_fan(place.name, curve_of([(0, 9), (9, 0)]))
      :fan(place, false) => :set_fan(place.name, false)
      :staff(place) => :area("east-crew", Area { airway: place.name, need: 3 })
      :rename(place, to) => :rename_tunnel(place.name, to.name)
      :save(mark) => {
        session.save(mark.name)
        logs[mark] = log
        continue
      }
      :back(mark) => {
        log = logs.get(mark) else continue
        session.roll_back_to(mark.name)
        expect session.draft.plan.network == edited(two_crews(), log)
        continue
      }
    }

    session.apply(change) catch _ { continue }
    log.push(change)
  }

  expect session.draft.base.network.value == two_crews()
}

test "releasing a savepoint makes room for another" {
  var session = new_session()
  for i in 0..max_savepoints { session.save("s{i}") }
  expect session.save("more") fails :too_many("savepoints")
  session.release("s0")
  expect session.roll_back_to("s0") fails :missing("savepoint", "s0")
  expect session.release("s0") fails :missing("savepoint", "s0")
  session.save("more")
}

// ## Which airway is which

// Air runs down through the levels, so a crew has some in any tunnel.
fn network_of(mine: Mine) -> Network {
  var network = edited(Network.empty(), [
    :tunnel("shaft", "surface", "0", 1),
    :tunnel("0", "0", "1", 1),
    :tunnel("1", "1", "2", 1),
    :tunnel("2", "2", "3", 1),
    :tunnel("raise", "3", "surface", 1),
    :fit_fan("raise", curve_of([(0, 1600), (100, 600)])),
  ])
  for _, tunnel in mine.tunnels { network.apply(declaring(tunnel)) }
  for crew, number in mine.crews { network.apply(staffing(crew, mine.tunnels[number])) }
  network
}

fn declaring(it: Tunnel) -> Edit { :tunnel(it.name.name, "{it.level}", "{it.level + 1}", 1) }

fn staffing(crew: Crew, it: Tunnel) -> Edit {
  :area(crew.name, Area { airway: it.name.name, need: 0.1 })
}

// A pick is one of the tunnels or the free names that there are, so that few moves are wasted.
type Pick = Int where 0 <= it < 4

type Move =
  | dig(Pick, Level)
  | shift(Pick, Level)
  | fill(Pick)
  | rename(Pick, Pick)
  | staff(Crew, Pick)

fn picked<T: Plain>(choices: [T], pick: Pick) -> T? {
  if choices.is_empty() { none } else { choices[pick % choices.size] }
}

// Makes a move in the model, and returns the edits that a planner would send for it.
fn make(edit sketch: Sketch, move: Move, unused: Int) -> List<Edit>? {
  numbers = sketch.plan.tunnels.keys()
  free = Label.all.filter(name => sketch.plan.number_of(name) is none)
  match move {
    :dig(pick, level) | :shift(pick, level) => {
      names = if move is :dig(_, _) { free } else { sketch.plan.tunnels.map((_, it) => it.name) }
      tunnel = Tunnel { name: try picked(names, pick), level }
      sketch.declare(tunnel, unused)
      [declaring(tunnel)]
    }
    :fill(pick) => {
      number = try picked(numbers, pick)
      name = sketch.plan.tunnels[number].name.name
      leaving = Crew.all.filter(it => sketch.plan.crews.get(it) == number)
      for it in leaving { sketch.plan.crews.swap_remove(it) }
      sketch.drop(number)
      leaving.map(it => Edit.drop_area(it.name)) + [:drop_tunnel(name)]
    }
    :rename(pick, to) => {
      (number, new_name) = (try picked(numbers, pick), try picked(free, to))
      name = replace(edit sketch.plan.tunnels[number].name, new_name)
      [:rename_tunnel(name.name, new_name.name)]
    }
    :staff(crew, pick) => {
      number = try picked(numbers, pick)
      sketch.plan.crews[crew] = number
      [staffing(crew, sketch.plan.tunnels[number])]
    }
  }
}

fn expect_agrees(draft: Draft, sketch: Sketch) {
  expect draft.plan.network == network_of(sketch.plan)
  for number, it in sketch.plan.tunnels {
    expect draft.plan.renames.origin(draft.base.network, it.name.name)
      == sketch.base.tunnels.get(number).map(was => Name(was.name.name))
  }
}

type Who = ann | bo | cy
type Ending = wait | refresh | commit

test "planners who rename, drop and declare tunnels get what numbering them would give" (
  turns: List<(Who, List<Move>, Ending)>,
) {
  var committed = Mine {
    tunnels: Map.of_pairs(List.filled_by(3, i => (i, Tunnel { name: Label.all[i], level: i }))),
    crews: Map.of_pairs([(Crew.day, 0)]),
  }

  var latest = Frozen.of(first_revision(network_of(committed)))
  var sessions = List.filled(3, Session.begin(latest)), unused = 3
  var sketches = List.filled(3, Sketch { base: committed, plan: committed })
  for (who, moves, ending) in turns {
    edit session = sessions[Int(who)]
    edit sketch = sketches[Int(who)]
    for move in moves {
      for change in make(edit sketch, move, unused) else [] { session.apply(change) }
      unused += 1
      expect_agrees(session.draft, sketch)
    }

    match (ending, sketch.merged_with(committed)) {
      (:wait, _) => continue
      (:refresh, some(merged)) => {
        session.refresh(latest)
        sketch = Sketch { ..sketch, base: committed, plan: merged }
        expect_agrees(session.draft, sketch)
        continue
      }
      (:commit, some(merged)) => {
        latest = Frozen.of(session.propose(latest, 1_000))
        committed = merged
        expect latest.network.value == network_of(committed)
      }
      (:refresh, none) => expect session.refresh(latest) fails :conflict(_, _)
      (:commit, none) => expect session.propose(latest, 1_000) fails :conflict(_, _)
    }

    session = Session.begin(latest)
    sketch = Sketch { base: committed, plan: committed }
  }
}
