// Brings a plan and other planners' commits together. An airway, with its door and its fan, is one
// item, and so is an area. Two planners conflict if they changed the same item in different ways.
import ./network { Network }
import ./rejection { Rejection }
import ./units { Name }

// `merged` has every change that either side made to `base`, and no others.
pub spec fn has_both(merged: Network, base: Network, mine: Network, theirs: Network) -> Bool {
  (every name: Name {
    keeps_changes(
      merged.airways.get(name),
      base.airways.get(name),
      mine.airways.get(name),
      theirs.airways.get(name),
    )
  })
    and every name: Name {
      keeps_changes(
        merged.areas.get(name),
        base.areas.get(name),
        mine.areas.get(name),
        theirs.areas.get(name),
      )
    }
}

spec fn keeps_changes<V: Exact + Equal>(merged: V?, base: V?, mine: V?, theirs: V?) -> Bool {
  (mine == base or merged == mine)
    and (theirs == base or merged == theirs)
    and (mine != base or theirs != base or merged == base)
}

// Both sides changed an item, in different ways.
spec fn clashes<V: Exact + Equal>(base: V?, mine: V?, theirs: V?) -> Bool {
  mine != base and theirs != base and mine != theirs
}

// One side has an area in this airway, and the other has dropped the airway.
spec fn strands(airway: Name, base: Network, staffed: Network, dropped: Network) -> Bool {
  base.airways.has(airway)
    and not dropped.airways.has(airway)
    and any _, area in staffed.areas { area.airway == airway }
}

pub fn networks(base: Network, mine: Network, theirs: Network) -> Network fails Rejection {
  claim if succeeds { has_both(result, base, mine, theirs) }

  // Nothing is refused but a real conflict, or a mine that's too large.
  claim succeeds or fails :conflict(_, _) or fails :too_many(_)
  claim if fails :conflict(_, name) {
    clashes(base.airways.get(name), mine.airways.get(name), theirs.airways.get(name))
      or clashes(base.areas.get(name), mine.areas.get(name), theirs.areas.get(name))
      or strands(name, base, mine, theirs)
      or strands(name, base, theirs, mine)
  }

  airways = items("airway", base.airways, mine.airways, theirs.airways)
  areas = items("area", base.areas, mine.areas, theirs.areas)

  // One planner may have put an area in an airway that the other dropped.
  for _, area in areas {
    if not airways.has(area.airway) { fail Rejection.conflict("airway", area.airway) }
  }

  Network.of(airways, areas)
}

fn items<V: Equal + Copy + Owned>(
  kind: Str,
  base: Map<Name, V>,
  mine: Map<Name, V>,
  theirs: Map<Name, V>,
) -> Map<Name, V> fails Rejection {
  claim if succeeds {
    every name: Name {
      keeps_changes(result.get(name), base.get(name), mine.get(name), theirs.get(name))
    }
  }

  claim if fails {
    fails :conflict(_, name) and clashes(base.get(name), mine.get(name), theirs.get(name))
  }

  var merged = copy theirs
  names = mine.keys() + base.keys()
  for done, name in names {
    invariant every other: Name {
      if names[..done].has(other) {
        keeps_changes(merged.get(other), base.get(other), mine.get(other), theirs.get(other))
      } else {
        merged.get(other) == theirs.get(other)
      }
    }

    if mine.get(name) == base.get(name) { continue }
    if theirs.get(name) != base.get(name) and theirs.get(name) != mine.get(name) {
      fail Rejection.conflict(kind, name)
    }

    if mine.get(name) is some(item) { merged[name] = item } else { merged.swap_remove(name) }
  }

  merged
}
