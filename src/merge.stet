// Merges two networks that came from one base, matching their items by name. An airway, with its
// door and its fan, is one item, and so is an area or an upset. Two planners conflict if they
// changed the same item in different ways. alignment.stet sees to renamed airways beforehand.
import ./network { Airway, Area, Network, is_fitted }
import ./rejection { Rejection }
import ./units { Name }
import ./upset { Upset }

// `merged` has both sides' changes, and each side's newly placed crews are where it put them.
pub spec fn is_merge_of(merged: Network, base: Network, mine: Network, theirs: Network) -> Bool {
  has_both(merged, base, mine, theirs)
    and leaves_in_place(merged, base, mine, theirs)
    and leaves_in_place(merged, base, theirs, mine)
}

// `merged` has every change that either side made to `base`, and no others.
spec fn has_both(merged: Network, base: Network, mine: Network, theirs: Network) -> Bool {
  (every name: Name {
    keeps_changes(
      merged.airways.get(name),
      base.airways.get(name),
      mine.airways.get(name),
      theirs.airways.get(name),
    )
  })
    and every name: Name {
      keeps_changes(
        merged.areas.get(name),
        base.areas.get(name),
        mine.areas.get(name),
        theirs.areas.get(name),
      )
    }
    and every name: Name {
      keeps_changes(
        merged.upsets.get(name),
        base.upsets.get(name),
        mine.upsets.get(name),
        theirs.upsets.get(name),
      )
    }
}

// An area that only `staffed` has put in an airway is still by a junction that it saw there.
spec fn leaves_in_place(merged: Network, base: Network, staffed: Network, other: Network) -> Bool {
  every name, area in staffed.areas {
    if is_in_neither(name, area.airway, base, other) {
      merged.areas.get(name) == area
        and staffed.airways.get(area.airway) is some(seen)
        and merged.airways.get(area.airway) is some(now)
        and not is_elsewhere(now, seen)
    }
  }
}

spec fn is_in_neither(area: Name, airway: Name, base: Network, other: Network) -> Bool {
  base.areas.get(area)?.airway != airway and other.areas.get(area)?.airway != airway
}

spec fn is_elsewhere(now: Airway, was: Airway) -> Bool {
  now.from != was.from and now.from != was.to and now.to != was.from and now.to != was.to
}

pub spec fn keeps_changes<V: Exact + Equal>(merged: V?, base: V?, mine: V?, theirs: V?) -> Bool {
  (mine == base or merged == mine)
    and (theirs == base or merged == theirs)
    and (mine != base or theirs != base or merged == base)
}

// Both sides changed an item, in different ways.
spec fn clashes<V: Exact + Equal>(base: V?, mine: V?, theirs: V?) -> Bool {
  mine != base and theirs != base and mine != theirs
}

// One side has an area in this airway, and the other has dropped the airway.
spec fn strands(airway: Name, base: Network, staffed: Network, dropped: Network) -> Bool {
  base.airways.has(airway)
    and not dropped.airways.has(airway)
    and any _, area in staffed.areas { area.airway == airway }
}

// One side alone has put an area in this airway, and the other alone has moved the airway away from
// both its junctions.
spec fn carries_off(airway: Name, base: Network, staffed: Network, moved: Network) -> Bool {
  base.airways.get(airway) is some(was)
    and staffed.airways.get(airway) == was
    and moved.airways.get(airway) is some(now)
    and is_elsewhere(now, was)
    and any name, area in staffed.areas {
      area.airway == airway and is_in_neither(name, airway, base, moved)
    }
}

// One side has an upset that sets a door or a fan, and the other has dropped that. The name is the
// upset's or the airway's.
spec fn unfits(name: Name, base: Network, setting: Network, dropped: Network) -> Bool {
  any upset_name, upset in setting.upsets {
    any it in upset.settings {
      (name == upset_name or name == it.airway)
        and is_fitted(base.airways, it)
        and not is_fitted(dropped.airways, it)
    }
  }
}

pub fn networks(base: Network, mine: Network, theirs: Network) -> Network fails Rejection {
  claim if succeeds { is_merge_of(result, base, mine, theirs) }

  // Nothing is refused but a real conflict, or a mine that's too large.
  claim succeeds or fails :conflict(_, _) or fails :too_many(_)
  claim if fails :conflict(_, name) {
    clashes(base.airways.get(name), mine.airways.get(name), theirs.airways.get(name))
      or clashes(base.areas.get(name), mine.areas.get(name), theirs.areas.get(name))
      or clashes(base.upsets.get(name), mine.upsets.get(name), theirs.upsets.get(name))
      or strands(name, base, mine, theirs)
      or strands(name, base, theirs, mine)
      or carries_off(name, base, mine, theirs)
      or carries_off(name, base, theirs, mine)
      or unfits(name, base, mine, theirs)
      or unfits(name, base, theirs, mine)
  }

  airways = items("airway", base.airways, mine.airways, theirs.airways)
  areas = items("area", base.areas, mine.areas, theirs.areas)
  upsets = items("upset", base.upsets, mine.upsets, theirs.upsets)

  // A change to one item can also conflict with the other side's change to a different one.
  refuse_if_stranded(areas, airways)
  refuse_if_moved(base, mine, theirs)
  refuse_if_moved(base, theirs, mine)
  refuse_if_unfitted(upsets, airways, mine)
  Network.of(airways, areas, upsets)
}

// One planner may have put an area in an airway that the other dropped.
fn refuse_if_stranded(areas: Map<Name, Area>, airways: Map<Name, Airway>) fails Rejection {
  claim succeeds == every _, area in areas { airways.has(area.airway) }
  claim if fails {
    fails :conflict(_, name)
      and not airways.has(name)
      and any _, area in areas { area.airway == name }
  }

  for _, area in areas {
    if not airways.has(area.airway) { fail Rejection.conflict("airway", area.airway) }
  }
}

// One planner may have put an area in an airway that the other moved elsewhere.
fn refuse_if_moved(base: Network, staffed: Network, moved: Network) fails Rejection {
  claim if succeeds {
    every name: Name { not carries_off(name, base, staffed, moved) }
  }

  claim if fails {
    fails :conflict(_, name) and carries_off(name, base, staffed, moved)
  }

  for name, area in staffed.areas {
    if base.areas.get(name)?.airway == area.airway { continue }
    if moved.areas.get(name)?.airway == area.airway { continue }
    seen: read Airway = staffed.airways[area.airway]
    if base.airways.get(area.airway) == seen
        and moved.airways.get(area.airway) is some(now)
        and not now.meets(seen) {
      fail Rejection.conflict("airway", area.airway)
    }
  }
}

// One planner's upset may set a door or a fan that the other dropped. The refusal names the change
// that isn't mine.
fn refuse_if_unfitted(upsets: Map<Name, Upset>, airways: Map<Name, Airway>, mine: Network)
    fails Rejection {
  claim if succeeds {
    every _, upset in upsets {
      every it in upset.settings { is_fitted(airways, it) }
    }
  }

  claim if fails {
    fails :conflict(_, name) and any upset_name, upset in upsets {
      any it in upset.settings {
        (name == upset_name or name == it.airway) and not is_fitted(airways, it)
      }
    }
  }

  for name, upset in upsets {
    for it in upset.settings {
      if is_fitted(airways, it) { continue }
      if is_fitted(mine.airways, it) { fail Rejection.conflict("airway", it.airway) }
      fail Rejection.conflict("upset", name)
    }
  }
}

pub fn items<V: Equal + Copy + Owned>(
  kind: Str,
  base: Map<Name, V>,
  mine: Map<Name, V>,
  theirs: Map<Name, V>,
) -> Map<Name, V> fails Rejection {
  claim if succeeds {
    every name: Name {
      keeps_changes(result.get(name), base.get(name), mine.get(name), theirs.get(name))
    }
  }

  claim if fails {
    fails :conflict(_, name) and clashes(base.get(name), mine.get(name), theirs.get(name))
  }

  var merged = copy theirs
  names = mine.keys() + base.keys()
  for done, name in names {
    invariant every other: Name {
      if names[..done].has(other) {
        keeps_changes(merged.get(other), base.get(other), mine.get(other), theirs.get(other))
      } else {
        merged.get(other) == theirs.get(other)
      }
    }

    if mine.get(name) == base.get(name) { continue }
    if theirs.get(name) != base.get(name) and theirs.get(name) != mine.get(name) {
      fail Rejection.conflict(kind, name)
    }

    if mine.get(name) is some(item) { merged[name] = item } else { merged.swap_remove(name) }
  }

  merged
}
