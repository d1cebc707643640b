// Brings a plan and other planners' commits together. An airway, with its door and its fan, is one
// item, and so is an area or an upset. Two planners conflict if they changed the same item in
// different ways. Items are matched by name, once renamed airways have been given one name on all
// sides.
import ./network { Airway, Network, is_fitted }
import ./rejection { Rejection }
import ./renames { Renames }
import ./units { Name }
import ./upset { NewNames }

// `merged` has every change that either side made to `base`, and no others, and each side's newly
// placed crews are where it put them.
pub spec fn has_both(merged: Network, base: Network, mine: Network, theirs: Network) -> Bool {
  (every name: Name {
    keeps_changes(
      merged.airways.get(name),
      base.airways.get(name),
      mine.airways.get(name),
      theirs.airways.get(name),
    )
  })
    and every name: Name {
      keeps_changes(
        merged.areas.get(name),
        base.areas.get(name),
        mine.areas.get(name),
        theirs.areas.get(name),
      )
    }
    and every name: Name {
      keeps_changes(
        merged.upsets.get(name),
        base.upsets.get(name),
        mine.upsets.get(name),
        theirs.upsets.get(name),
      )
    }
    and leaves_in_place(merged, base, mine, theirs)
    and leaves_in_place(merged, base, theirs, mine)
}

// An area that only `staffed` has put in an airway is still by a junction that it saw there.
spec fn leaves_in_place(merged: Network, base: Network, staffed: Network, other: Network) -> Bool {
  every name, area in staffed.areas {
    if is_in_neither(name, area.airway, base, other) {
      merged.areas.get(name) == area
        and staffed.airways.get(area.airway) is some(seen)
        and merged.airways.get(area.airway) is some(now)
        and not is_elsewhere(now, seen)
    }
  }
}

spec fn is_in_neither(area: Name, airway: Name, base: Network, other: Network) -> Bool {
  base.areas.get(area)?.airway != airway and other.areas.get(area)?.airway != airway
}

spec fn is_elsewhere(now: Airway, was: Airway) -> Bool {
  now.from != was.from and now.from != was.to and now.to != was.from and now.to != was.to
}

spec fn keeps_changes<V: Exact + Equal>(merged: V?, base: V?, mine: V?, theirs: V?) -> Bool {
  (mine == base or merged == mine)
    and (theirs == base or merged == theirs)
    and (mine != base or theirs != base or merged == base)
}

// Both sides changed an item, in different ways.
spec fn clashes<V: Exact + Equal>(base: V?, mine: V?, theirs: V?) -> Bool {
  mine != base and theirs != base and mine != theirs
}

// One side has an area in this airway, and the other has dropped the airway.
spec fn strands(airway: Name, base: Network, staffed: Network, dropped: Network) -> Bool {
  base.airways.has(airway)
    and not dropped.airways.has(airway)
    and any _, area in staffed.areas { area.airway == airway }
}

// One side alone has put an area in this airway, and the other alone has moved the airway away from
// both its junctions.
spec fn carries_off(airway: Name, base: Network, staffed: Network, moved: Network) -> Bool {
  base.airways.get(airway) is some(was)
    and staffed.airways.get(airway) == was
    and moved.airways.get(airway) is some(now)
    and is_elsewhere(now, was)
    and any name, area in staffed.areas {
      area.airway == airway and is_in_neither(name, airway, base, moved)
    }
}

// One side has an upset that sets a door or a fan, and the other has dropped that. The name is the
// upset's or the airway's.
spec fn unfits(name: Name, base: Network, setting: Network, dropped: Network) -> Bool {
  any upset_name, upset in setting.upsets {
    any it in upset.settings {
      (name == upset_name or name == it.airway)
        and is_fitted(base.airways, it)
        and not is_fitted(dropped.airways, it)
    }
  }
}

pub fn networks(base: Network, mine: Network, theirs: Network) -> Network fails Rejection {
  claim if succeeds { has_both(result, base, mine, theirs) }

  // Nothing is refused but a real conflict, or a mine that's too large.
  claim succeeds or fails :conflict(_, _) or fails :too_many(_)
  claim if fails :conflict(_, name) {
    clashes(base.airways.get(name), mine.airways.get(name), theirs.airways.get(name))
      or clashes(base.areas.get(name), mine.areas.get(name), theirs.areas.get(name))
      or clashes(base.upsets.get(name), mine.upsets.get(name), theirs.upsets.get(name))
      or strands(name, base, mine, theirs)
      or strands(name, base, theirs, mine)
      or carries_off(name, base, mine, theirs)
      or carries_off(name, base, theirs, mine)
      or unfits(name, base, mine, theirs)
      or unfits(name, base, theirs, mine)
  }

  airways = items("airway", base.airways, mine.airways, theirs.airways)
  areas = items("area", base.areas, mine.areas, theirs.areas)
  upsets = items("upset", base.upsets, mine.upsets, theirs.upsets)

  // One planner may have put an area in an airway that the other dropped, or moved elsewhere.
  for _, area in areas {
    if not airways.has(area.airway) { fail Rejection.conflict("airway", area.airway) }
  }

  refuse_if_moved(base, mine, theirs)
  refuse_if_moved(base, theirs, mine)

  // Or an upset may set a door or a fan that the other dropped. The refusal names their change.
  for name, upset in upsets {
    for it in upset.settings {
      if is_fitted(airways, it) { continue }
      if is_fitted(mine.airways, it) { fail Rejection.conflict("airway", it.airway) }
      fail Rejection.conflict("upset", name)
    }
  }

  Network.of(airways, areas, upsets)
}

fn refuse_if_moved(base: Network, staffed: Network, moved: Network) fails Rejection {
  claim if succeeds {
    every name: Name { not carries_off(name, base, staffed, moved) }
  }

  claim if fails {
    fails :conflict(_, name) and carries_off(name, base, staffed, moved)
  }

  for name, area in staffed.areas {
    if base.areas.get(name)?.airway == area.airway { continue }
    if moved.areas.get(name)?.airway == area.airway { continue }
    seen: read Airway = staffed.airways[area.airway]
    if base.airways.get(area.airway) == seen
        and moved.airways.get(area.airway) is some(now)
        and not now.meets(seen) {
      fail Rejection.conflict("airway", area.airway)
    }
  }
}

fn items<V: Equal + Copy + Owned>(
  kind: Str,
  base: Map<Name, V>,
  mine: Map<Name, V>,
  theirs: Map<Name, V>,
) -> Map<Name, V> fails Rejection {
  claim if succeeds {
    every name: Name {
      keeps_changes(result.get(name), base.get(name), mine.get(name), theirs.get(name))
    }
  }

  claim if fails {
    fails :conflict(_, name) and clashes(base.get(name), mine.get(name), theirs.get(name))
  }

  var merged = copy theirs
  names = mine.keys() + base.keys()
  for done, name in names {
    invariant every other: Name {
      if names[..done].has(other) {
        keeps_changes(merged.get(other), base.get(other), mine.get(other), theirs.get(other))
      } else {
        merged.get(other) == theirs.get(other)
      }
    }

    if mine.get(name) == base.get(name) { continue }
    if theirs.get(name) != base.get(name) and theirs.get(name) != mine.get(name) {
      fail Rejection.conflict(kind, name)
    }

    if mine.get(name) is some(item) { merged[name] = item } else { merged.swap_remove(name) }
  }

  merged
}

// ## Renamed airways

// A network, and its renames since the base.
pub data Side { network: read Network, renames: read Renames }

// A merged network, and its renames since each side's.
pub data Merged { network: Frozen<Network>, since_mine: Renames, since_theirs: Renames }

// `merged` has every change that either side made, and no others, where each airway goes by the
// name that the two sides agree on.
pub spec fn joins(merged: Network, base: Network, mine: Side, theirs: Side) -> Bool {
  if mine.renames.is_empty() and theirs.renames.is_empty() {
    return has_both(merged, base, mine.network, theirs.network)
  }

  agreed_names(base, mine, theirs) returns names
    and has_both(
      merged,
      base.renamed(names),
      mine.network.renamed(mine.new_names(base, names)),
      theirs.network.renamed(theirs.new_names(base, names)),
    )
}

pub fn sides(base: Network, mine: Side, theirs: Side) -> Merged fails Rejection {
  claim if succeeds { joins(result.network, base, mine, theirs) }
  claim succeeds or fails :conflict(_, _) or fails :too_many(_)
  claim if succeeds and mine.renames.is_empty() and theirs.renames.is_empty() {
    result.since_mine.is_empty() and result.since_theirs.is_empty()
  }

  claim if mine.renames.is_empty()
      and theirs.renames.is_empty()
      and networks(base, mine.network, theirs.network) returns _ {
    succeeds
  }

  if mine.renames.is_empty() and theirs.renames.is_empty() {
    network = Frozen.of(networks(base, mine.network, theirs.network))
    return Merged { network, since_mine: Renames(), since_theirs: Renames() }
  }

  names = agreed_names(base, mine, theirs)
  (my_names, their_names) = (mine.new_names(base, names), theirs.new_names(base, names))
  network = networks(
    base.renamed(names),
    mine.network.renamed(my_names),
    theirs.network.renamed(their_names),
  ) catch :conflict("airway", name) {
    // The refusal calls it what my plan does, or what the base does if I dropped it.
    origin =
      names.keys().first_where(it => names[it] == name) else fail Rejection.conflict("airway", name)
    fail Rejection.conflict("airway", mine.versions(base).get(origin)?.name else origin)
  }

  Merged {
    since_mine: Renames.by(my_names, mine.network, network),
    since_theirs: Renames.by(their_names, theirs.network, network),
    network: Frozen.of(network),
  }
}

// An airway's name is part of its item.
data Named { name: Name, airway: Airway }

// Returns the base's airways that neither side dropped, by their names in the base.
fn kept_airways(base: Network, mine: Side, theirs: Side) -> Map<Name, Named> fails Rejection {
  // Neither side's rename is lost, and none overrides what the other did to that airway.
  claim if succeeds {
    every name: Name {
      keeps_changes(
        result.get(name),
        base.airways.get(name).map(airway => Named { name, airway }),
        mine.versions(base).get(name),
        theirs.versions(base).get(name),
      )
    }
  }

  var unchanged = Map<Name, Named>()
  for name, airway in base.airways { unchanged[name] = Named { name, airway } }
  prove every name: Name {
    unchanged.get(name) == base.airways.get(name).map(airway => Named { name, airway })
  }

  my_versions = mine.versions(base)
  items("airway", unchanged, my_versions, theirs.versions(base)) catch :conflict(_, name) {
    fail Rejection.conflict("airway", my_versions.get(name)?.name else name)
  }
}

// Returns a name for each of the base's airways, which no other airway on either side is given.
fn agreed_names(base: Network, mine: Side, theirs: Side) -> NewNames fails Rejection {
  claim if succeeds {
    kept_airways(base, mine, theirs) returns kept
      and every origin, it in kept { result.get(origin) == it.name }
  }

  kept = kept_airways(base, mine, theirs)
  var names = NewNames(), taken = Set.of(mine.added(base) + theirs.added(base))
  for origin, it in kept {
    invariant every other, version in kept { _rest.has(other) or names.get(other) == version.name }

    if not taken.add(it.name) { fail Rejection.conflict("airway", it.name) }
    names[origin] = it.name
  }

  // A dropped airway goes by a number if another has taken its name. It's left out of the merge,
  // but an area or an upset that still relies on it mustn't pass to the other one.
  var number = 0
  for origin, _ in base.airways {
    invariant every other, version in kept { names.get(other) == version.name }

    if kept.has(origin) { continue }
    var name = origin
    while not taken.add(name) {
      number += 1
      name = "{number}"
    }

    names[origin] = name
  }

  names
}

// Returns what this side has made of the base's airways, by their names in the base.
fn Side.versions(self, base: Network) -> Map<Name, Named> {
  claim every origin, it in result {
    @renames.origin(base, it.name) == origin and @network.airways.get(it.name) == it.airway
  }

  claim every name, _ in @network.airways {
    if @renames.origin(base, name) is some(origin) { result.has(origin) }
  }

  var versions = Map<Name, Named>()
  for name, airway in @network.airways {
    if @renames.origin(base, name) is some(origin) { versions[origin] = Named { name, airway } }
  }

  versions
}

fn Side.added(self, base: Network) -> List<Name> {
  @network.airways.keys().filter(name => @renames.origin(base, name) is none)
}

// Returns the agreed names that differ from this side's.
fn Side.new_names(self, base: Network, agreed: NewNames) -> NewNames {
  var names = NewNames()
  for name, _ in @network.airways {
    if @renames.origin(base, name) is some(origin) and agreed[origin] != name {
      names[name] = agreed[origin]
    }
  }

  names
}
