// Lines up two sides' airways for a merge. Items are merged by name, so each airway is first given
// one name in the base and on both sides, whatever either side has renamed.
import ./merge
import ./network { Airway, Network }
import ./rejection { Rejection }
import ./renames { Renames }
import ./units { Name }
import ./upset { NewNames }

// A network, and its renames since the base.
pub data Side { network: read Network, renames: read Renames }

// A merged network, and its renames since each side's.
pub data Merged { network: Frozen<Network>, since_mine: Renames, since_theirs: Renames }

// `merged` has every change that either side made, and no others, where each airway goes by the
// name that the two sides agree on.
pub spec fn joins(merged: Network, base: Network, mine: Side, theirs: Side) -> Bool {
  if mine.renames.is_empty() and theirs.renames.is_empty() {
    return merge.is_merge_of(merged, base, mine.network, theirs.network)
  }

  agreed_names(base, mine, theirs) returns agreed
    and merge.is_merge_of(
      merged,
      base.renamed(agreed.names),
      mine.network.renamed(mine.new_names(base, agreed.names)),
      theirs.network.renamed(theirs.new_names(base, agreed.names)),
    )
}

pub fn merge_sides(base: Network, mine: Side, theirs: Side) -> Merged fails Rejection {
  claim if succeeds { joins(result.network, base, mine, theirs) }
  claim succeeds or fails :conflict(_, _) or fails :too_many(_)
  claim if succeeds and mine.renames.is_empty() and theirs.renames.is_empty() {
    result.since_mine.is_empty() and result.since_theirs.is_empty()
  }

  claim if mine.renames.is_empty()
      and theirs.renames.is_empty()
      and merge.networks(base, mine.network, theirs.network) returns _ {
    succeeds
  }

  // Most merges have nothing to line up. This spares them a copy of all three networks, and the two
  // claims above rest on it.
  if mine.renames.is_empty() and theirs.renames.is_empty() {
    network = Frozen.of(merge.networks(base, mine.network, theirs.network))
    return Merged { network, since_mine: Renames(), since_theirs: Renames() }
  }

  agreed = agreed_names(base, mine, theirs)
  my_names = mine.new_names(base, agreed.names)
  their_names = theirs.new_names(base, agreed.names)
  network = merge.networks(
    base.renamed(agreed.names),
    mine.network.renamed(my_names),
    theirs.network.renamed(their_names),
  ) catch :conflict("airway", name) {
    fail Rejection.conflict("airway", agreed.name_on(mine, base, name))
  }

  Merged {
    since_mine: Renames.by(my_names, mine.network, network),
    since_theirs: Renames.by(their_names, theirs.network, network),
    network: Frozen.of(network),
  }
}

// An airway's name is part of its item.
data Named { name: Name, airway: Airway }

// Returns the base's airways that neither side dropped, by their names in the base.
fn kept_airways(base: Network, mine: Side, theirs: Side) -> Map<Name, Named> fails Rejection {
  // Neither side's rename is lost, and none overrides what the other did to that airway.
  claim if succeeds {
    every name: Name {
      merge.keeps_changes(
        result.get(name),
        base.airways.get(name).map(airway => Named { name, airway }),
        mine.versions(base).get(name),
        theirs.versions(base).get(name),
      )
    }
  }

  var unchanged = Map<Name, Named>()
  for name, airway in base.airways { unchanged[name] = Named { name, airway } }
  prove every name: Name {
    unchanged.get(name) == base.airways.get(name).map(airway => Named { name, airway })
  }

  merge.items(
    "airway",
    unchanged,
    mine.versions(base),
    theirs.versions(base),
  ) catch :conflict(_, origin) {
    fail Rejection.conflict("airway", mine.name_for(base, origin))
  }
}

// The name that each airway goes by in the merge.
data Agreed {
  names: NewNames,            // By its name in the base.
  origins: Map<Name, Name?>,  // The other way round, with none for an airway that was added.
}

// Returns what a side calls the airway that goes by `name` in the merge.
fn Agreed.name_on(self, side: Side, base: Network, name: Name) -> Name {
  if @origins[name] is some(origin) { side.name_for(base, origin) } else { name }
}

// Returns a name for each of the base's airways, which no other airway on either side is given.
fn agreed_names(base: Network, mine: Side, theirs: Side) -> Agreed fails Rejection {
  claim if succeeds {
    kept_airways(base, mine, theirs) returns kept
      and every origin, it in kept { result.names.get(origin) == it.name }
  }

  kept = kept_airways(base, mine, theirs)
  var names = NewNames(), origins = Map<Name, Name?>()
  for name in mine.added(base) + theirs.added(base) { origins[name] = none }
  for origin, it in kept {
    invariant every other, version in kept { _rest.has(other) or names.get(other) == version.name }

    if origins.has(it.name) { fail Rejection.conflict("airway", it.name) }
    names[origin] = it.name
    origins[it.name] = origin
  }

  // A dropped airway goes by a number if another has taken its name. It's left out of the merge,
  // but an area or an upset that still relies on it mustn't pass to the other one.
  var number = 0
  for origin, _ in base.airways {
    invariant every other, version in kept { names.get(other) == version.name }

    if kept.has(origin) { continue }
    var name = origin
    while origins.has(name) {
      number += 1
      name = "{number}"
    }

    names[origin] = name
    origins[name] = origin
  }

  Agreed { names, origins }
}

// Returns what this side has made of the base's airways, by their names in the base.
fn Side.versions(self, base: Network) -> Map<Name, Named> {
  claim every origin, it in result {
    @renames.origin(base, it.name) == origin and @network.airways.get(it.name) == it.airway
  }

  claim every name, _ in @network.airways {
    if @renames.origin(base, name) is some(origin) { result.has(origin) }
  }

  var versions = Map<Name, Named>()
  for name, airway in @network.airways {
    if @renames.origin(base, name) is some(origin) { versions[origin] = Named { name, airway } }
  }

  versions
}

// Returns what this side calls one of the base's airways, or what the base does if it was dropped.
fn Side.name_for(self, base: Network, origin: Name) -> Name {
  @versions(base).get(origin)?.name else origin
}

fn Side.added(self, base: Network) -> List<Name> {
  @network.airways.keys().filter(name => @renames.origin(base, name) is none)
}

// Returns the agreed names that differ from this side's.
fn Side.new_names(self, base: Network, agreed: NewNames) -> NewNames {
  var names = NewNames()
  for name, _ in @network.airways {
    if @renames.origin(base, name) is some(origin) and agreed[origin] != name {
      names[name] = agreed[origin]
    }
  }

  names
}
