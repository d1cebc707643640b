// A network that a session is editing, which keeps track of its airways through those edits.
import ./alignment { Side }
import ./network { Edit, Network }
import ./rejection { Rejection }
import ./renames { Renames }
import ./units { Name }

// In each method, `base` is the committed network that the plan is built on.
pub type Plan {
  pub readonly network: Network,
  pub readonly renames: Renames = Renames(),  // Since the base.

  // The base's airways that have been dropped, by the name that they had then, oldest first.
  dropped: Map<Name, List<Name>> = Map(),
}

spec fn Plan.dropped_as(self, name: Name) -> [Name] {
  if @dropped.get(name) is some(origins) { origins } else { [] }
}

// It has exactly the base's airways, areas and upsets, and has renamed and dropped nothing.
pub spec fn Plan.is_new_on(self, base: Network) -> Bool {
  identical(@network, base)
    and @renames.is_empty()
    and every name: Name { @dropped_as(name).is_empty() }
}

pub fn Plan.new(base: Network) -> Plan {
  claim result.is_new_on(base)

  Plan { network: base }
}

pub fn Plan.as_side(self) -> Side { Side { network: @network, renames: @renames } }

// The network has changed as the edit says, and its airways are still the ones that they were.
pub spec fn Plan.is_edit_of(self, before: Plan, base: Network, change: Edit) -> Bool {
  @network.is_edit_of(before.network, change) and match change {
    :rename_tunnel(name, new_name) => @has_renamed(name, new_name, before, base)
    :drop_tunnel(name) => @has_dropped(name, before, base)
    :tunnel(name, _, _, _) if not before.network.airways.has(name) => @has_added(name, before, base)
    else => identical(@renames, before.renames) and identical(@dropped, before.dropped)
  }
}

// A renamed airway is still the one that it was.
spec fn Plan.has_renamed(self, name: Name, new_name: Name, before: Plan, base: Network) -> Bool {
  @renames.origin(base, new_name) == before.renames.origin(base, name)
    and identical(@dropped, before.dropped)
    and every other: Name {
      other == name
        or other == new_name
        or @renames.origin(base, other) == before.renames.origin(base, other)
    }
}

// A dropped airway is remembered if the base has it.
spec fn Plan.has_dropped(self, name: Name, before: Plan, base: Network) -> Bool {
  origin = before.renames.origin(base, name)
  @differs_only_in(name, before, base)
    and @dropped_as(name) == before.dropped_as(name) + if origin is some(it) { [it] } else { [] }
}

// A tunnel that's added is the last one that was dropped under its name, or else new.
spec fn Plan.has_added(self, name: Name, before: Plan, base: Network) -> Bool {
  @differs_only_in(name, before, base)
    and if before.dropped_as(name).last() is some(it) {
      (@renames.origin(base, name) == it or not base.airways.has(it))
        and @dropped_as(name) + [it] == before.dropped_as(name)
    } else {
      @renames.origin(base, name) is none and @dropped_as(name).is_empty()
    }
}

spec fn Plan.differs_only_in(self, name: Name, before: Plan, base: Network) -> Bool {
  every other: Name {
    other == name
      or (@renames.origin(base, other) == before.renames.origin(base, other)
        and @dropped_as(other) == before.dropped_as(other))
  }
}

pub fn Plan.apply(edit self, base: Network, change: Edit) fails Rejection {
  claim succeeds == (old @network).allows(change)
  claim if succeeds { @is_edit_of(old self, base, change) }
  claim if fails { identical(self, old self) }

  is_added = change is :tunnel(name, _, _, _) and not @network.airways.has(name)
  @network.apply(change)
  match change {
    :rename_tunnel(name, new_name) => {
      origin = @renames.origin(base, name)
      @renames.forget(name)
      @renames.set(base, new_name, origin)
    }
    :drop_tunnel(name) => {
      if @renames.origin(base, name) is some(origin) {
        @dropped.get_or_insert(name, []).push(origin)
      }

      @renames.forget(name)
    }
    :tunnel(name, _, _, _) if is_added => {
      origin = if edit @dropped.get(name) is some(origins) { origins.pop() } else { none }
      @renames.set(base, name, origin)
    }
    else => {}
  }
}

// Returns a plan that has the same changes, but is built on the other side's network.
pub fn Plan.rebased(self, base: Network, theirs: Side) -> Plan fails Rejection {
  claim if succeeds { alignment.joins(result.network, base, @as_side(), theirs) }

  merged = alignment.merge_sides(base, @as_side(), theirs)

  // A dropped airway can only come back if they still have it. It then has its name in the base,
  // since renaming it would have conflicted with the drop.
  var dropped = Map<Name, List<Name>>()
  for name, origins in @dropped {
    kept =
      origins.filter(it => theirs.network.airways.has(it) and theirs.renames.origin(base, it) == it)
    if not kept.is_empty() { dropped[name] = kept }
  }

  Plan { network: merged.network.into_owned(), renames: merged.since_theirs, dropped }
}
