// Says which airway is which, between a network and an earlier one that it came from.
import ./network { Edit, Network }
import ./rejection { Rejection }
import ./units { Name }
import ./upset { NewNames }

pub type Renames {
  // An airway is the earlier one that had its name, unless it's listed here. Then it's with the
  // name that it had, or with none if it's new.
  earlier: Map<Name, Name?> = Map(),

  // The earlier airways that a session has dropped, by the name that they had then, oldest first.
  dropped: Map<Name, List<Name>> = Map(),
}

pub fn Renames.new() -> Renames { Renames {} }

// Whether airways can be matched by name.
pub fn Renames.is_empty(self) -> Bool { @earlier.is_empty() }

// Returns the name in `base` of the airway that's now called `name`, or none if it's new.
pub fn Renames.origin(self, base: Network, name: Name) -> Name? {
  claim if @is_empty() {
    result == if base.airways.has(name) { some(name) } else { none }
  }

  earlier = try (if @earlier.get(name) is some(listed) { listed } else { some(name) })
  if base.airways.has(earlier) { earlier } else { none }
}

// Only what differs is listed, so a long run of renames takes no more room than one.
pub fn Renames.set(edit self, base: Network, name: Name, origin: Name?) {
  goes_without_saying = if base.airways.has(name) { origin == name } else { origin is none }
  if goes_without_saying { @earlier.swap_remove(name) } else { @earlier[name] = origin }
}

// `later` came from `base` by giving its airways these names, and perhaps dropping some of them.
pub fn Renames.by(names: NewNames, base: Network, later: Network) -> Renames {
  var renames = Renames()
  for name, _ in names { renames.set(base, name, none) }
  for name, new_name in names {
    if later.airways.has(new_name) { renames.set(base, new_name, name) }
  }

  renames
}

// ## In a session

pub spec fn Renames.dropped_as(self, name: Name) -> [Name] {
  if @dropped.get(name) is some(origins) { origins } else { [] }
}

// A renamed airway is still the one that it was. A tunnel that's added is the last one that was
// dropped under its name, or else new. The rest are as they were. `plan` is from before the edit.
pub spec fn Renames.follows(
  self,
  before: Renames,
  base: Network,
  plan: Network,
  change: Edit,
) -> Bool {
  match change {
    :rename_tunnel(name, new_name) => @origin(base, new_name) == before.origin(base, name)
      and identical(@dropped, before.dropped)
      and every other: Name {
        other == name or other == new_name or @origin(base, other) == before.origin(base, other)
      }
    :drop_tunnel(name) => @differs_only_in(name, before, base)
      and @dropped_as(name)
        == before.dropped_as(name) + if before.origin(base, name) is some(it) { [it] } else { [] }
    :tunnel(name, _, _, _) if not plan.airways.has(name) => @differs_only_in(name, before, base)
      and if before.dropped_as(name).last() is some(it) {
        (@origin(base, name) == it or not base.airways.has(it))
          and @dropped_as(name) + [it] == before.dropped_as(name)
      } else {
        @origin(base, name) is none and @dropped_as(name).is_empty()
      }
    else => identical(self, before)
  }
}

spec fn Renames.differs_only_in(self, name: Name, before: Renames, base: Network) -> Bool {
  every other: Name {
    other == name
      or (@origin(base, other) == before.origin(base, other)
        and @dropped_as(other) == before.dropped_as(other))
  }
}

// Makes an edit to a plan that came from `base`, and keeps track of its airways.
pub fn Renames.follow(edit self, base: Network, edit plan: Network, change: Edit) fails Rejection {
  claim succeeds == (old plan).allows(change)
  claim if succeeds { plan.is_edit_of(old plan, change) }
  claim if succeeds { @follows(old self, base, old plan, change) }
  claim if fails { identical(plan, old plan) and identical(self, old self) }

  is_added = change is :tunnel(name, _, _, _) and not plan.airways.has(name)
  plan.apply(change)
  match change {
    :rename_tunnel(name, new_name) => {
      origin = @origin(base, name)
      @earlier.swap_remove(name)
      @set(base, new_name, origin)
    }
    :drop_tunnel(name) => {
      if @origin(base, name) is some(origin) { @dropped.get_or_insert(name, []).push(origin) }
      @earlier.swap_remove(name)
    }
    :tunnel(name, _, _, _) if is_added => {
      origin = if edit @dropped.get(name) is some(origins) { origins.pop() } else { none }
      @set(base, name, origin)
    }
    else => {}
  }
}

// Takes over what a session had dropped before a refresh, if it's still committed.
pub fn Renames.keep_dropped(edit self, before: Renames, is_committed: fn(Name) -> Bool) {
  for name, origins in before.dropped {
    kept = origins.filter(it => is_committed(it))
    if not kept.is_empty() { @dropped[name] = kept }
  }
}
