// Says which airway is which, between a network and an earlier one that it came from.
import ./network { Network }
import ./units { Name }
import ./upset { NewNames }

// A name stands for the same airway in both, unless it's listed here. Then it's with the name that
// its airway had, or with none if it has passed to a new airway.
pub type Renames { earlier: Map<Name, Name?> = Map() }

pub fn Renames.new() -> Renames { Renames {} }

pub fn Renames.is_empty(self) -> Bool { @earlier.is_empty() }

// Returns the name in `base` of the airway that's now called `name`, or none if it's new.
pub fn Renames.origin(self, base: Network, name: Name) -> Name? {
  claim if @is_empty() {
    result == if base.airways.has(name) { some(name) } else { none }
  }

  earlier = try (if @earlier.get(name) is some(listed) { listed } else { some(name) })
  if base.airways.has(earlier) { earlier } else { none }
}

// The new name stands for what the old one did, the old one is free, and the rest are as they were.
pub spec fn Renames.is_one_more_than(
  self,
  before: Renames,
  base: Network,
  name: Name,
  new_name: Name,
) -> Bool {
  @origin(base, new_name) == before.origin(base, name)
    and (name == new_name or @origin(base, name) is none)
    and every other: Name {
      other == name or other == new_name or @origin(base, other) == before.origin(base, other)
    }
}

pub fn Renames.add(edit self, base: Network, name: Name, new_name: Name) {
  claim @is_one_more_than(old self, base, name, new_name)

  origin = @origin(base, name)
  @set(base, name, none)
  @set(base, new_name, origin)
}

// Only what differs is listed, so a long run of renames takes no more room than one.
pub fn Renames.set(edit self, base: Network, name: Name, origin: Name?) {
  goes_without_saying = if base.airways.has(name) { origin == name } else { origin is none }
  if goes_without_saying { @earlier.swap_remove(name) } else { @earlier[name] = origin }
}

// `later` came from `base` by giving its airways these names, and perhaps dropping some of them.
pub fn Renames.by(names: NewNames, base: Network, later: Network) -> Renames {
  var renames = Renames()
  for name, _ in names { renames.set(base, name, none) }
  for name, new_name in names {
    if later.airways.has(new_name) { renames.set(base, new_name, name) }
  }

  renames
}
