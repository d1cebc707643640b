// Says which airway is which, between a network and an earlier one that it came from.
import ./network { Network }
import ./units { Name }
import ./upset { NewNames }

pub type Renames {
  // An airway is the earlier one that had its name, unless it's listed here. Then it's with the
  // name that it had, or with none if it's new.
  earlier: Map<Name, Name?> = Map(),
}

pub fn Renames.new() -> Renames { Renames {} }

// Whether airways can be matched by name.
pub fn Renames.is_empty(self) -> Bool { @earlier.is_empty() }

// Returns the name in `base` of the airway that's now called `name`, or none if it's new.
pub fn Renames.origin(self, base: Network, name: Name) -> Name? {
  claim if @is_empty() {
    result == if base.airways.has(name) { some(name) } else { none }
  }

  earlier = try (if @earlier.get(name) is some(listed) { listed } else { some(name) })
  if base.airways.has(earlier) { earlier } else { none }
}

// Only what differs is listed, so a long run of renames takes no more room than one.
pub fn Renames.set(edit self, base: Network, name: Name, origin: Name?) {
  goes_without_saying = if base.airways.has(name) { origin == name } else { origin is none }
  if goes_without_saying { @earlier.swap_remove(name) } else { @earlier[name] = origin }
}

// For a name that no airway has any more.
pub fn Renames.forget(edit self, name: Name) { @earlier.swap_remove(name) }

// `later` came from `base` by giving its airways these names, and perhaps dropping some of them.
pub fn Renames.by(names: NewNames, base: Network, later: Network) -> Renames {
  var renames = Renames()
  for name, _ in names { renames.set(base, name, none) }
  for name, new_name in names {
    if later.airways.has(new_name) { renames.set(base, new_name, name) }
  }

  renames
}
