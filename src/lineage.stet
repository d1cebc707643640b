// Lets an airway be recognized in any earlier revision, so that a session can catch up with many
// commits at once. An airway gets a mark when it's first committed, and keeps it until it's
// dropped, so there are never more marks than airways. One in older data may have no mark. Then
// it's known by its name, and gets a mark when it's renamed.
import bytes { Bytes }
import ./network { Network }
import ./renames { Renames }
import ./units { Name }

// The revision that marked an airway, and its names before and after that. `from` is none if the
// airway was new. No two airways have the same mark.
data Mark { revision: Int, from: Name?, to: Name }

// By each airway's present name.
pub type Lineage { marks: Map<Name, Mark> = Map() }

pub Lineage is Bytes

pub fn Lineage.new() -> Lineage { Lineage {} }

pub spec fn Lineage.is_empty(self) -> Bool { @marks.is_empty() }

// The revision that added an airway, if that's known.
pub spec fn Lineage.added_in(self, name: Name) -> Int? {
  if @marks.get(name) is some(mark) and mark.from is none { mark.revision } else { none }
}

// This is the lineage of `base`. Returns that of the revision that has this number and network.
pub fn Lineage.next(
  self,
  base: Network,
  revision: Int,
  network: Network,
  renames: Renames,
) -> Lineage {
  claim every name, _ in network.airways {
    result.added_in(name)
      == if renames.origin(base, name) is some(earlier) { @added_in(earlier) } else { revision }
  }

  var marks = Map<Name, Mark>()
  for name, _ in network.airways {
    from = renames.origin(base, name)
    if from is some(earlier) and @marks.get(earlier) is some(mark) {
      marks[name] = mark
    } else if from != name {
      marks[name] = Mark { revision, from, to: name }
    }
  }

  Lineage { marks }
}

// Returns the renames since the earlier revision that has this number, network and lineage.
pub fn Lineage.since(self, revision: Int, base: Network, earlier: Lineage) -> Renames {
  claim if @is_empty() { result.is_empty() }

  // An airway that was added later is never taken for one of that revision's, whatever it's called.
  claim every name: Name {
    if @added_in(name) is some(added) and added > revision { result.origin(base, name) is none }
  }

  names_then = Map<Mark, Name>.of_pairs(earlier.marks.map((name, mark) => (mark, name)))
  var renames = Renames()
  for name, mark in @marks {
    renames.set(
      base,
      name,
      if mark.revision <= revision { names_then.get(mark) } else { mark.from },
    )
  }

  renames
}
