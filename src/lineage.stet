// Lets a renamed airway be recognized in any earlier revision, so that a session can catch up with
// many commits at once. An airway gets a mark when it's first renamed, and keeps it until it's
// dropped, so there are never more marks than airways.
import bytes { Bytes }
import ./network { Network }
import ./renames { Renames }
import ./units { Name }

// The revision that first renamed an airway. `from` is none if the airway was new in it, and took a
// name that another had. No two airways have the same mark.
data Mark { revision: Int, from: Name?, to: Name }

// By each airway's present name.
pub type Lineage { marks: Map<Name, Mark> = Map() }

pub Lineage is Bytes

pub fn Lineage.new() -> Lineage { Lineage {} }

pub spec fn Lineage.is_empty(self) -> Bool { @marks.is_empty() }

// Returns the lineage of the revision that has this number and network.
pub fn Lineage.next(self, revision: Int, network: Network, renames: Renames) -> Lineage {
  claim if @is_empty() and renames.is_empty() { result.is_empty() }

  if @marks.is_empty() and renames.is_empty() { return Lineage() }
  var marks = Map<Name, Mark>()
  for name, _ in network.airways {
    from = renames.earlier_name(name)
    if from is some(earlier) and @marks.get(earlier) is some(mark) {
      marks[name] = mark
    } else if from != name {
      marks[name] = Mark { revision, from, to: name }
    }
  }

  Lineage { marks }
}

// Returns the renames since the earlier revision that has this number, network and lineage.
pub fn Lineage.since(self, revision: Int, base: Network, earlier: Lineage) -> Renames {
  claim if @is_empty() { result.is_empty() }

  if @marks.is_empty() { return Renames() }
  names_then = Map<Mark, Name>.of_pairs(earlier.marks.map((name, mark) => (mark, name)))

  // Several airways may have been renamed from one name in turn. The first is the one that had it.
  var origins = Map<Name, Name?>(), found = Set<Name>()
  for it in @marks.entry_list().sorted_by(it => it.value.revision) {
    origin = if it.value.revision <= revision { names_then.get(it.value) } else { it.value.from }
    origins[it.key] = if origin is some(name) and found.add(name) { origin } else { none }
  }

  Renames.of(base, origins)
}
