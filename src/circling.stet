// How often air comes round again. Following it pass by pass may take millions of passes, so the
// junctions are taken out one at a time instead, and what went to each is sent straight on. That's
// Gaussian elimination, in a form that never subtracts (Grassmann, Taksar and Heyman's), so a
// trickle beside a gale keeps its digits.

// Air that runs between two junctions. Its flow may be in any unit.
pub data Passage { from: Size, to: Size, flow: F64 }

// A junction as it was taken out. It names only junctions that are taken out later.
data Removal {
  junction: Size,
  outflow: F64,               // All that leaves it, and doesn't come straight back.
  shares: List<(Size, F64)>,  // The part of that which goes to each other junction.
  inflows: List<(Size, F64)>,
}

pub type Circling { removals: List<Removal> }

// A junction that's still there. What it `escapes` never comes back.
data Junction { escapes: F64, onward: Map<Size, F64> = Map(), sources: Set<Size> = Set() }

// How many passages it could add to take this junction out.
fn Junction.cost(self) -> Int { @onward.size * @sources.size }

// `escapes` has, for each junction, the flow that leaves it for good.
pub fn Circling.new(escapes: [F64], passages: [Passage]) -> Circling {
  var junctions = escapes.map(flow => Junction { escapes: flow })
  for it in passages {
    junctions[it.from].onward.get_or_insert(it.to, 0.0) += it.flow
    junctions[it.to].sources.add(it.from)
  }

  // The cheapest goes first, which keeps a mesh sparse. A junction is queued again when it changes.
  var queue = Heap<(Int, Size)>(), removals = List<Removal>()
  var is_removed = List.filled(junctions.size, false)
  for at, it in junctions { queue.push((it.cost(), at), (a, b) => a < b) }
  while queue.pop((a, b) => a < b) is some((cost, at)) {
    if is_removed[at] or cost != junctions[at].cost() { continue }
    is_removed[at] = true
    removal = remove(edit junctions, at)
    for (other, _) in removal.shares + removal.inflows {
      queue.push((junctions[other].cost(), other), (a, b) => a < b)
    }

    removals.push(removal)
  }

  Circling { removals }
}

fn remove(edit junctions: [Junction], at: Size) -> Removal {
  gone = replace(edit junctions[at], Junction { escapes: 0.0 })
  outflow = gone.escapes + gone.onward.values().sum()
  shares = gone.onward.map((to, flow) => (to, flow / outflow))
  for (to, _) in shares { junctions[to].sources.swap_remove(at) }

  var inflows = List<(Size, F64)>()
  for from in gone.sources {
    flow = junctions[from].onward.swap_remove(at) else panic("a source leads here")
    inflows.push((from, flow))
    junctions[from].escapes += flow * (gone.escapes / outflow)
    for (to, share) in shares {
      if to == from { continue }
      if edit junctions[from].onward.get(to) is some(direct) {
        direct += flow * share
      } else {
        junctions[from].onward[to] = flow * share
        junctions[to].sources.add(from)
      }
    }
  }

  Removal { junction: at, outflow, shares, inflows }
}

// Returns how many times, on average, air that has just run along a passage will do so again. That
// may be infinite or NaN where the way out is too small for a float to hold.
pub fn Circling.repeats(self, passage: Passage) -> F64 {
  var arrivals = List.filled(@removals.size, 0.0)
  arrivals[passage.to] = 1.0
  for it in @removals {
    here = arrivals[it.junction]
    if here == 0.0 { continue }
    for (to, share) in it.shares { arrivals[to] += here * share }
  }

  // How often the air leaves each junction, for each unit of flow in the passage that it takes.
  var rates = List.filled(@removals.size, 0.0)
  for _, it in reverse @removals {
    total = arrivals[it.junction] + it.inflows.sum(((from, flow)) => rates[from] * flow)
    rates[it.junction] = total / it.outflow
    if it.junction == passage.from { break }
  }

  rates[passage.from] * passage.flow
}
