// A slow, exact calculation of fresh air, which shares nothing with fresh_air.stet or
// circling.stet. It takes the whole mine's junctions out one at a time, in whole numbers.
import big { Nat }
import ./laws { Flows }
import ./network { Network }
import ./units { Flow, Name }

// An airway's air, in the direction that it runs.
pub data Leg { airway: Name, from: Name, to: Name, flow: Flow }

pub fn legs_of(network: Network, flows: Flows) -> List<Leg> {
  network.airways.filter_map((airway, it) => {
    flow = flows[airway]
    if flow == 0 { return none }
    (from, to) = if flow > 0 { (it.from, it.to) } else { (it.to, it.from) }
    Leg { airway, from, to, flow: flow.abs() }
  })
}

// Rounded flows don't balance exactly, so some may seem to have no way on to the surface.
pub fn without_dead_ends(legs: [Leg]) -> List<Leg> {
  var leads_out = Set<Name>.of(["surface"])
  for _ in legs {
    for leg in legs {
      if leads_out.has(leg.to) { leads_out.add(leg.from) }
    }
  }

  legs.filter(leg => leads_out.has(leg.to))
}

pub data Share { part: Nat, whole: Nat }

// No junction has this name. It's where air goes if it doesn't count.
const spent = "(spent)"

// The share of an airway's air that goes on to the surface before it's in that airway again.
pub fn share_reaching_surface(legs: [Leg], airway: Name) -> Share {
  nothing = Share { part: Nat.zero(), whole: Nat.from_u64(1) }
  watched = legs.first_where(leg => leg.airway == airway) else return nothing

  // For each junction, the proportions in which its air goes to other places.
  var splits = Map<Text, Map<Text, Nat>>()
  for leg in legs {
    if leg.from == "surface" { continue }
    to: Text = if leg.airway == airway { spent } else { leg.to }
    add_to(edit splits.get_or_insert(leg.from, Map()), to, nat(leg.flow.units))
  }

  var result = Map<Text, Nat>.of_pairs([(watched.to, nat(1))])
  for junction in splits.keys() {
    var onward = splits.swap_remove(junction) else panic("it's a key")
    onward.swap_remove(junction)  // Air that comes straight back leaves by the other ways.
    if onward.is_empty() { onward[spent] = nat(1) }
    bypass(edit result, junction, onward)
    for _, edit split in splits { bypass(edit split, junction, onward) }
  }

  Share { part: result.get("surface") else Nat.zero(), whole: total(result) }
}

// Sends what went to `junction` straight to where it would go next.
fn bypass(edit split: Map<Text, Nat>, junction: Text, onward: Map<Text, Nat>) {
  through = split.swap_remove(junction) else return
  for _, edit weight in split { weight = weight.mul(total(onward)) }
  for to, weight in onward { add_to(edit split, to, through.mul(weight)) }
}

fn add_to(edit split: Map<Text, Nat>, to: Text, weight: Nat) {
  split[to] = weight.add(split.get(to) else Nat.zero())
}

fn total(split: Map<Text, Nat>) -> Nat {
  var sum = Nat.zero()
  for _, weight in split { sum = sum.add(weight) }
  sum
}

fn nat(n: Int) -> Nat { Nat.from_u64(u64(n)) }

// This share of a flow, with `trillionths` more of that flow, rounded down.
pub fn Share.of(self, flow: Flow, trillionths: Int = 0) -> Flow {
  trillion = nat(1_000_000_000_000)
  part = @part.mul(trillion).add(@whole.mul(nat(trillionths)))
  division = nat(flow.units).mul(part).div_rem(@whole.mul(trillion)) else panic("no air")
  Flow.units(Int(division.quotient.to_u64() else panic("that's more than the flow")))
}
