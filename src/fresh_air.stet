// How much of an airway's flow is fresh. A booster fan can drive air round and round underground,
// and a crew gains nothing from the same air twice. So air counts only if it goes on to the surface
// without passing through that airway again. Streams mix evenly at each junction.
import graph { Graph }
import ./laws { Flows }
import ./network { Network }
import ./units { Flow, Name }

// Every intake and exhaust meets the open air at the junction with this name.
const surface = "surface"

// Air that's still circling after this many passes isn't counted as fresh.
const max_passes = 200

// A share is given this much for the floats' error, or one that's exact could be rounded down.
const float_error = 1e-12

// An airway's air, between junctions that go by number. `share` is its part of all that leaves
// `from`.
data Stream { from: Size, to: Size, flow: Flow, share: F64 = 0.0 }

pub type Currents {
  streams: List<Stream>,
  // The stream of each airway that flows as declared, and on to the surface.
  forward: Map<Name, Size>,
  exits: List<List<Size>>,  // The streams that leave each junction. Air ends at the surface.
  routes: Graph,
  districts: List<u32>,  // Junctions have the same number here if air circles between them.
}

// The most that could count as fresh in an airway.
pub spec fn Currents.carried(self, airway: Name) -> Flow {
  if @forward.get(airway) is some(index) and @streams.get(index) is some(it) { it.flow } else { 0 }
}

pub fn Currents.new(network: Network, flows: Flows) -> Currents {
  claim every name: Name { 0 <= result.carried(name) <= max(flows.get(name) else 0, 0) }

  var junctions = Map<Name, List<Size>>(), streams = List<Stream>(), forward = Map<Name, Size>()
  for name in network.airways.keys().sorted() {
    invariant every it, index in forward {
      streams.get(index) is some(stream) and stream.flow > 0 and flows.get(it) == stream.flow
    }

    (airway, flow) = (network.airways[name], flows[name])
    if flow == 0 { continue }
    (source, target) = if flow > 0 { (airway.from, airway.to) } else { (airway.to, airway.from) }
    from = junctions.position_or_insert(source, [])
    if source != surface { junctions.value_at(from).push(streams.size) }
    if flow > 0 { forward[name] = streams.size }
    streams.push(Stream { from, to: junctions.position_or_insert(target, []), flow: flow.abs() })
  }

  // A trickle can seem to end where the flows that carry it on were rounded to nothing. It isn't
  // followed, or air that left a sealed ring that way would be taken to have reached the surface.
  var exits = junctions.values()
  has_way_out = routes_of(exits, streams).ancestors(junctions.keys().map(name => name == surface))
  forward.retain((_, index) => has_way_out[streams[index].to])
  for edit leaving in exits {
    leaving.retain(exit => has_way_out[streams[exit].to])
    total = leaving.sum(exit => streams[exit].flow)
    for exit in leaving { streams[exit].share = F64(streams[exit].flow) / F64(total) }
  }

  routes = routes_of(exits, streams)
  Currents {
    streams,
    forward,
    exits,
    routes,
    districts: routes.strongly_connected_components().labels,
  }
}

fn routes_of(exits: [List<Size>], streams: [Stream]) -> Graph {
  Graph.of_lists(exits.map(leaving => leaving.map(exit => Int(streams[exit].to))))
}

// Returns the fresh air that runs along an airway, rounded down. It's 0 if the airway flows
// backward.
pub fn Currents.fresh_flow(self, airway: Name) -> Flow {
  claim min(@carried(airway), 0) <= result <= @carried(airway)

  index = @forward.get(airway) else return 0
  stream = @streams[index]
  if @districts[stream.from] != @districts[stream.to] { return stream.flow }
  share = min(@escaping_share(index) + float_error, 1.0)
  units = (F64(stream.flow.units) * share).floor().to_int(0, stream.flow.units)
  Flow.units(units else panic("a share of a flow is a flow"))
}

// Follows a puff of air from the end of a stream, and returns how much of it leaves the district
// without coming back through that stream.
fn Currents.escaping_share(self, watched: Size) -> F64 {
  start = @streams[watched].to
  district = @districts[start]

  // allow(slow-guard): its loop is over the one start.
  downstream = @routes.postorder([start]).filter(it => @districts[it] == district).reversed()

  var puff = List.filled(@exits.size, 0.0), escaped = 0.0
  puff[start] = 1.0
  for _ in 0..max_passes {
    var moved = 0.0
    for junction in downstream {
      here = replace(edit puff[junction], 0.0)
      moved = max(moved, here)
      for exit in @exits[junction] {
        if exit == watched { continue }
        Stream { to, share, .. } = @streams[exit]
        if @districts[to] == district { puff[to] += here * share } else { escaped += here * share }
      }
    }

    if moved < 1e-13 { break }
  }

  escaped
}
