// How much of an airway's flow is fresh. A booster fan can drive air round and round underground,
// and a crew gains nothing from the same air twice. So air counts only if it goes on to the surface
// without passing through that airway again. Streams mix evenly at each junction.
import graph { Graph }
import ./laws { Flows }
import ./network { Network }
import ./units { Flow, Name }

// Every intake and exhaust meets the open air at the junction with this name.
const surface = "surface"

// Air that's still circling after this many passes isn't counted as fresh.
const max_passes = 200

// An airway's air, between junctions that go by number. `share` is its part of all that leaves
// `from`.
data Stream { from: Size, to: Size, flow: Flow, share: F64 = 0.0 }

pub type Currents {
  streams: List<Stream>,
  forward: Map<Name, Size>,  // The stream of each airway that flows the way it was declared.
  exits: List<List<Size>>,   // The streams that leave each junction. Air ends at the surface.
  routes: Graph,
  districts: List<u32>,  // Junctions have the same number here if air circles between them.
}

pub fn Currents.new(network: Network, flows: Flows) -> Currents {
  var junctions = Map<Name, List<Size>>(), streams = List<Stream>(), forward = Map<Name, Size>()
  for name in network.airways.keys().sorted() {
    (airway, flow) = (network.airways[name], flows[name])
    if flow == 0 { continue }
    (source, target) = if flow > 0 { (airway.from, airway.to) } else { (airway.to, airway.from) }
    from = junctions.position_or_insert(source, [])
    if source != surface { junctions.value_at(from).push(streams.size) }
    if flow > 0 { forward[name] = streams.size }
    streams.push(Stream { from, to: junctions.position_or_insert(target, []), flow: flow.abs() })
  }

  exits = junctions.values()
  for leaving in exits {
    total = leaving.sum(exit => streams[exit].flow)
    for exit in leaving { streams[exit].share = F64(streams[exit].flow) / F64(total) }
  }

  routes = Graph.of_lists(exits.map(leaving => leaving.map(exit => Int(streams[exit].to))))
  Currents {
    streams,
    forward,
    exits,
    routes,
    districts: routes.strongly_connected_components().labels,
  }
}

// Returns the fresh air that runs along an airway, which is 0 if it flows backward.
pub fn Currents.fresh_flow(self, airway: Name) -> Flow {
  index = @forward.get(airway) else return 0
  stream = @streams[index]
  if @districts[stream.from] != @districts[stream.to] { return stream.flow }
  Flow.from_float(F64(stream.flow) * @escaping_share(index), :half_even)
    else panic("a share of a flow is a flow")
}

// Follows a puff of air from the end of a stream, and returns how much of it leaves the district
// without coming back through that stream.
fn Currents.escaping_share(self, watched: Size) -> F64 {
  start = @streams[watched].to
  district = @districts[start]

  // allow(slow-guard): its loop is over the one start.
  downstream = @routes.postorder([start]).filter(it => @districts[it] == district).reversed()

  var puff = List.filled(@exits.size, 0.0), escaped = 0.0
  puff[start] = 1.0
  for _ in 0..max_passes {
    var moved = 0.0
    for junction in downstream {
      here = replace(edit puff[junction], 0.0)
      moved = max(moved, here)
      for exit in @exits[junction] {
        if exit == watched { continue }
        Stream { to, share, .. } = @streams[exit]
        if @districts[to] == district { puff[to] += here * share } else { escaped += here * share }
      }
    }

    if moved < 1e-13 { break }
  }

  escaped
}
