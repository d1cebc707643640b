// How much of an airway's flow is fresh. A booster fan can drive air round and round underground,
// and a crew gains nothing from the same air twice. So air counts only if it goes on to the surface
// without passing through that airway again. Streams mix evenly at each junction.
import graph { Graph }
import ./circling { Circling, Passage }
import ./laws { Flows }
import ./network { Network }
import ./units { Flow, Name }

// Every intake and exhaust meets the open air at the junction with this name.
const surface = "surface"

// A share is given this much for the floats' error, or one that's exact could be rounded down.
const float_error = 1e-12

// An airway's air, between junctions that go by number.
data Stream { from: Size, to: Size, flow: Flow }

fn Stream.passage(self) -> Passage { Passage { from: @from, to: @to, flow: F64(@flow.units) } }

pub type Currents {
  streams: List<Stream>,
  // The stream of each airway that flows as declared, and on to the surface.
  forward: Map<Name, Size>,
  districts: List<u32>,  // Junctions have the same number here if air circles between them.
  circling: Circling,
}

// The most that could count as fresh in an airway.
pub spec fn Currents.carried(self, airway: Name) -> Flow {
  if @forward.get(airway) is some(index) and @streams.get(index) is some(it) { it.flow } else { 0 }
}

pub fn Currents.new(network: Network, flows: Flows) -> Currents {
  claim every name: Name { 0 <= result.carried(name) <= max(flows.get(name) else 0, 0) }

  // For each junction, the streams that leave it. Air ends at the surface.
  var junctions = Map<Name, List<Size>>(), streams = List<Stream>(), forward = Map<Name, Size>()
  for name in network.airways.keys().sorted() {
    invariant every it, index in forward {
      streams.get(index) is some(stream) and stream.flow > 0 and flows.get(it) == stream.flow
    }

    (airway, flow) = (network.airways[name], flows[name])
    if flow == 0 { continue }
    (source, target) = if flow > 0 { (airway.from, airway.to) } else { (airway.to, airway.from) }
    from = junctions.position_or_insert(source, [])
    if source != surface { junctions.value_at(from).push(streams.size) }
    if flow > 0 { forward[name] = streams.size }
    streams.push(Stream { from, to: junctions.position_or_insert(target, []), flow: flow.abs() })
  }

  // A trickle can seem to end where the flows that carry it on were rounded to nothing. It isn't
  // followed, or air that left a sealed ring that way would be taken to have reached the surface.
  var exits = junctions.values()
  has_way_out = routes_of(exits, streams).ancestors(junctions.keys().map(name => name == surface))
  forward.retain((_, index) => has_way_out[streams[index].to])
  for edit leaving in exits { leaving.retain(exit => has_way_out[streams[exit].to]) }

  districts = routes_of(exits, streams).strongly_connected_components().labels
  circling = circling_of(exits, streams, districts)
  Currents { streams, forward, districts, circling }
}

// Air that leaves its district never comes back.
fn circling_of(exits: [List<Size>], streams: [Stream], districts: [u32]) -> Circling {
  var escapes = List.filled(exits.size, 0.0), passages = List<Passage>()
  for leaving in exits {
    for exit in leaving {
      it = streams[exit].passage()
      if districts[it.from] == districts[it.to] {
        passages.push(it)
      } else {
        escapes[it.from] += it.flow
      }
    }
  }

  Circling(escapes, passages)
}

fn routes_of(exits: [List<Size>], streams: [Stream]) -> Graph {
  Graph.of_lists(exits.map(leaving => leaving.map(exit => Int(streams[exit].to))))
}

// Returns the fresh air that runs along an airway, rounded down. It's 0 if the airway flows
// backward.
pub fn Currents.fresh_flow(self, airway: Name) -> Flow {
  claim min(@carried(airway), 0) <= result <= @carried(airway)

  index = @forward.get(airway) else return 0
  stream = @streams[index]
  if @districts[stream.from] != @districts[stream.to] { return stream.flow }
  repeats = @circling.repeats(stream.passage())

  // Flows that were rounded can make a trap that air never leaves.
  share = if repeats.is_nan() { 0.0 } else { min(1.0 / (1.0 + repeats) + float_error, 1.0) }
  units = (F64(stream.flow.units) * share).floor().to_int(0, stream.flow.units)
  Flow.units(units else panic("a share of a flow is a flow"))
}
