import ./curve { Curve, Point }
import ./exact_air { legs_of, share_reaching_surface, without_dead_ends }
import ./network { Edit }
import ./samples { airflow_of, curve_of, edited, two_crews }
import ./units { FanFlow, FanPressure, Pascals, Resistance, SquareLaw }

fn flows_after(edits: [Edit]) -> Flows { airflow_of(edited(two_crews(), edits)).flows }

test "flows match a calculation by hand" {
  expect flows_after([]) == Map.of_pairs([("shaft", 30), ("east", 20), ("west", 10), ("raise", 30)])
  expect flows_after([:tunnel("west", "top", "foot", 4)])["west"] == -10
  expect flows_after([:set_fan("raise", false)]).all((_, flow) => flow == 0)
}

test "a calculation that runs out of rounds gives no flows" {
  expect airflow_of(two_crews(), max_rounds: 2) fails :unsettled
}

test "a fan that would stall, or run past the end of its curve, gives no flows" {
  from_50 = curve_of([(50, 1300), (90, 0)])
  expect flows_after([:fit_fan("raise", from_50)]) fails :off_curve("raise")
  expect flows_after([:fit_fan("raise", curve_of([(0, 1600), (29, 1500)]))]) fails :off_curve(
    "raise"
  )
  expect flows_after([:fit_fan("east", from_50), :set_fan("east", false)])["east"] == 20
}

fn starved_after(edits: [Edit]) -> List<Name> { airflow_of(edited(two_crews(), edits)).starved() }

test "an area is starved if it gets any less than it needs" {
  expect starved_after([:area("west-crew", Area { airway: "west", need: 10 })]) == []
  expect starved_after([:area("west-crew", Area { airway: "west", need: 10.000001 })])
    == ["west-crew"]
  expect starved_after([:set_fan("raise", false)]) == ["east-crew", "west-crew"]
}

test "air that runs backward, or only goes round in a ring, doesn't serve an area" {
  expect starved_after([:tunnel("west", "top", "foot", 4)]) == ["west-crew"]
  ring: List<Edit> = [
    :tunnel("dead-end", "top", "near", 1),
    :tunnel("out", "near", "far", 1),
    :tunnel("back", "far", "near", 1),
    :fit_fan("out", curve_of([(0, 2000), (100, 0)])),
    :area("far-crew", Area { airway: "back", need: 1 }),
  ]
  expect flows_after(ring)["back"] > 20
  expect starved_after(ring) == ["far-crew"]
}

type Junction = Int where 0 <= it < 6

// The resistance is 10 to this power, in millionths.
type Magnitude = Int where 0 <= it <= 12

data Drawn { from: Junction, to: Junction, magnitude: Magnitude, fan: List<Point> }

// What's done to a drawn tunnel afterward.
type Fitting = shut_door(Magnitude) | open_door(Magnitude) | stopped_fan

fn resistance_of(magnitude: Magnitude) -> Resistance {
  Resistance.of(SquareLaw.units(10.pow(magnitude))) else panic("that's in range")
}

fn network_of(tunnels: [Drawn]) -> Network {
  var network = Network.empty()
  for i, it in tunnels {
    if it.from == it.to { continue }
    network.apply(:tunnel("t{i}", "j{it.from}", "j{it.to}", resistance_of(it.magnitude)))
    flows = it.fan.map(point => point.flow).sorted()
    pressures = it.fan.map(point => point.pressure).sorted().reversed()
    points = List.filled_by(flows.size, at => Point { flow: flows[at], pressure: pressures[at] })
    if Curve.through(points) is some(curve) { network.apply(:fit_fan("t{i}", curve)) }
  }

  network
}

fn with_fittings(take network: Network, fittings: [Fitting?]) -> Network {
  for i, name in network.airways.keys() {
    some(some(fitting)) = fittings.get(i) else continue
    match fitting {
      :shut_door(magnitude) | :open_door(magnitude) => {
        network.apply(:fit_door(name, resistance_of(magnitude)))
        network.apply(:set_door(name, fitting is :shut_door(_)))
      }
      :stopped_fan => if network.airways[name].fan is not none {
        network.apply(:set_fan(name, false))
      }
    }
  }

  network
}

// Whether a fan loses over 10,000 Pa for each m³/s anywhere. A real one loses tens or hundreds.
fn has_cliff(network: Network) -> Bool {
  network.airways.any((_, airway) => {
    curve = airway.running_curve() else return false
    curve.points.any(point => curve.at(F64(point.flow)).slope > 10_000.0)
  })
}

test "a small network settles within both laws, unless cliffs in its fan curves stop it settling" (
  tunnels: List<Drawn>,
  fittings: List<Fitting?>,
) {
  network = with_fittings(network_of(tunnels), fittings)
  solution = solve(network, 10_000)
  expect solution is not none or has_cliff(network)

  (flows, pressures) = solution else return
  expect laws.junctions_balance(network, flows)
  expect laws.pressures_match(network, flows, pressures)
}

// A commit relies on this, when it takes a merged plan's flows for those of an equal plan.
test "the order of a network's edits doesn't alter its flows" (tunnels: List<Drawn>) {
  network = network_of(tunnels.first_items(12))
  airways = Map.of(network.airways.keys().reversed(), name => (name, network.airways[name]))
  expect solve(Network.of(airways, Map(), Map()), 1_000) == solve(network, 1_000)
}

// Tunnels that are joined end to end or side by side have a formula for their flows.
type Layout = tunnel(Magnitude) | series(Layout, Layout) | parallel(Layout, Layout)

fn Layout.resistance(self) -> F64 {
  match self {
    :tunnel(magnitude) => F64(resistance_of(magnitude))
    :series(a, b) => a.resistance() + b.resistance()
    :parallel(a, b) => 1.0 / (1.0 / a.resistance().sqrt() + 1.0 / b.resistance().sqrt()).powi(2)
  }
}

// A network, and the flow that each of its airways should have.
data Known { network: Network, flows: Map<Name, F64> = Map(), junction_count: Int = 0 }

fn Known.dig(edit self, layout: Layout, from: Name, to: Name, flow: F64) {
  match layout {
    :tunnel(magnitude) => {
      name: Name = "t{@flows.size}"
      @network.apply(:tunnel(name, from, to, resistance_of(magnitude)))
      @flows[name] = flow
    }
    :series(a, b) => {
      @junction_count += 1
      middle: Name = "j{@junction_count}"
      @dig(a, from, middle, flow)
      @dig(b, middle, to, flow)
    }
    :parallel(a, b) => {
      @dig(a, from, to, flow * (layout.resistance() / a.resistance()).sqrt())
      @dig(b, from, to, flow * (layout.resistance() / b.resistance()).sqrt())
    }
  }
}

// The two laws allow a wide range of flows where there's little resistance, and this doesn't.
test "flows that have a formula are within a millionth of it" (
  parts: (Layout, Layout, Layout),
  pressure: FanPressure,
) {
  var known = Known {
    network: edited(Network.empty(), [
      :tunnel("blower", "surface", "foot", 0.01),
      :fit_fan("blower", curve_of([(0, pressure), (100_000, pressure)])),
    ]),
  }

  layout = Layout.series(parts.0, :series(parts.1, parts.2))
  known.dig(layout, "foot", "surface", (F64(pressure) / (0.01 + layout.resistance())).sqrt())
  flows = airflow_of(known.network, max_rounds: 10_000).flows
  for name, flow in known.flows { expect (F64(flows[name]) - flow).abs() <= 0.000_001 }
}

// A tunnel with a crew in it. A fan's pressure is the same at any flow that it covers.
data Working { from: Junction, to: Junction, magnitude: Magnitude, fan: FanPressure? }

const places: List<Name> = ["surface", "a", "b", "c", "d", "e"]

type Workings = List<Working> where it.size <= 14

test "each crew is credited with its own airway's fresh air, and no more" (workings: Workings) {
  set_time_limit(120s)
  var network = Network.empty()
  for i, it in workings {
    if it.from == it.to { continue }
    network.apply(:tunnel("t{i}", places[it.from], places[it.to], resistance_of(it.magnitude)))
    network.apply(:area("crew-{i}", Area { airway: "t{i}", need: 1 }))
    if it.fan is some(pressure) {
      network.apply(:fit_fan("t{i}", curve_of([(0, pressure), (100_000, pressure)])))
    }
  }

  airflow = airflow_of(network, max_rounds: 10_000) catch :off_curve(_) { return }
  legs = without_dead_ends(legs_of(network, airflow.flows))
  for name, area in network.areas {
    flow = max(airflow.flows[area.airway], 0)
    expect airflow.fresh[name] <= share_reaching_surface(legs, area.airway).of(flow, trillionths: 2)
  }
}

test "a crew that's sealed off from the surface is starved, even by a trickle that's rounded away" {
  // A millionth of a m³/s leaves the ring by `out`. It comes back in thirds, which round to
  // nothing.
  ring: List<Edit> = [
    :tunnel("blow", "near", "far", 1),
    :tunnel("back", "far", "near", 0.000001),
    :fit_fan("blow", curve_of([(0, 1), (100, 1)])),
    :tunnel("out", "far", "face", 1_000_000),
    :tunnel("crack-1", "face", "near", 1),
    :tunnel("crack-2", "face", "near", 1),
    :tunnel("crack-3", "face", "near", 1),
    :area("ring-crew", Area { airway: "blow", need: 0.000001 }),
    :area("face-crew", Area { airway: "out", need: 0.000001 }),
  ]
  expect flows_after(ring)["out"] == 0.000001 and flows_after(ring)["crack-1"] == 0
  expect starved_after(ring) == ["face-crew", "ring-crew"]
}

test "equal tunnels share a trickle equally, however little pressure it takes to pass them" {
  var network = edited(Network.empty(), [
    :tunnel("blower", "surface", "foot", 0.01),
    :fit_fan("blower", curve_of([(0, 3000), (1000, 3000)])),
    :tunnel("main", "foot", "surface", 1),
    :tunnel("seal", "far", "surface", 1_000_000),
  ])
  for i in 0..8 { network.apply(:tunnel("drive-{i}", "foot", "far", 0.000001)) }
  network.apply(:area("crew", Area { airway: "drive-0", need: 0.018 }))

  airflow = airflow_of(network)
  expect airflow.flows["seal"] == 0.0545
  for i in 0..8 { expect 0.006812 <= airflow.flows["drive-{i}"] <= 0.006813 }
  expect airflow.starved() == ["crew"]
}

// ## Fans side by side

// In tenths of an equal share of the air.
type Tenths = Int where 0 <= it <= 20

// A fan's pressure changes by `height` over a flow of 10 to the power of `width`, in millionths.
data Ramp { height: FanPressure, width: Width }
type Width = Int where 0 <= it <= 9

// A way in, whose fan has a level stretch in its curve. A second fan in line may give some of the
// pressure that the first one would.
data Intake {
  magnitude: Magnitude,
  level_from: Tenths,
  level_for: Tenths,
  before: Ramp?,
  after: Ramp?,
  second_fan: FanPressure?,
}

type Intakes = List<Intake> where 1 <= it.size <= 8

fn Intake.curve(self, level: Pascals, share: Flow) -> Curve {
  start = 1 + share.units * @level_from / 10
  end = start + 1 + share.units * @level_for / 10
  var points: List<(Int, Pascals)> = [(start, level), (end, level)]
  if @before is some(it) {
    points.insert(0, (max(start - 10.pow(it.width), 0), min(level + it.height, 100_000)))
  }

  if @after is some(it) {
    points.push((end + 10.pow(it.width), max(level - it.height, 0)))
  }

  curve_of(points.map(((flow, pressure)) => (FanFlow(Flow.units(flow)), FanPressure(pressure))))
}

// An intake as it was built.
data Way { resistance: F64, fan: Curve, level: Pascals }

// How far the fan is below its level. That's exactly 0 along the level stretch.
fn Way.shortfall(self, flow: F64) -> F64 {
  next = @fan.points.find_where(it => flow < F64(it.flow)) else @fan.points.size
  left = @fan.points[max(next - 1, 0)]
  right = @fan.points.get(next) else left
  part = if left == right { 0.0 } else { (flow - F64(left.flow)) / F64(right.flow - left.flow) }
  F64(@level - left.pressure) * (1.0 - part) + F64(@level - right.pressure) * part
}

// Finds where a rising function is zero, by halving.
fn root_of(rising: fn(F64) -> F64) -> F64 {
  var low = -1e6, high = 1e6
  loop {
    middle = (low + high) / 2.0
    if high - low < 1e-22 + 1e-15 * middle.abs() { return middle }
    if rising(middle) < 0.0 { low = middle } else { high = middle }
  }
}

fn Way.flow_losing(self, lost: F64) -> F64 {
  root_of(flow => @resistance * flow * flow.abs() + @shortfall(flow) - lost)
}

// Every way falls short of the fans' level by the same pressure, and the seal loses the rest.
fn pressure_lost(ways: [Way], seal: Resistance, level: Pascals) -> F64 {
  root_of(lost => {
    total = ways.sum(way => way.flow_losing(lost))
    F64(seal) * total * total.abs() + lost - F64(level)
  })
}

// The loss's whole millipascals are taken out first, which leaves a float's digits for the rest.
fn true_shares(ways: [Way], seal: Resistance, level: Pascals) -> List<F64> {
  whole =
    Pascals.from_float(pressure_lost(ways, seal, level), :half_even) else panic("that's in range")
  lowered = ways.map(way => Way { ..way, level: way.level - whole })
  rest = pressure_lost(lowered, seal, level - whole)
  lowered.map(way => way.flow_losing(rest))
}

test "fans side by side carry their true shares within a millionth, whatever their curves" (
  intakes: Intakes,
  pressure: FanPressure,
  leak: Width,
) {
  set_time_limit(120s)
  seal = resistance_of(12 - leak)
  share = Flow.from_float((F64(pressure) / F64(seal)).sqrt() / F64(intakes.size), :half_even)
    else panic("that's in range")
  var network = edited(Network.empty(), [:tunnel("seal", "far", "surface", seal)])
  var ways = List<Way>()
  for i, it in intakes {
    resistance = resistance_of(it.magnitude)
    var level: Pascals = pressure, total = F64(resistance), end: Name = "far"
    if it.second_fan is some(part) and part <= pressure {
      end = "j{i}"
      level -= part
      total += F64(resistance)
      network.apply(:tunnel("second-{i}", end, "far", resistance))
      network.apply(:fit_fan("second-{i}", curve_of([(0, part), (100_000, part)])))
    }

    network.apply(:tunnel("t{i}", "surface", end, resistance))
    network.apply(:fit_fan("t{i}", it.curve(level, share)))
    ways.push(Way { resistance: total, fan: it.curve(level, share), level })
  }

  (flows, _) = solve(network, 10_000) else panic("it didn't settle")
  for i, flow in true_shares(ways, seal, pressure) {
    expect (F64(flows["t{i}"]) - flow).abs() <= 0.000_001
  }
}

// ## Cases that random networks found

// An airway's name, its ends, its resistance, and its fan's curve if it has one.
type Row = (Name, Name, Name, Resistance, List<(FanFlow, FanPressure)>)

fn network_from(rows: [Row]) -> Network {
  var network = Network.empty()
  for (name, from, to, resistance, points) in rows {
    network.apply(:tunnel(name, from, to, resistance))
    if not points.is_empty() { network.apply(:fit_fan(name, curve_of(points))) }
  }

  network
}

// Returns the flow through a fan, which has some tunnels beside it to bring its air back.
fn flow_through(fan: Curve, tunnel_count: Int) -> Flow {
  var network = Network.empty()
  for i in 0..=tunnel_count { network.apply(:tunnel("t{i}", "a", "b", 0.000_001)) }
  network.apply(:fit_fan("t0", fan))
  airflow_of(network).flows["t0"]
}

test "a fan settles on a cliff in its curve" {
  expect flow_through(curve_of([(99_999.995244, 12_500.114), (99_999.996009, 0)]), 2)
    == 99_999.995244
  expect flow_through(curve_of([(99_999.974892, 10_967.274), (99_999.974894, 0)]), 4)
    == 99_999.974892
}

test "a fan at a sharp bend in its curve doesn't hold up the other loops" {
  bent: List<(FanFlow, FanPressure)> = [
    (0, 78_231.782),
    (405.072452, 37_956.676),
    (434.687317, 29_029.228),
    (434.687412, 3_555.483),
    (9_292.990331, 3_426.423),
  ]
  network = network_from([
    ("t0", "j1", "j2", 0.013961, bent),
    ("t1", "j2", "j1", 2_465.353255, []),
    ("t2", "j3", "j2", 11.671659, []),
    ("t3", "j1", "j0", 0.017356, [(0, 5_014.674), (0.000012, 3_391.571), (0.000823, 964.524)]),
    ("t4", "j2", "j0", 10_440.398903, []),
    ("t5", "j2", "j0", 0.000038, []),
    ("t6", "j0", "j2", 0.794716, []),
    ("t7", "j2", "j0", 249_378.857143, []),
  ])
  expect solve(network, 300) is not none
}

test "two strong fans that almost cancel out settle" {
  network = network_from([
    ("t0", "j3", "j0", 0.000001, []),
    ("t1", "j1", "j2", 0.000001, [(0, 99_806.644), (4_634.281974, 99_679.111)]),
    ("t2", "j1", "j0", 0.000001, [(0, 99_807.728), (0.000001, 99_807.728)]),
    ("t3", "j2", "j0", 0.00001, []),
  ])
  expect solve(network, 300) is not none
}

test "a fan doesn't settle on the brink of a cliff when its flow belongs further back" {
  network = network_from([
    ("t0", "j4", "j0", 0.000001, []),
    ("t1", "j0", "j1", 0.000001, []),
    ("t2", "j3", "j2", 0.000001, []),
    ("t3", "j3", "j1", 0.000001, []),
    ("t4", "j0", "j1", 0.0001, []),
    ("t5", "j0", "j2", 0.000001, []),
    ("t6", "j1", "j0", 0.00001, []),
    ("t7", "j1", "j0", 0.00001, []),
    ("t8", "j2", "j0", 0.000001, []),
    ("t9", "j1", "j0", 0.000001, []),
    ("t10", "j2", "j0", 0.000001, []),
    ("t11", "j0", "j2", 0.000001, []),
    ("t12", "j2", "j0", 0.000001, []),
    ("t13", "j2", "j0", 0.000001, []),
    ("t14", "j2", "j0", 0.00001, [(99_999.999997, 99_977.901), (100_000, 0)]),
    ("t15", "j0", "j1", 0.00001, []),
    ("t16", "j0", "j2", 0.0001, []),
    ("t17", "j2", "j1", 0.000001, []),
    ("t18", "j1", "j2", 0.000001, [(0, 76_152.178), (0.000002, 0)]),
    ("t19", "j0", "j1", 0.000001, []),
    ("t20", "j1", "j4", 0.000001, []),
    ("t21", "j2", "j0", 0.00001, []),
  ])
  (flows, pressures) = solve(network, 10_000) else panic("it didn't settle")
  expect laws.pressures_match(network, flows, pressures)
}

test "equal fans get equal shares, though they meet a bend in their curves on the way" {
  (count, share): (Int, Flow) = each((3, 0.018257), (9, 0.006086))
  bend = share + each(0.000001, 0.000389, 0.01)
  end = bend + each(0.000001, 50.0)
  var network = edited(Network.empty(), [:tunnel("seal", "far", "surface", 1_000_000)])
  for i in 0..count {
    network.apply(:tunnel("d{i}", "surface", "far", 0.000001))
    network.apply(:fit_fan("d{i}", curve_of([(0, 3000), (FanFlow(bend), 3000), (FanFlow(end), 0)])))
  }

  flows = airflow_of(network).flows
  for i in 0..count { expect flows["d{i}"] == share }
}

test "a knot of tiny fans that all run at the ends of their curves settles" {
  network = network_from([
    ("t0", "j5", "j0", 0.000001, []),
    ("t1", "j1", "j0", 0.000001, []),
    ("t2", "j1", "j0", 0.000001, [(0, 0.005), (0.00002, 0)]),
    ("t3", "j2", "j0", 0.000001, []),
    ("t4", "j1", "j4", 0.1, [(0, 0.006), (0.000016, 0)]),
    ("t5", "j4", "j0", 0.2, []),
    ("t6", "j0", "j1", 0.001, []),
    ("t7", "j0", "j2", 0.1, []),
    ("t8", "j5", "j1", 0.1, []),
    ("t9", "j0", "j2", 0.000001, []),
    ("t11", "j4", "j3", 0.1, []),
    ("t12", "j0", "j3", 0.1, []),
    ("t13", "j0", "j1", 0.01, [(0, 0.013), (0.00002, 0)]),
    ("t14", "j0", "j4", 0.1, []),
    ("t15", "j0", "j3", 0.1, [(0.000009, 0.013), (0.000016, 0)]),
    ("t16", "j4", "j3", 0.000001, []),
    ("t17", "j0", "j4", 0.1, []),
    ("t18", "j0", "j4", 0.1, [(0.000001, 0.013), (0.000006, 0)]),
    ("t20", "j0", "j4", 0.01, [(0.000001, 0.013), (0.000003, 0)]),
    ("t21", "j2", "j0", 0.000001, []),
    ("t22", "j1", "j0", 0.01, []),
    ("t24", "j2", "j3", 0.1, [(0.000001, 0.013), (0.000019, 0)]),
    ("t25", "j2", "j4", 0.1, [(0.000004, 0.013), (0.000015, 0)]),
    ("t27", "j0", "j4", 0.1, [(0, 0.013), (0.00001, 0)]),
    ("t28", "j5", "j3", 0.1, [(0.000001, 0.013), (0.000003, 0)]),
    ("t29", "j0", "j4", 0.1, [(0.000015, 0.013), (0.000018, 0)]),
    ("t30", "j0", "j4", 0.1, [(0.000007, 0.013), (0.00002, 0)]),
    ("t31", "j5", "j4", 0.1, [(0.00001, 0.013), (0.000014, 0)]),
    ("t32", "j5", "j3", 0.1, [(0.000001, 0.013), (0.000003, 0)]),
    ("t33", "j0", "j4", 0.1, [(0.000003, 0.013), (0.00002, 0)]),
  ])
  expect solve(network, 10_000) is not none
}

test "a knot of fans with cliffs in their curves is slow to settle, and is refused" {
  network = network_from([
    ("t0", "j0", "j4", 0.000001, [(60955.254539, 40283.422), (60955.254568, 3108.526)]),
    ("t1", "j0", "j4", 0.000001, [(60955.254593, 40284.037), (60955.254595, 3105.445)]),
    ("t2", "j0", "j4", 0.00001, [(42004.214077, 40288.954), (54429.633705, 1539.27)]),
    ("t3", "j0", "j1", 0.0001, []),
    ("t4", "j3", "j0", 0.000001, [(0.000254, 40283.867), (60945.833699, 0)]),
    ("t6", "j1", "j4", 0.000001, [(60955.254595, 40282.733), (60955.254596, 3084.618)]),
    ("t7", "j1", "j4", 0.00001, [(49832.242529, 40205.32), (60939.438301, 0.111)]),
    ("t8", "j0", "j2", 10000, []),
    ("t9", "j0", "j1", 0.000001, []),
    ("t10", "j2", "j4", 0.000001, [(52965.405134, 40282.044), (57085.564612, 0)]),
    ("t11", "j4", "j0", 0.001, []),
    ("t12", "j3", "j2", 0.000001, []),
    ("t14", "j0", "j1", 0.000001, []),
    ("t15", "j0", "j4", 0.0001, [(0.000018, 93322.2), (0.001662, 5018.295)]),
    (
      "t22",
      "j2",
      "j0",
      0.000001,
      [(0.000001, 79404.748), (0.000072, 13441.857), (99109.750572, 0)],
    ),
    ("t23", "j4", "j1", 0.00001, [(0, 0.001), (27596.200075, 0)]),
    ("t24", "j1", "j2", 0.00001, []),
    ("t25", "j2", "j0", 1000, []),
    ("t35", "j1", "j0", 0.001, [(0, 39129.197), (0.000089, 0)]),
    ("t36", "j3", "j4", 0.000001, []),
    ("t37", "j0", "j4", 0.000001, [(0, 40755.354), (0.00001, 0.001), (0.000087, 0)]),
    ("t38", "j3", "j4", 0.000001, []),
    ("t39", "j0", "j1", 0.000001, []),
    ("t40", "j4", "j1", 0.000001, [(0.000001, 40288.945), (60939.43643, 0.001), (78562.430551, 0)]),
    ("t41", "j1", "j3", 0.000001, []),
    ("t42", "j0", "j1", 10, [(0.000001, 0.127), (0.000002, 0)]),
  ])
  expect airflow_of(network, max_rounds: 100) fails :unsettled
  expect airflow_of(network, max_rounds: 10_000) fails :off_curve("t23")
}
