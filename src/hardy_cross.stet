// Balances a network's flows by the Hardy Cross method. The air starts still, and is only ever
// pushed around closed loops, so each junction stays in balance. Each round works out a correction
// for every loop from the pressure that it has left over, and applies them all together.
//
// Loops share branches, so plain corrections fight each other, and a large mesh takes many
// thousands of rounds. Three things speed that up. The loops are chosen again as the flows develop,
// each round carries on part of the last one's push, and the push is scaled to the best length.
import math { dot }
import ./curve { Curve }
import ./forest { Ends, Forest, Level, Loop }

// The flows have settled once every loop is within both of these.
const settled_pressure = 1e-4    // Pa
const settled_correction = 1e-9  // m³/s

// In pascals. It drives a ten-millionth of a m³/s through the least resistance that's allowed.
const negligible_pressure = 1e-20

pub data Branch { ends: Ends, resistance: F64, fan: Curve? }

// A flow for each branch, and a pressure for each junction.
pub data Solution { flows: List<F64>, pressures: List<F64> }

// Returns none if the flows haven't settled after `max_rounds` rounds.
pub fn balance(junction_count: Size, branches: [Branch], max_rounds: Int) -> Solution? {
  var flows = List.filled(branches.size, 0.0), slopes = List.filled(branches.size, 0.0)
  var forest = choose_loops(junction_count, branches, slopes), last: Round? = none
  for number in 1..=max_rounds {
    losses = List.filled_by(branches.size, i => branches[i].loss(flows[i]))

    // A steep slope is forgotten slowly. Otherwise a fan at a sharp bend in its curve would be
    // thrown across it every round, and hold up all the other loops.
    for i, edit slope in slopes { slope = max(losses[i].slope, slope / 2.0) }
    if number is 2 | 4 | 8 | 16 | 32 or number % 64 == 0 {
      forest = choose_loops(junction_count, branches, slopes)
      last = none
    }

    pressures = forest.pressures(losses.map(loss => loss.drop))
    var round = Round.new(forest, branches, losses, slopes, pressures)
    if round.has_settled() {
      // Remembered slopes understate the corrections, so the present ones have the last word.
      exact = Round.new(forest, branches, losses, losses.map(loss => loss.slope), pressures)
      if exact.has_settled() {
        return Solution { flows, pressures: pressures.map(it => it.pascals) }
      }
    }

    if last is some(earlier) { round.carry_on(earlier) }

    changes = forest.branch_flows(round.pushes)
    scale = best_scale(branches, losses, changes, dot(round.pushes, round.excesses))
    for i, edit flow in flows { flow += scale * changes[i] }
    last = round
  }

  none
}

// The pressure that a branch loses at some flow, and how much more it loses for each further m³/s.
// The drop is what's left after its fan's `boost`.
data Loss { flow: F64, drop: F64, slope: F64, boost: F64 = 0.0 }

fn Branch.loss(self, flow: F64) -> Loss {
  friction = @resistance * flow.abs()
  curve = @fan else return Loss { flow, drop: friction * flow, slope: 2.0 * friction }
  fan = curve.at(flow)
  Loss {
    flow,
    drop: friction * flow - fan.pressure,
    slope: 2.0 * friction + fan.slope,
    boost: fan.pressure,
  }
}

// Loops disturb each other least if they share only the branches whose losses change slowly. The
// small extra term ranks branches whose air is still.
fn choose_loops(junction_count: Size, branches: [Branch], slopes: [F64]) -> Forest {
  weights = List.filled_by(branches.size, i => slopes[i] + 1e-6 * branches[i].resistance)
  Forest.lightest(junction_count, branches.map(branch => branch.ends), weights)
}

// For each loop: the pressure that's left over to drive air around it, the correction that would
// use that up, and the flow that this round pushes around it.
data Round { excesses: List<F64>, corrections: List<F64>, pushes: List<F64> }

fn Round.new(
  forest: Forest,
  branches: [Branch],
  losses: [Loss],
  slopes: [F64],
  pressures: [Level],
) -> Round {
  swings = forest.loop_totals(losses.map(loss => loss.drop.abs() + loss.boost))
  excesses = List.filled_by(forest.loops.size, i => {
    Loop { chord, ends, .. } = forest.loops[i]
    excess(
      branches[chord],
      losses[chord],
      pressures[ends.from].above(pressures[ends.to]),
      swings[i],
    )
  })

  loop_slopes = forest.loop_totals(slopes)
  resistances = forest.loop_totals(branches.map(branch => branch.resistance))
  corrections =
    List.filled_by(excesses.size, i => correction(excesses[i], loop_slopes[i], resistances[i]))
  Round { excesses, corrections, pushes: corrections }
}

// Returns what's left of `across`, the pressure between a chord's ends, after the chord's loss.
// What's only rounding error counts as zero, or the rounds would chase it forever. That comes from
// `swing`, the loop's own losses and boosts, and on a steep fan curve from the flow's last digits.
fn excess(chord: Branch, loss: Loss, across: F64, swing: F64) -> F64 {
  flow_error = 1e-13 * loss.flow.abs()
  pressure_error = 1e-13 * swing + negligible_pressure
  least = chord.loss(loss.flow - flow_error).drop - pressure_error
  most = chord.loss(loss.flow + flow_error).drop + pressure_error
  if least <= across <= most { 0.0 } else { across - loss.drop }
}

// Hardy Cross's correction is excess / slope, which divides by zero in still air. This one solves
// slope·x + resistance·x² = excess, and comes to the same as the excess shrinks.
fn correction(excess: F64, slope: F64, resistance: F64) -> F64 {
  if excess == 0.0 { return 0.0 }
  2.0 * excess / (slope + (slope * slope + 4.0 * resistance * excess.abs()).sqrt())
}

fn Round.has_settled(self) -> Bool {
  @excesses.all(it => it.abs() <= settled_pressure)
    and @corrections.all(it => it.abs() <= settled_correction)
}

// Adds a share of the last round's push, as the conjugate gradient method does (Polak-Ribière),
// unless the sum would go against the pressure.
fn Round.carry_on(edit self, last: Round) {
  drive = dot(@corrections, @excesses)
  share = (drive - dot(@corrections, last.excesses)) / dot(last.corrections, last.excesses)
  if share > 0.0 and drive + share * dot(last.pushes, @excesses) > 0.0 {
    for i, edit push in @pushes { push += share * last.pushes[i] }
  }
}

// Returns the multiple of `changes` at which the added losses use up `drive`, the pressure behind
// them. Losses only rise with flow, so there's one answer. This is Newton's method in a bracket,
// and a rough answer will do, since the next round corrects it.
fn best_scale(branches: [Branch], losses: [Loss], changes: [F64], drive: F64) -> F64 {
  var scale = 1.0, low = 0.0, high = F64.infinity()
  for _ in 0..60 {
    var left = drive, slope = 0.0
    for i, branch in branches {
      loss = branch.loss(losses[i].flow + scale * changes[i])
      left -= changes[i] * (loss.drop - losses[i].drop)
      slope += changes[i] * changes[i] * loss.slope
    }

    if left.abs() <= 0.001 * drive { break }
    if left > 0.0 { low = scale } else { high = scale }
    guess = scale + left / slope
    scale = if low < guess < high { guess } else { min(2.0 * scale, (low + high) / 2.0) }
  }

  scale
}
