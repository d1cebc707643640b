// Balances a network's flows by the Hardy Cross method. The air starts still, and is only ever
// pushed around closed loops, so each junction stays in balance. Each round works out a correction
// for every loop from the pressure that it has left over, and applies them all together.
//
// Loops share branches, so plain corrections fight each other, and a large mesh takes many
// thousands of rounds. Three things speed that up. The loops are chosen again as the flows develop,
// each round carries on part of the last one's push, and the push is scaled to the best length.
import math { dot }
import ./curve { Curve, rounding }
import ./forest { Ends, Forest, Loop }

// The flows have settled once every loop is within all of these. A correction goes by slopes, which
// mislead at a bend in a fan's curve. So a nudge to the chord's flow has to use up the excess too.
const settled_pressure = 1e-4    // Pa
const settled_correction = 1e-9  // m³/s
const settled_nudge = 1e-8       // m³/s

// In pascals. It drives a ten-millionth of a m³/s through the least resistance that's allowed.
const negligible_pressure = 1e-20

pub data Branch { ends: Ends, resistance: F64, fan: Curve? }

// A flow for each branch, and a pressure for each junction.
pub data Solution { flows: List<F64>, pressures: List<F64> }

// Returns none if the flows haven't settled after `max_rounds` rounds.
pub fn balance(junction_count: Size, branches: [Branch], max_rounds: Int) -> Solution? {
  var flows = List.filled(branches.size, 0.0), slopes = List.filled(branches.size, 0.0)
  var forest = choose_loops(junction_count, branches, slopes), last: Round? = none
  for number in 1..=max_rounds {
    losses = List.filled_by(branches.size, i => branches[i].loss(flows[i]))

    // A steep slope is forgotten slowly. Otherwise a fan at a sharp bend in its curve would be
    // thrown across it every round, and hold up all the other loops.
    for i, edit slope in slopes { slope = max(losses[i].slope, slope / 2.0) }
    is_due = number is 2 | 4 | 8 | 16 | 32 or number % 64 == 0
    if is_due or (number % 8 == 0 and forest.is_lopsided(weights_of(branches, slopes))) {
      forest = choose_loops(junction_count, branches, slopes)
      last = none
    }

    var round = Round.new(forest, branches, losses, slopes)
    if round.has_settled {
      // Slopes and loops from earlier rounds can hide an error, so new ones have the last word.
      slopes = losses.map(loss => loss.slope)
      forest = choose_loops(junction_count, branches, slopes)
      last = none
      round = Round.new(forest, branches, losses, slopes)
      if round.has_settled {
        pressures = forest.pressures(losses.map(loss => loss.drop.above(Drop {})))
        return Solution { flows, pressures: pressures.map(it => it.pascals) }
      }
    }

    if last is some(earlier) { round.carry_on(earlier) }

    changes = forest.branch_flows(round.pushes)
    scale = best_scale(branches, losses, changes, dot(round.pushes, round.excesses))
    for i, edit flow in flows { flow += scale * changes[i] }
    last = round
  }

  none
}

// A fall in pressure, of `pascals` less the fans' `boost`. A trillionth of a pascal can decide how
// the air divides, and would be rounded away beside a fan's thousands. So the boost is kept apart,
// in whole millipascals, where fans that oppose each other cancel exactly.
data Drop { pascals: F64 = 0.0, boost: F64 = 0.0 }

// In pascals.
fn Drop.above(self, other: Drop) -> F64 {
  (@pascals - other.pascals) - 0.001 * (@boost - other.boost)
}

// The pressure that a branch loses at some flow, and how much more it loses for each further m³/s.
data Loss { flow: F64, drop: Drop, slope: F64 }

fn Branch.loss(self, flow: F64) -> Loss {
  friction = @resistance * flow.abs()
  curve = @fan
    else return Loss { flow, drop: Drop { pascals: friction * flow }, slope: 2.0 * friction }
  fan = curve.at(flow)
  Loss {
    flow,
    drop: Drop { pascals: friction * flow + fan.fall, boost: fan.boost },
    slope: 2.0 * friction + fan.slope,
  }
}

// Returns the pascals by which a branch still misses `target` if its flow moves `nudge` toward it.
// That's negative if it overshoots.
fn Branch.miss(self, loss: Loss, target: Drop, nudge: F64) -> F64 {
  if target.above(loss.drop) > 0.0 {
    target.above(@loss(loss.flow + nudge).drop)
  } else {
    @loss(loss.flow - nudge).drop.above(target)
  }
}

fn choose_loops(junction_count: Size, branches: [Branch], slopes: [F64]) -> Forest {
  Forest.lightest(junction_count, branches.map(branch => branch.ends), weights_of(branches, slopes))
}

// Loops disturb each other least if they share only the branches whose losses change slowly. The
// small extra term ranks branches whose air is still.
fn weights_of(branches: [Branch], slopes: [F64]) -> List<F64> {
  List.filled_by(branches.size, i => slopes[i] + 1e-6 * branches[i].resistance)
}

// For each loop: the pressure that's left over to drive air around it, the correction that would
// use that up, and the flow that this round pushes around it.
data Round { excesses: List<F64>, corrections: List<F64>, pushes: List<F64>, has_settled: Bool }

fn Round.new(forest: Forest, branches: [Branch], losses: [Loss], slopes: [F64]) -> Round {
  falls = forest.pressures(losses.map(loss => loss.drop.pascals))
  boosts = forest.pressures(losses.map(loss => loss.drop.boost))
  swings = forest.loop_totals(losses.map(loss => loss.drop.pascals.abs()))
  loop_slopes = forest.loop_totals(slopes)
  resistances = forest.loop_totals(branches.map(branch => branch.resistance))

  var excesses = List.filled(forest.loops.size, 0.0)
  var corrections = List.filled(forest.loops.size, 0.0)
  var has_settled = true
  for i, it in forest.loops {
    Loop { chord, ends, .. } = it
    loss = losses[chord]
    across = Drop {
      pascals: falls[ends.from].above(falls[ends.to]),
      boost: boosts[ends.from].above(boosts[ends.to]),
    }

    // What's only rounding error counts as zero, or the rounds would chase it forever. That comes
    // from the loop's own losses, and on a steep fan curve from the flow's last digits.
    pressure_error = rounding * swings[i] + negligible_pressure
    flow_error = rounding * loss.flow.abs()
    if branches[chord].miss(loss, across, flow_error) <= pressure_error { continue }

    // A correction below the flow's last digits would leave a fan stuck on the brink of a cliff.
    excess = across.above(loss.drop)
    excesses[i] = excess
    corrections[i] =
      correction(excess, loop_slopes[i], resistances[i]) + flow_error.copysign(excess)
    has_settled = has_settled
      and excess.abs() <= settled_pressure
      and corrections[i].abs() <= settled_correction
      and branches[chord].miss(loss, across, settled_nudge) <= pressure_error
  }

  Round { excesses, corrections, pushes: corrections, has_settled }
}

// Hardy Cross's correction is excess / slope, which divides by zero in still air. This one solves
// slope·x + resistance·x² = excess, and comes to the same as the excess shrinks.
fn correction(excess: F64, slope: F64, resistance: F64) -> F64 {
  2.0 * excess / (slope + (slope * slope + 4.0 * resistance * excess.abs()).sqrt())
}

// Adds a share of the last round's push, as the conjugate gradient method does (Polak-Ribière),
// unless the sum would go against the pressure.
fn Round.carry_on(edit self, last: Round) {
  drive = dot(@corrections, @excesses)
  share = (drive - dot(@corrections, last.excesses)) / dot(last.corrections, last.excesses)
  if share > 0.0 and drive + share * dot(last.pushes, @excesses) > 0.0 {
    for i, edit push in @pushes { push += share * last.pushes[i] }
  }
}

// Returns the multiple of `changes` at which the added losses use up `drive`, the pressure behind
// them. Losses only rise with flow, so there's one answer. This is Newton's method in a bracket,
// and a rough answer will do, since the next round corrects it.
fn best_scale(branches: [Branch], losses: [Loss], changes: [F64], drive: F64) -> F64 {
  var scale = 1.0, low = 0.0, high = F64.infinity()
  for _ in 0..60 {
    var left = drive, slope = 0.0
    for i, branch in branches {
      loss = branch.loss(losses[i].flow + scale * changes[i])
      left -= changes[i] * loss.drop.above(losses[i].drop)
      slope += changes[i] * changes[i] * loss.slope
    }

    if left.abs() <= 0.001 * drive { break }
    if left > 0.0 { low = scale } else { high = scale }
    guess = scale + left / slope
    scale = if low < guess < high { guess } else { min(2.0 * scale, (low + high) / 2.0) }
  }

  scale
}
