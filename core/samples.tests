// Some families and some simulated data, for the tests to share.

import random
import ./chain { Chain, Counts, Topology, Transition }
import ./model { Family, Model, Sequence }
import /tests/machines { fully_labeled }

pub data Normal { mean: F64, deviation: F64 = 1.0 }

pub fn score_normal(mode: Normal, x: F64) -> F64 {
  -0.5 * ((x - mode.mean) / mode.deviation).powi(2) - mode.deviation.ln() - 0.9189385332046727
}

// This also checks what a Family promises of the weights.
pub fn refit_normal(xs: [F64], weights: [F64], min_deviation: F64) -> Normal? {
  total = weights.sum()
  if xs.size != weights.size or total == 0.0 or not weights.all(weight => 0.0 <= weight <= 1.0) {
    panic("refit was given bad weights")
  }

  var mean = 0.0, variance = 0.0
  for at, x in xs { mean += weights[at] * x / total }
  for at, x in xs { variance += weights[at] * (x - mean).powi(2) / total }
  Normal { mean, deviation: max(variance.sqrt(), min_deviation) }
}

pub fn normal(min_deviation: F64 = 0.05) -> Family<F64, Normal> {
  Family { score: score_normal, refit: refit_normal(_, _, min_deviation), parameter_count: 2 }
}

fn decline(_observations: [F64], _weights: [F64]) -> Normal? { none }

pub fn always_declining() -> Family<F64, Normal> { Family { ..normal(), refit: decline } }

pub fn sequence(observations: [F64], labels: [(Size, Size)] = []) -> Sequence<F64> {
  Sequence { observations, labels: Map.of_pairs(labels) }
}

pub fn log(faults: [Int], labels: [(Size, Size)] = []) -> Sequence<Int> {
  Sequence { observations: faults, labels: Map.of_pairs(labels) }
}

// A mode that can only produce the whole numbers from `low` to `high`.
pub data Range { low: Int, high: Int }

fn score_range(mode: Range, x: Int) -> F64 {
  if mode.low <= x <= mode.high { -F64(mode.high - mode.low + 1).ln() } else { -F64.infinity() }
}

fn refit_range(xs: [Int], weights: [F64]) -> Range? {
  var seen = List<Int>()
  for at, x in xs {
    if weights[at] > 0.0 { seen.push(x) }
  }

  Range { low: try seen.min(), high: try seen.max() }
}

pub fn ranges() -> Family<Int, Range> {
  Family { score: score_range, refit: refit_range, parameter_count: 2 }
}

fn refit_six(xs: [Int], weights: [F64], is_strict: Bool) -> Range? {
  Range { low, high } = try refit_range(xs, weights)
  if is_strict and high > low + 5 { none } else { Range { low, high: low + 5 } }
}

// Each mode covers just six numbers. A strict refit declines readings that are further apart.
pub fn six_numbers(is_strict: Bool) -> Family<Int, Range> {
  Family { score: score_range, refit: refit_six(_, _, is_strict), parameter_count: 2 }
}

// Has 100 readings from 1 to 6, and then 100 from 101 to 106.
pub fn two_levels() -> Sequence<Int> { log(List.filled_by(200, t => 1 + t % 6 + t / 100 * 100)) }

pub fn labeled_by_level() -> Sequence<Int> {
  fully_labeled(two_levels().observations, List.filled_by(200, t => Size(t / 100)))
}

pub fn transitions(pairs: [(Size, Size)]) -> List<Transition> {
  pairs.map(((from, to)) => Transition { from, to })
}

// Starts in mode 0, and adds noise with a deviation of 1 to each mode's mean.
pub fn simulated(
  edit rng: random.Rng,
  means: [F64],
  chances: [List<F64>],
  steps: Size,
) -> Sequence<F64> {
  var mode = 0, observations = List<F64>()
  for _ in 0..steps {
    observations.push(means[mode] + rng.normal())
    mode = rng.weighted(chances[mode]) else panic("every row has a chance")
  }

  Sequence { observations }
}

// Simulates a sequence of each length, in modes whose means are 0 and 4.
pub fn two_regimes(
  edit rng: random.Rng,
  lengths: [Size],
  chances: [List<F64>] = [[0.95, 0.05], [0.2, 0.8]],
) -> List<Sequence<F64>> {
  lengths.map(steps => simulated(edit rng, [0.0, 4.0], chances, steps))
}

// Some transitions are forbidden, and some are nearly too rare for a float.
pub fn random_chain(edit rng: random.Rng) -> Chain {
  var topology = Topology { mode_count: 1 + rng.below(3) }
  var counts = Counts.zero(topology.mode_count)
  for from in 0..topology.mode_count {
    counts.initial[from] = if rng.chance(0.2) { 0.0 } else { rng.float() }
    open = rng.below(topology.mode_count)
    for to in 0..topology.mode_count {
      counts.transitions[from][to] = if rng.chance(0.1) { 1e-310 } else { rng.float() }
      if to != open and rng.chance(0.4) { topology.forbidden.add(Transition { from, to }) }
    }
  }

  Chain.from_counts(topology, counts)
}

pub fn random_score(edit rng: random.Rng) -> F64 {
  match rng.below(12) {
    0 => -F64.infinity()
    1..=3 => 1000.0 * rng.normal()
    else => rng.normal()
  }
}

// Each mode's parameter is its number, so that an observation can just list its scores.
pub fn numbered(chain: Chain) -> Model<Int> {
  Model { chain, modes: List.filled_by(chain.initial.size, mode => mode) }
}

pub fn listed_score(mode: Int, scores: List<F64>) -> F64 { scores[mode] }

fn never_refit(_observations: [List<F64>], _weights: [F64]) -> Int? { none }

pub const listed = Family { score: listed_score, refit: never_refit, parameter_count: 0 }

pub fn numbered_from(initial: List<F64>, transitions: List<List<F64>>) -> Model<Int> {
  topology = Topology { mode_count: initial.size }
  numbered(Chain.from_counts(topology, Counts { initial, transitions }))
}

// Every mode keeps to itself.
pub fn isolated(mode_count: Size) -> Model<Int> {
  rows = List.filled_by(mode_count, from => List.filled_by(mode_count, to => F64(Int(from == to))))
  numbered_from(List.filled(mode_count, 1.0), rows)
}

// Each chance is none, ordinary or as rare as `rarest`.
pub fn uneven_chain(edit rng: random.Rng, mode_count: Size, rarest: F64) -> Chain {
  rows = List.filled_by(mode_count + 1, _ => List.filled_by(mode_count, _ => match rng.below(4) {
    0 => rng.float()
    1 => rarest.pow(rng.float())
    else => 0.0
  }))

  Chain.from_counts(Topology { mode_count }, Counts { initial: rows[0], transitions: rows[1..] })
}

pub fn random_targets(mode_count: Size, edit rng: random.Rng) -> List<Bool> {
  surely = rng.below(mode_count)
  List.filled_by(mode_count, mode => mode == surely or rng.chance(0.2))
}
