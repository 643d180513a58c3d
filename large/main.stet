// Fits a million steps in one sequence, and checks the fit against the textbook's forward-backward
// algorithm. It prints its numbers in full, so that test/large.sh can compare two runs.

import math
import random
import regimes { Family, Model, Options, Sequence, Stopping, Watch }

const step_count = 1_000_000

fn score(mean: F64, x: F64) -> F64 { -0.5 * (x - mean) * (x - mean) }

fn refit(xs: [F64], weights: [F64]) -> F64? {
  math.sum_of_pairs(xs, weights, (x, weight) => x * weight) / weights.sum()
}

data Textbook { probabilities: List<List<F64>>, log_likelihood: F64 }

// This rescales at each step, which is enough for data with no outliers.
fn textbook(model: Model<F64>, xs: [F64]) -> Textbook {
  modes = List.filled_by(model.modes.size, mode => mode)
  chances = model.chain.transitions
  densities = xs.map(x => model.modes.map(mean => score(mean, x).exp()))

  var rows = List<List<F64>>(), scales = List<F64>(), prior = model.chain.initial
  for density in densities {
    scale = modes.sum(mode => prior[mode] * density[mode])
    row = modes.map(mode => prior[mode] * density[mode] / scale)
    prior = modes.map(to => modes.sum(from => row[from] * chances[from][to]))
    rows.push(row)
    scales.push(scale)
  }

  var later = modes.map(_ => 1.0)
  for step in reverse 0..xs.size {
    for mode in modes { rows[step][mode] *= later[mode] }
    later = modes.map(from => {
      modes.sum(to => chances[from][to] * densities[step][to] * later[to]) / scales[step]
    })
  }

  Textbook { probabilities: rows, log_likelihood: scales.sum(scale => scale.ln()) }
}

fn main() {
  var rng = random.new(1), mode = 0, xs = List<F64>()
  for _ in 0..step_count {
    if rng.chance(0.05) { mode = rng.below(4) }
    xs.push(2.0 * F64(mode) + rng.normal())
  }

  family = Family { score, refit, parameter_count: 1 }
  options = Options { starts: 3, stopping: Stopping { max_iterations: 2 } }
  sequences = [Sequence { observations: xs }]
  comparison = regimes.compare(family, sequences, [1, 4], edit rng, options: options)
  fit = comparison.recommended() else panic("nothing is recommended")
  if fit.model.modes.size != 4 { panic("four modes should be recommended") }

  expected = textbook(fit.model, xs)
  if not fit.rating.log_likelihood.is_near(expected.log_likelihood, 1e-5) {
    panic("the log-likelihood is {fit.rating.log_likelihood}, not {expected.log_likelihood}")
  }

  for step, row in expected.probabilities {
    for at, chance in row {
      if not fit.probabilities[0][step][at].is_near(chance, 1e-9) { panic("step {step} is wrong") }
    }
  }

  var watch = Watch(fit.model, score)
  for x in xs { watch.observe(x) }
  if not watch.log_likelihood.is_near(expected.log_likelihood, 1e-5) {
    panic("a watch gives a log-likelihood of {watch.log_likelihood}")
  }

  latest = watch.latest else panic("the watch has no step")
  for at, chance in expected.probabilities[step_count - 1] {
    if not latest.probabilities[at].is_near(chance, 1e-9) {
      panic("the watch's last step is wrong")
    }
  }

  transitions = fit.counts.transitions.sum(row => row.sum())
  if not transitions.is_near(F64(step_count - 1), 1e-5) { panic("it counted {transitions}") }

  model = fit.model_for_new_sequences()
  log_likelihood = model.estimate(family, sequences).log_likelihood
  if not log_likelihood.is_near(textbook(model, xs).log_likelihood, 1e-5) {
    panic("the model for new sequences gives a log-likelihood of {log_likelihood}")
  }

  Console.print("{fit.model.modes}\n{fit.model.chain.transitions}\n{fit.starts}")
}
