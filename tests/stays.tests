// Checks which modes a fit gives a typical stay, on fault counts with the README's two functions.

import math
import random
import regimes { Family, Fit, Sequence, Transition }

fn score(rate: F64, faults: Int) -> F64 {
  F64(faults) * rate.ln() - rate - F64(faults + 1).ln_gamma()
}

fn refit(days: [Int], weights: [F64]) -> F64? {
  total = math.sum_of_pairs(days, weights, (faults, weight) => F64(faults) * weight)
  max(total / weights.sum(), 1e-9)
}

fn poisson() -> Family<Int, F64> { Family { score, refit, parameter_count: 1 } }

fn log(faults: [Int], labels: [(Size, Size)] = []) -> Sequence<Int> {
  Sequence { observations: faults, labels: Map.of_pairs(labels) }
}

// Returns the stay of the mode with the lower rate, and then the other's.
fn low_and_high_stays(fit: Fit<F64>) -> (F64?, F64?) {
  stays = fit.typical_stays()
  if fit.model.modes[0] < fit.model.modes[1] { (stays[0], stays[1]) } else { (stays[1], stays[0]) }
}

test "a mode that no machine recovers from has no typical stay" {
  var rng = random.new(each(1, 2, 3))
  logs = [log([0, 1, 0, 0, 2, 1, 7, 9, 6, 8]), log([1, 0, 0, 1, 8, 6, 10])]
  (low, high) = low_and_high_stays(regimes.fit(poisson(), logs, 2, edit rng))
  expect low is some(days) and days.is_near(4.98, 0.01)
  expect high is none
}

test "a breakdown that ends each log has no typical stay, in a fit or a comparison" {
  var rng = random.new(each(1, 2, 3))
  logs = [log([0, 1, 0, 2, 30]), log([1, 0, 1, 0, 28])]
  is_compared = each(false, true)
  fit = if is_compared {
    regimes.compare(poisson(), logs, [1, 2], edit rng).fits[1]
  } else {
    regimes.fit(poisson(), logs, 2, edit rng)
  }

  (low, high) = low_and_high_stays(fit)
  expect low is some(days) and days.is_near(4.0, 0.01)
  expect high is none
}

test "logs that each keep to one mode give no typical stays" {
  var rng = random.new(each(1, 2, 3))
  logs = [log([0, 1, 0, 1, 0]), log([8, 9, 7, 8, 10])]
  expect regimes.fit(poisson(), logs, 2, edit rng).typical_stays() == [none, none]
}

test "one departure is enough for a typical stay" {
  var rng = random.new(each(1, 2, 3))
  logs = [log([0, 1, 0, 30, 28, 31, 29, 1, 0, 1])]
  (low, high) = low_and_high_stays(regimes.fit(poisson(), logs, 2, edit rng))
  expect low is some(days) and days.is_near(5.0, 0.01)
  expect high is some(days) and days.is_near(4.0, 0.01)
}

test "a long stay that ends is a typical stay" {
  var rng = random.new(each(1, 2, 3))
  var steady = log(List.filled(10_001, 1), [(10_000, 1)])
  for day in 0..10_000 { steady.labels[day] = 0 }
  stays = regimes.fit(poisson(), [steady], 2, edit rng).typical_stays()
  expect stays[0] is some(days) and days.is_near(10_000.0, 0.01)
  expect stays[1] is none
}

test "a departure that's spread over three modes still ends a stay" {
  var rng = random.new(each(1, 2, 3))
  forbidden = [Transition { from: 0, to: 0 }]
  fit = regimes.fit(poisson(), [log([3, 3], [(0, 0)])], 4, edit rng, forbidden)
  expect fit.counts.transitions[0].all(count => count < 0.5)
  stays = fit.typical_stays()
  expect stays[0] is some(days) and days.is_near(1.0, 0.01)
  expect stays[1..] == [none, none, none]
}
