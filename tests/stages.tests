// Checks that clear stages are found when only what happens is allowed, with the default options.

import random
import regimes
import ./machines { only_onward, poisson }
import ./truth { expect_truth_is_found }
import /core/samples { log, normal, simulated }

test "stages that only run one way are found in order, whatever their lengths" {
  set_time_limit(120s)
  var rng = random.new(each(1..=10))
  (lengths, log_likelihood) =
    each((List.filled(12, 20), -940.53), ([10, 40, 20, 10, 40, 20, 10, 40, 20, 10].list(), -824.74))

  rates = List.filled_by(lengths.size, stage => 10 * (stage + 1).pow(2))
  wear = log(
    List
      .filled_by(rates.size, stage => List.filled(lengths[stage], rates[stage]))
      .flat_map(run => run)
  )
  fit = regimes.fit(poisson(), [wear], rates.size, edit rng, only_onward(rates.size))
  for mode, rate in rates {
    expect fit.model.modes[mode].is_near(F64(rate), 0.01 * F64(rate))
  }

  expect fit.rating.log_likelihood.is_near(log_likelihood, 0.1)
}

test "drawn stages are found as well as their true labels would find them, even with a stray step" {
  set_time_limit(120s)
  var rng = random.new(each(0..12))
  count = rng.between(8, 14)
  var levels = List.filled_by(count, stage => F64(stage + 3))
  rng.shuffle(edit levels)
  paths = List.filled_by(1 + rng.below(2), _ => {
    List.filled_by(count, stage => List.filled(rng.between(10, 25), stage)).flat_map(run => run)
  })

  // These have about a Poisson count's spread, and one in a hundred looks like the next level up.
  expect_truth_is_found(poisson(), paths, (stage, edit source) => {
    root = 4.0 * levels[stage] + if source.chance(0.01) { 3.0 } else { 0.5 * source.normal() }
    (root * root).to_int() else panic("it's finite")
  }, edit rng, only_onward(count))
}

test "six stages that only run one way are found in order, with no labels" {
  var rng = random.new(each(1, 2))
  means = [0.0, 8.0, 4.0, 20.0, 12.0, 16.0]
  chances = List.filled_by(6, from => {
    List.filled_by(6, to => if to == from { 0.8 } else if to == from + 1 { 0.2 } else { 0.0 })
  })

  sequences = List.filled_by(10, _ => simulated(edit rng, means, chances, 30))
  found = regimes.fit(normal(), sequences, 6, edit rng, only_onward(6))
  for mode, mean in means { expect found.model.modes[mode].mean.is_near(mean, 1.0) }
  for move in only_onward(6) {
    expect found.model.chain.transitions[move.from][move.to] == 0.0
  }
}
