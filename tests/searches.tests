// Checks that a search finds the modes behind ordinary data, and how many there are. Harder kinds
// are in ranges.tests, stages.tests, odd_labels.tests and large/rare_faults.stet.

import random
import regimes { Options, Stopping }
import /core/samples { normal, sequence, simulated, two_regimes }

test "a fit finds the model behind the data, and one label names its modes" {
  var rng = random.new(1)
  var sequences = two_regimes(edit rng, [300; 10])
  low = each(0, 1)
  sequences[0].labels[0] = low
  found = regimes.fit(normal(), sequences, 2, edit rng, options: Options { starts: 4 })
  expect found.is_converged and found.rating.uses_every_mode
  expect found.rating.parameter_count == 7
  expect found.model.modes[low].mean.is_near(0.0, 0.15)
  expect found.model.modes[1 - low].mean.is_near(4.0, 0.15)
  expect found.model.chain.initial[low] > 0.99
  expect found.typical_stays()[low] is some(stay) and stay.is_near(20.0, 4.0)
  expect found.typical_stays()[1 - low] is some(stay) and stay.is_near(5.0, 1.0)
}

test "the true number of modes is recommended" {
  var rng = random.new(1)
  modes = each(1, 2, 3)
  means = List.filled_by(modes, mode => 5.0 * F64(mode))
  chances =
    List.filled_by(modes, from => List.filled_by(modes, to => if from == to { 9.0 } else { 1.0 }))
  sequences = List.filled_by(3, _ => simulated(edit rng, means, chances, 80))
  found =
    regimes.compare(normal(), sequences, [1, 2, 3, 4], edit rng, options: Options { starts: 5 })
  expect found.recommended()?.model.modes.size == modes
}

test "eight modes are all found" {
  var rng = random.new(1)
  means = List.filled_by(8, mode => 6.0 * F64(mode))
  chances = List.filled_by(8, from => List.filled_by(8, to => if from == to { 30.0 } else { 1.0 }))
  options = Options { stopping: Stopping { max_iterations: 20 } }
  found =
    regimes.fit(normal(), [simulated(edit rng, means, chances, 400)], 8, edit rng, options: options)
  for at, mode in found.model.modes.sorted_by(one => one.mean) {
    expect mode.mean.is_near(means[at], 1.0)
  }
}

test "a reading that rounding repeats seldom gets a mode of its own, even with a low floor" {
  set_time_limit(120s)
  var rng = random.new(1), right = 0
  for _ in 0..10 {
    rounded = sequence(two_regimes(edit rng, [300])[0].observations.map(x => x.round_to(1)))
    found = regimes.compare(normal(min_deviation: 1e-3), [rounded], [2, 3], edit rng)
    if found.recommended()?.model.modes.size == 2 { right += 1 }
  }

  expect right >= 8
}
