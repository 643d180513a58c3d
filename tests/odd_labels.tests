// Checks that true labels on steps that look like another mode don't lead the search astray.

import random
import regimes { Options }
import ./machines { poisson }
import /core/samples { log, normal, sequence }

test "a single start often gets past odd labels, even when nothing is forbidden" {
  // A high count in a quiet stretch is labeled 0, and a low count in a busy stretch is labeled 1.
  logs = [
    log([1, 2, 0, 1, 5, 1, 0, 2, 8, 9, 7, 8], [(4, 0)]),
    log([2, 1, 0, 1, 8, 9, 7, 3, 9, 8], [(7, 1)]),
  ]

  var right = 0
  for seed in 1..=100 {
    var rng = random.new(seed)
    fit = regimes.fit(poisson(), logs, 2, edit rng, options: Options { starts: 1 })
    if fit.model.modes[0].is_near(1.33, 0.01)
        and fit.model.modes[1].is_near(7.55, 0.01)
        and fit.rating.log_likelihood.is_near(-45.11, 0.01) {
      right += 1
    }
  }

  // Only a guess that's renumbered gets there.
  expect right >= 30
}

test "labels on steps that look like the other mode don't swap the modes" {
  var rng = random.new(each(1, 2, 3))

  // A high reading in a low stretch is labeled 0, and a low reading in a high stretch is labeled 1.
  sequences = [
    sequence([0.0, 1.0, -1.0, 0.0, 2.5, 0.0, -1.0, 1.0, 4.0, 5.0, 3.0, 4.0], [(4, 0)]),
    sequence([1.0, 0.0, -1.0, 0.0, 4.0, 5.0, 3.0, 1.5, 5.0, 4.0], [(7, 1)]),
  ]

  found = regimes.fit(normal(min_deviation: 1.0), sequences, 2, edit rng)
  expect found.model.modes[0].mean.is_near(0.0, 0.5)
  expect found.model.modes[1].mean.is_near(4.0, 0.5)
  expect found.probabilities[1].map(row => regimes.likeliest_mode(row))
    == [0, 0, 0, 0, 1, 1, 1, 1, 1, 1]
}
