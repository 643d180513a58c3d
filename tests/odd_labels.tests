// Checks that true labels on steps that look like another mode don't lead the search astray.

import random
import regimes { Options }
import ./machines { poisson }
import /core/samples { log }

test "a single start often gets past odd labels, even when nothing is forbidden" {
  // A high count in a quiet stretch is labeled 0, and a low count in a busy stretch is labeled 1.
  logs = [
    log([1, 2, 0, 1, 5, 1, 0, 2, 8, 9, 7, 8], [(4, 0)]),
    log([2, 1, 0, 1, 8, 9, 7, 3, 9, 8], [(7, 1)]),
  ]

  var right = 0
  for seed in 1..=100 {
    var rng = random.new(seed)
    fit = regimes.fit(poisson(), logs, 2, edit rng, options: Options { starts: 1 })
    if fit.model.modes[0].is_near(1.33, 0.01)
        and fit.model.modes[1].is_near(7.55, 0.01)
        and fit.rating.log_likelihood.is_near(-45.11, 0.01) {
      right += 1
    }
  }

  // Only a guess that's renumbered gets there.
  expect right >= 30
}
