// Checks that a fit counts no transition from the end of one sequence to the start of another.

import random
import regimes
import /core/samples { Range, log, ranges, two_levels }

test "two levels never switch if each is a sequence, even with an empty one between them" {
  var rng = random.new(each(1, 2, 3))
  readings = two_levels().observations
  fit = regimes.fit(ranges(), [log(readings[..100]), log([]), log(readings[100..])], 2, edit rng)
  expect fit.model.modes.sorted_by(mode => mode.low)
    == [Range { low: 1, high: 6 }, Range { low: 101, high: 106 }]
  expect fit.model.chain.initial == [0.5, 0.5]
  expect fit.counts.transitions == [[99.0, 0.0], [0.0, 99.0]]
  expect fit.typical_stays() == [none, none]
  expect fit.rating.log_likelihood.is_near(-359.7382, 1e-4)
}
