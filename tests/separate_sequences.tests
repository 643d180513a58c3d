// Checks that a fit counts no transition from the end of one sequence to the start of another.

import random
import regimes
import /core/samples { Range, log, normal, ranges, simulated, two_levels }

test "two levels never switch if each is a sequence, even with an empty one between them" {
  var rng = random.new(each(1, 2, 3))
  readings = two_levels().observations
  fit = regimes.fit(ranges(), [log(readings[..100]), log([]), log(readings[100..])], 2, edit rng)
  expect fit.model.modes.sorted_by(mode => mode.low)
    == [Range { low: 1, high: 6 }, Range { low: 101, high: 106 }]
  expect fit.model.chain.initial == [0.5, 0.5]
  expect fit.counts.transitions == [[99.0, 0.0], [0.0, 99.0]]
  expect fit.typical_stays() == [none, none]
  expect fit.rating.log_likelihood.is_near(-359.7382, 1e-4)
}

test "sequences that each stay in one regime give no chance of switching" {
  var rng = random.new(1)
  sequences = List.filled_by(8, at => simulated(edit rng, [100.0 * F64(at % 2)], [[1.0]], 10))
  found = regimes.fit(normal(), sequences, 2, edit rng)
  expect found.model.chain.transitions == [[1.0, 0.0], [0.0, 1.0]]
  expect found.typical_stays() == [none, none]
}
