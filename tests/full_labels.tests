// Checks fits in which every step is labeled, so that there's nothing to search for.

import random
import regimes { Position, Sequence }
import /core/samples { Range, six_numbers, two_levels }

fn labeled_by_level() -> Sequence<Int> {
  var sequence = two_levels()
  for step in 0..200 { sequence.labels[step] = step / 100 }
  sequence
}

test "a fully labeled log is fitted, though no one mode could produce all of it" {
  var rng = random.new(1)
  fit = regimes.fit(six_numbers(is_strict: each(true, false)), [labeled_by_level()], 2, edit rng)
  expect fit.model.modes == [Range { low: 1, high: 6 }, Range { low: 101, high: 106 }]
  expect fit.rating.log_likelihood.is_near(-363.95, 0.1)
}

test "it's still refused if a mode can't produce its own steps" {
  var rng = random.new(1), sequence = labeled_by_level()
  sequence.labels[150] = 0
  expect regimes.fit(six_numbers(is_strict: true), [sequence], 2, edit rng) fails :refit_declined(0)
  expect regimes.fit(six_numbers(is_strict: false), [sequence], 2, edit rng) fails :impossible(
    Position { sequence: 0, step: 150 }
  )
}
