// Checks fits in which every step is labeled, so that there's nothing to search for.

import random
import regimes { Family, Options, Position, Sequence, Stopping, Transition }
import /core/samples { Range, labeled_by_level, six_numbers }

test "a fully labeled log is fitted, though no one mode could produce all of it" {
  var rng = random.new(1)
  fit = regimes.fit(six_numbers(is_strict: each(true, false)), [labeled_by_level()], 2, edit rng)
  expect fit.model.modes == [Range { low: 1, high: 6 }, Range { low: 101, high: 106 }]
  expect fit.rating.log_likelihood.is_near(-363.95, 0.1)
}

test "it's still refused if a mode can't produce its own steps" {
  var rng = random.new(1), sequence = labeled_by_level()
  sequence.labels[150] = 0
  expect regimes.fit(six_numbers(is_strict: true), [sequence], 2, edit rng) fails :refit_declined(0)
  expect regimes.fit(six_numbers(is_strict: false), [sequence], 2, edit rng) fails :impossible(
    Position { sequence: 0, step: 150 }
  )
}

// A reading says which mode it's from, and a mode's parameters are the weights that it was given.
fn score_own(weights: List<F64>, reading: (Size, Size)) -> F64 { weights[reading.0].ln() }

fn refit_own(readings: [(Size, Size)], weights: [F64], is_strict: Bool) -> List<F64>? {
  modes = Set.of(readings.filter(reading => weights[reading.0] > 0.0).map(reading => reading.1))
  if modes.size == 1 { return copy weights }

  // Parameters that mix two modes' steps are declined, or can produce nothing.
  if is_strict { none } else { weights.map(_ => 0.0) }
}

test "with every step labeled, each mode is refitted to its own steps alone" (
  runs: [[u8]],
  seed: u32,
  is_strict: Bool,
) {
  var rng = random.new(seed), labels = List<Size>(), sequences = List<Sequence<(Size, Size)>>()
  var seen = List<u8>(), taken = Set<Transition>()
  for run in runs.first_items(4) + [[0]] {
    var sequence = Sequence<(Size, Size)> { observations: [] }
    for step, name in run.first_items(12) {
      // Modes are numbered as they appear, so that each has some steps.
      seen.push_unique(name % 5)
      mode = seen.find(name % 5) else panic("it was just added")
      if step > 0 {
        taken.add(Transition { from: labels[labels.size - 1], to: mode })
      }

      sequence.observations.push((labels.size, mode))
      sequence.labels[step] = mode
      labels.push(mode)
    }

    sequences.push(sequence)
  }

  forbidden = List
    .filled_by(3, _ => Transition { from: rng.below(seen.size), to: rng.below(seen.size) })
    .filter(move => move.from != move.to and not taken.has(move))

  family = Family { score: score_own, refit: refit_own(_, _, is_strict), parameter_count: 1 }
  stopping = Stopping { max_iterations: 1 + rng.below(3) }
  options = Options { starts: 1 + rng.below(5), stopping }
  fit = regimes.fit(family, sequences, seen.size, edit rng, forbidden, options)
  expect fit.failed_starts == []
  for mode, weights in fit.model.modes {
    expect weights == labels.map(label => if label == mode { 1.0 } else { 0.0 })
  }
}
