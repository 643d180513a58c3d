// Checks that the options are obeyed, and how starts are rated, chosen and set aside.

import random
import regimes { Fit, Options, Stopping }
import ./helpers { random_options, short_sequences }
import /core/samples { Normal, normal, sequence, two_regimes }

test "the likeliest start that uses every mode is kept, or else the likeliest of all" {
  var rng = random.new(1), passed_over = 0, fallen_back = 0
  for _ in 0..400 {
    sequences = short_sequences(edit rng)
    options = random_options(edit rng)
    fit = regimes.fit(normal(), sequences, 3, edit rng, options: options)
    ranked = fit.starts.sorted_by(start => -start.log_likelihood)
    usable = ranked.first_where(start => start.uses_every_mode)
    expect fit.rating.uses_every_mode == (usable is not none)
    if usable is some(best) {
      expect fit.rating.penalized_likelihood == best.penalized_likelihood
      if ranked[0].log_likelihood > best.log_likelihood { passed_over += 1 }
    } else {
      expect fit.rating == ranked[0]
      if ranked.any(start => start.log_likelihood < fit.rating.log_likelihood) { fallen_back += 1 }
    }
  }

  // Each half of the rule made a difference often enough to be tested.
  expect passed_over >= 10 and fallen_back >= 10
}

fn fit_within(max_iterations: Size) -> Fit<Normal> {
  var rng = random.new(1)
  sequences = short_sequences(edit rng)
  options = Options { starts: 1, stopping: Stopping { max_iterations } }
  regimes.fit(normal(), sequences, 2, edit rng, options: options)
}

test "a fit is marked as converged just when it had the iterations that it needed" {
  needed = fit_within(500).iterations
  expect 2 < needed < 500
  for limit in 0..=needed + 1 {
    fit = fit_within(limit)
    expect fit.is_converged == (limit >= needed)
    expect fit.iterations == min(limit, needed)
  }
}

test "the defaults are those in the README" {
  stopping = Stopping { tolerance: 1e-6, max_iterations: 500 }
  expect Options {} == Options { starts: 20, stopping, criterion: :bic, min_steps: 1 }
}

test "the probabilities and the rating are the returned model's, even if training is cut short" {
  var rng = random.new(1)
  sequences = two_regimes(edit rng, [50, 50])
  options = Options { starts: 4, stopping: Stopping { max_iterations: each(0, 1, 500) } }
  found = regimes.fit(normal(), sequences, 3, edit rng, options: options)
  again = found.model.estimate(normal(), sequences)
  expect found.probabilities == again.probabilities
  expect found.rating.log_likelihood == again.log_likelihood
}

test "a start whose mode collapses is set aside, and the fit fails only if they all do" {
  var rng = random.new(1)
  fragile = normal(min_deviation: 0.0)

  // Two modes have to share three groups, and a mode that gets only the zeros has no spread.
  groups = sequence([0.0, 0.0, 0.0, 0.0, 9.0, 11.0, 8.0, 12.0, 19.0, 21.0, 20.5, 19.5])
  found = regimes.fit(fragile, [groups], 2, edit rng)
  expect not found.failed_starts.is_empty()
  expect found.starts.size + found.failed_starts.size == 20
  expect regimes.fit(fragile, [sequence([1.0, 1.0])], 2, edit rng) fails :bad_score(_)
}

test "more modes than steps gives a fit that doesn't use them all" {
  var rng = random.new(1)
  expect not regimes.fit(normal(), [sequence([1.0])], 3, edit rng).rating.uses_every_mode
}
