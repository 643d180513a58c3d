// Checks that the options are obeyed, and how starts and fits are rated and chosen.

import random
import regimes { Criterion, Fit, Options, Sequence, Stopping, Transition }
import /core/samples { Normal, normal, sequence, transitions, two_regimes }

fn short_sequences(edit rng: random.Rng) -> List<Sequence<F64>> {
  two_regimes(edit rng, [9, 0, 6], [[0.7, 0.3], [0.3, 0.7]])
}

fn random_options(edit rng: random.Rng) -> Options {
  Options {
    starts: 1 + rng.below(6),
    stopping: Stopping { tolerance: 10.0.pow(-4.0 * rng.float()), max_iterations: rng.below(12) },
    criterion: Criterion.all[rng.below(2)],
    min_steps: 1 + rng.below(6),
  }
}

// Works out a fit's rating from the rules in NOTES.md, without the package's code for it.
fn plain_rating(
  fit: Fit<Normal>,
  sequences: [Sequence<F64>],
  forbidden: [Transition],
  options: Options,
) -> regimes.Rating {
  modes = fit.model.modes.size
  var steps_by_mode = List.filled(modes, 0)
  for row in fit.probabilities.flat_map(rows => rows) {
    likeliest = row.find_where(chance => row.all(other => other <= chance))
    steps_by_mode[likeliest else panic("a probability is NaN")] += 1
  }

  allowed = modes * modes - forbidden.count(move => move.from < modes and move.to < modes)
  parameter_count = 2 * modes + (modes - 1) + (allowed - modes)
  cost = if options.criterion is :aic { 1.0 } else { 0.5 * F64(steps_by_mode.sum()).ln() }
  log_likelihood = fit.model.estimate(normal(), sequences).log_likelihood
  regimes.Rating {
    log_likelihood,
    parameter_count,
    penalized_likelihood: log_likelihood - cost * F64(parameter_count),
    steps_by_mode,
    uses_every_mode: not steps_by_mode.any(steps => steps < options.min_steps),
  }
}

test "with any options, the best fit that uses every mode is recommended" (seed: u32) {
  var rng = random.new(seed)
  sequences = short_sequences(edit rng)
  options = random_options(edit rng)
  forbidden = transitions([(1, 1), (0, 2), (3, 0)]).first_items(rng.below(4))
  found = regimes.compare(normal(), sequences, [2, 3, 4], edit rng, forbidden, options)
  expect found.fits.size == 3
  for fit in found.fits {
    expect fit.rating == plain_rating(fit, sequences, forbidden, options)
  }

  usable = found.fits.filter(fit => fit.rating.uses_every_mode)
  expect found.recommended() == usable.max_by(fit => fit.rating.penalized_likelihood)
}

test "with any options, a comparison has the fits that `fit` gives" (seed: u32) {
  var rng = random.new(seed), compared = random.new(seed)
  sequences = short_sequences(edit rng)
  options = random_options(edit rng)
  found = regimes.compare(normal(), sequences, [3, 1, 2], edit compared, options: options)
  for count in 1..=3 {
    var alone = random.new(seed)
    fit = regimes.fit(normal(), sequences, count, edit alone, options: options)
    expect found.fits[count - 1] == fit
    expect fit.starts.size == options.starts
    expect fit.iterations <= options.stopping.max_iterations
  }
}

test "the likeliest start that uses every mode is kept, or else the likeliest of all" {
  var rng = random.new(1), passed_over = 0, fallen_back = 0
  for _ in 0..400 {
    sequences = short_sequences(edit rng)
    options = random_options(edit rng)
    fit = regimes.fit(normal(), sequences, 3, edit rng, options: options)
    ranked = fit.starts.sorted_by(start => -start.log_likelihood)
    usable = ranked.first_where(start => start.uses_every_mode)
    expect fit.rating.uses_every_mode == (usable is not none)
    if usable is some(best) {
      expect fit.rating.penalized_likelihood == best.penalized_likelihood
      if ranked[0].log_likelihood > best.log_likelihood { passed_over += 1 }
    } else {
      expect fit.rating == ranked[0]
      if ranked.any(start => start.log_likelihood < fit.rating.log_likelihood) { fallen_back += 1 }
    }
  }

  // Each half of the rule made a difference often enough to be tested.
  expect passed_over >= 10 and fallen_back >= 10
}

fn fit_within(max_iterations: Size) -> Fit<Normal> {
  var rng = random.new(1)
  sequences = short_sequences(edit rng)
  options = Options { starts: 1, stopping: Stopping { max_iterations } }
  regimes.fit(normal(), sequences, 2, edit rng, options: options)
}

test "a fit is marked as converged just when it had the iterations that it needed" {
  needed = fit_within(500).iterations
  expect 2 < needed < 500
  for limit in 0..=needed + 1 {
    fit = fit_within(limit)
    expect fit.is_converged == (limit >= needed)
    expect fit.iterations == min(limit, needed)
  }
}

test "a comparison notes a fit that ran out of iterations or lost starts" {
  var rng = random.new(1)
  groups = sequence([0.0, 0.0, 0.0, 0.0, 9.0, 11.0, 8.0, 12.0, 19.0, 21.0, 20.5, 19.5])
  options = Options { starts: each(20, 60), stopping: Stopping { max_iterations: 2 } }
  found = regimes.compare(normal(min_deviation: 0.0), [groups], [2], edit rng, options: options)
  failed = found.fits[0].failed_starts.size.with_noun("start", "starts")
  expect "{found}".ends_with("recommended, didn't converge, {failed} failed")
}

test "the defaults are those in the README" {
  stopping = Stopping { tolerance: 1e-6, max_iterations: 500 }
  expect Options {} == Options { starts: 20, stopping, criterion: :bic, min_steps: 1 }
}
