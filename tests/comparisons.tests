// Checks which fits a comparison has, which of them it recommends, and how it prints.

import random
import regimes { Fit, Options, Sequence, Stopping, Transition }
import ./helpers { random_options, short_sequences }
import /core/samples { Normal, normal, sequence, simulated, transitions, two_regimes }

test "counts are sorted and fitted once each, just as they would be alone" {
  var rng = random.new(1), first = random.new(2), second = random.new(2)
  sequences = two_regimes(edit rng, [30, 30])
  found = regimes.compare(normal(), sequences, [2, 1, 2], edit first)
  expect found.fits.map(one => one.model.modes.size) == [1, 2]
  expect found.fits[1] == regimes.fit(normal(), sequences, 2, edit second)
}

test "a forbidden transition doesn't affect a count that lacks one of its modes" {
  var rng = random.new(1), first = random.new(2), second = random.new(2)
  sequences = two_regimes(edit rng, [20, 20])
  found = regimes.compare(normal(), sequences, [2, 3], edit first, transitions([(0, 2)]))
  expect found.fits[0].starts == regimes.fit(normal(), sequences, 2, edit second).starts
}

test "a fit with an unused mode isn't recommended, even if it scores best" {
  var rng = random.new(1)
  var spiked = simulated(edit rng, [0.0], [[1.0]], 30)
  spiked.observations[10] = 1000.0
  strict = Options { min_steps: 16 }
  expect regimes.compare(normal(), [spiked], [2], edit rng, options: strict).recommended() is none
  expect regimes.compare(normal(), [spiked], [1, 2], edit rng).recommended()?.model.modes.size == 2
  found = regimes.compare(normal(), [spiked], [1, 2], edit rng, options: strict)
  expect found.fits[1].rating.penalized_likelihood > found.fits[0].rating.penalized_likelihood
  expect found.recommended()?.model.modes.size == 1
}

test "a tie for the recommendation goes to fewer modes" {
  var rng = random.new(1)
  var found = regimes.compare(normal(), [sequence([0.0, 1.0, 90.0, 91.0])], [2, 1], edit rng)
  expect found.recommended()?.model.modes.size == 2
  found.fits[0].rating.penalized_likelihood = found.fits[1].rating.penalized_likelihood
  expect found.recommended()?.model.modes.size == 1
}

test "a copy of a mode can count as used, but loses to one mode" {
  var rng = random.new(1)
  constant = [sequence(List.filled(6, 3.0), [(0, 0), (5, 1)])]
  copies =
    regimes.compare(normal(), constant, [2, 3], edit rng).recommended() else panic("none is used")
  expect copies.model.modes.size == 2
  expect copies.model.modes.all(mode => mode.mean.is_near(3.0, 1e-9))

  unlabeled = [sequence(constant[0].observations)]
  expect regimes.compare(normal(), unlabeled, [1, 2, 3], edit rng).recommended()?.model.modes.size
    == 1
}

test "a comparison shows each fit, and why a count has none" {
  var rng = random.new(1)
  sequences = [sequence([0.0, 9.0], [(0, 0), (1, 1)])]
  found = regimes.compare(normal(), sequences, [1, 2, 3], edit rng, transitions([(0, 2)]))
  expect "{found}" == """
    modes  parameters  log-likelihood  penalized  notes
        2           7             4.2        1.7  recommended
        3          13             4.2       -0.4  has an unused mode
    No fit with 1 mode: there are too few modes for the label on step 1 of sequence 0
    """
  expect regimes.compare(normal(), sequences, [1, 2], edit rng, transitions([
    (0, 1),
  ])) fails :impossible(_)
}

test "a comparison notes a fit that ran out of iterations or lost starts" {
  var rng = random.new(1)
  groups = sequence([0.0, 0.0, 0.0, 0.0, 9.0, 11.0, 8.0, 12.0, 19.0, 21.0, 20.5, 19.5])
  options = Options { starts: each(20, 60), stopping: Stopping { max_iterations: 2 } }
  found = regimes.compare(normal(min_deviation: 0.0), [groups], [2], edit rng, options: options)
  failed = found.fits[0].failed_starts.size.with_noun("start", "starts")
  expect "{found}".ends_with("recommended, didn't converge, {failed} failed")
}

// Works out a fit's rating from the rules in README.md and NOTES.md, without the package's code for
// it.
fn plain_rating(
  fit: Fit<Normal>,
  sequences: [Sequence<F64>],
  forbidden: [Transition],
  options: Options,
) -> regimes.Rating {
  modes = fit.model.modes.size
  var steps_by_mode = List.filled(modes, 0)
  for row in fit.probabilities.flat_map(rows => rows) {
    likeliest = row.find_where(chance => row.all(other => other <= chance))
    steps_by_mode[likeliest else panic("a probability is NaN")] += 1
  }

  allowed = modes * modes - forbidden.count(move => move.from < modes and move.to < modes)
  parameter_count = 2 * modes + (modes - 1) + (allowed - modes)
  cost = if options.criterion is :aic { 1.0 } else { 0.5 * F64(steps_by_mode.sum()).ln() }
  log_likelihood = fit.model.estimate(normal(), sequences).log_likelihood
  regimes.Rating {
    log_likelihood,
    parameter_count,
    penalized_likelihood: log_likelihood - cost * F64(parameter_count),
    steps_by_mode,
    uses_every_mode: not steps_by_mode.any(steps => steps < options.min_steps),
  }
}

test "with any options, the best fit that uses every mode is recommended" (seed: u32) {
  var rng = random.new(seed)
  sequences = short_sequences(edit rng)
  options = random_options(edit rng)
  forbidden = transitions([(1, 1), (0, 2), (3, 0)]).first_items(rng.below(4))
  found = regimes.compare(normal(), sequences, [2, 3, 4], edit rng, forbidden, options)
  expect found.fits.size == 3
  for fit in found.fits {
    expect fit.rating == plain_rating(fit, sequences, forbidden, options)
  }

  usable = found.fits.filter(fit => fit.rating.uses_every_mode)
  expect found.recommended() == usable.max_by(fit => fit.rating.penalized_likelihood)
}

test "with any options, a comparison has the fits that `fit` gives" (seed: u32) {
  var rng = random.new(seed), compared = random.new(seed)
  sequences = short_sequences(edit rng)
  options = random_options(edit rng)
  found = regimes.compare(normal(), sequences, [3, 1, 2], edit compared, options: options)
  for count in 1..=3 {
    var alone = random.new(seed)
    fit = regimes.fit(normal(), sequences, count, edit alone, options: options)
    expect found.fits[count - 1] == fit
    expect fit.starts.size == options.starts
    expect fit.iterations <= options.stopping.max_iterations
  }
}
