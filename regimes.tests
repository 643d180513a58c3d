import ./core/samples { normal, sequence, simulated, transitions, two_regimes }

test "a fit finds the model behind the data, and one label names its modes" {
  var rng = random.new(1)
  var sequences = two_regimes(edit rng, [300; 10])
  low = each(0, 1)
  sequences[0].labels[0] = low
  found = fit(normal(), sequences, 2, edit rng, options: Options { starts: 4 })
  expect found.is_converged and found.rating.uses_every_mode
  expect found.rating.parameter_count == 7
  expect found.model.modes[low].mean.is_near(0.0, 0.15)
  expect found.model.modes[1 - low].mean.is_near(4.0, 0.15)
  expect found.model.chain.initial[low] > 0.99
  expect found.typical_stays()[low] is some(stay) and stay.is_near(20.0, 4.0)
  expect found.typical_stays()[1 - low] is some(stay) and stay.is_near(5.0, 1.0)
}

test "the probabilities and the rating are the returned model's, even if training is cut short" {
  var rng = random.new(1)
  sequences = two_regimes(edit rng, [50, 50])
  options = Options { starts: 4, stopping: Stopping { max_iterations: each(0, 1, 500) } }
  found = fit(normal(), sequences, 3, edit rng, options: options)
  again = found.model.estimate(normal(), sequences)
  expect found.probabilities == again.probabilities
  expect found.rating.log_likelihood == again.log_likelihood
}

test "the same random numbers give the same fit, and others give other starts" {
  var rng = random.new(1), first = random.new(2), second = random.new(2)
  sequences = two_regimes(edit rng, [50, 50])
  found = fit(normal(), sequences, 2, edit first)
  expect fit(normal(), sequences, 2, edit second) == found
  expect fit(normal(), sequences, 2, edit second).starts != found.starts
}

test "a start whose mode collapses is set aside, and the fit fails only if they all do" {
  var rng = random.new(1)
  fragile = normal(min_deviation: 0.0)

  // Two modes have to share three groups, and a mode that gets only the zeros has no spread.
  groups = sequence([0.0, 0.0, 0.0, 0.0, 9.0, 11.0, 8.0, 12.0, 19.0, 21.0, 20.5, 19.5])
  found = fit(fragile, [groups], 2, edit rng)
  expect not found.failed_starts.is_empty()
  expect found.starts.size + found.failed_starts.size == 20
  expect fit(fragile, [sequence([1.0, 1.0])], 2, edit rng) fails :bad_score(_)
}

test "more modes than steps gives a fit that doesn't use them all" {
  var rng = random.new(1)
  expect not fit(normal(), [sequence([1.0])], 3, edit rng).rating.uses_every_mode
}

test "the true number of modes is recommended" {
  var rng = random.new(1)
  modes = each(1, 2, 3)
  means = List.filled_by(modes, mode => 5.0 * F64(mode))
  chances =
    List.filled_by(modes, from => List.filled_by(modes, to => if from == to { 9.0 } else { 1.0 }))
  sequences = List.filled_by(3, _ => simulated(edit rng, means, chances, 80))
  found = compare(normal(), sequences, [1, 2, 3, 4], edit rng, options: Options { starts: 5 })
  expect found.recommended()?.model.modes.size == modes
}

test "a reading that rounding repeats seldom gets a mode of its own, even with a low floor" {
  set_time_limit(120s)
  var rng = random.new(1), right = 0
  for _ in 0..10 {
    rounded = sequence(two_regimes(edit rng, [300])[0].observations.map(x => x.round_to(1)))
    found = compare(normal(min_deviation: 1e-3), [rounded], [2, 3], edit rng)
    if found.recommended()?.model.modes.size == 2 { right += 1 }
  }

  expect right >= 8
}

test "counts are sorted and fitted once each, just as they would be alone" {
  var rng = random.new(1), first = random.new(2), second = random.new(2)
  sequences = two_regimes(edit rng, [30, 30])
  found = compare(normal(), sequences, [2, 1, 2], edit first)
  expect found.fits.map(one => one.model.modes.size) == [1, 2]
  expect found.fits[1] == fit(normal(), sequences, 2, edit second)
}

test "a fit with an unused mode isn't recommended, even if it scores best" {
  var rng = random.new(1)
  var spiked = simulated(edit rng, [0.0], [[1.0]], 30)
  spiked.observations[10] = 1000.0
  strict = Options { min_steps: 16 }
  expect compare(normal(), [spiked], [2], edit rng, options: strict).recommended() is none
  expect compare(normal(), [spiked], [1, 2], edit rng).recommended()?.model.modes.size == 2
  found = compare(normal(), [spiked], [1, 2], edit rng, options: strict)
  expect found.fits[1].rating.penalized_likelihood > found.fits[0].rating.penalized_likelihood
  expect found.recommended()?.model.modes.size == 1
}

test "a comparison shows each fit, and why a count has none" {
  var rng = random.new(1)
  sequences = [sequence([0.0, 9.0], [(0, 0), (1, 1)])]
  found = compare(normal(), sequences, [1, 2, 3], edit rng, transitions([(0, 2)]))
  expect "{found}" == """
    modes  parameters  log-likelihood  penalized  notes
        2           7             4.2        1.7  recommended
        3          13             4.2       -0.4  has an unused mode
    No fit with 1 mode: there are too few modes for the label on step 1 of sequence 0
    """
  expect compare(normal(), sequences, [1, 2], edit rng, transitions([(0, 1)])) fails :impossible(_)
}

test "eight modes are all found" {
  var rng = random.new(1)
  means = List.filled_by(8, mode => 6.0 * F64(mode))
  chances = List.filled_by(8, from => List.filled_by(8, to => if from == to { 30.0 } else { 1.0 }))
  options = Options { stopping: Stopping { max_iterations: 20 } }
  found = fit(normal(), [simulated(edit rng, means, chances, 400)], 8, edit rng, options: options)
  for at, mode in found.model.modes.sorted_by(one => one.mean) {
    expect mode.mean.is_near(means[at], 1.0)
  }
}

test "a forbidden transition doesn't affect a count that lacks one of its modes" {
  var rng = random.new(1), first = random.new(2), second = random.new(2)
  sequences = two_regimes(edit rng, [20, 20])
  found = compare(normal(), sequences, [2, 3], edit first, transitions([(0, 2)]))
  expect found.fits[0].starts == fit(normal(), sequences, 2, edit second).starts
}

test "a fit and a comparison each draw just one random number" {
  var fitted = random.new(1), compared = random.new(1), plain = random.new(1)
  sequences = [sequence([0.0, 1.0, 9.0])]
  _ = fit(normal(), sequences, 2, edit fitted)
  _ = compare(normal(), sequences, [1, 2], edit compared)
  _ = plain.next()
  second = plain.next()
  expect fitted.next() == second and compared.next() == second
}

test "the order of the labels and of the forbidden transitions changes nothing" (seed: u32) {
  var first = random.new(seed), second = random.new(seed)
  observations = [0.0, 1.0, 9.0, 8.0, 4.0, 5.0, 0.5]
  labels: List<(Size, Size)> = [(0, 0), (2, 1), (3, 1), (6, 0)]
  forbidden = transitions([(0, 2), (1, 0), (2, 1)])
  options = Options { starts: 3 }
  found = fit(normal(), [sequence(observations, labels)], 3, edit first, forbidden, options)
  reordered = [sequence(observations, labels.reversed())]
  expect fit(normal(), reordered, 3, edit second, forbidden.reversed() + forbidden, options)
    == found
}

test "a tie for the recommendation goes to fewer modes" {
  var rng = random.new(1)
  var found = compare(normal(), [sequence([0.0, 1.0, 90.0, 91.0])], [2, 1], edit rng)
  expect found.recommended()?.model.modes.size == 2
  found.fits[0].rating.penalized_likelihood = found.fits[1].rating.penalized_likelihood
  expect found.recommended()?.model.modes.size == 1
}

test "a copy of a mode can count as used, but loses to one mode" {
  var rng = random.new(1)
  constant = [sequence(List.filled(6, 3.0), [(0, 0), (5, 1)])]
  copies = compare(normal(), constant, [2, 3], edit rng).recommended() else panic("none is used")
  expect copies.model.modes.size == 2
  expect copies.model.modes.all(mode => mode.mean.is_near(3.0, 1e-9))

  unlabeled = [sequence(constant[0].observations)]
  expect compare(normal(), unlabeled, [1, 2, 3], edit rng).recommended()?.model.modes.size == 1
}
