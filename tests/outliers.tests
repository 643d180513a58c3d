// Checks what one wild reading does to a fit, a comparison or an estimate.

import random
import regimes { Family, Options, Sequence }
import ./machines { poisson }
import /core/samples { Normal, log, normal, sequence, transitions }

// These two treat a missing count as the README advises.
fn score_unless_missing(rate: F64, faults: Int?) -> F64 {
  poisson().score(rate, faults else return 0.0)
}

fn refit_unless_missing(days: [Int?], weights: [F64]) -> F64? {
  var read_days = List<Int>(), read_weights = List<F64>()
  for at, day in days {
    read_days.push(day else continue)
    read_weights.push(weights[at])
  }

  poisson().refit(read_days, read_weights)
}

test "a glitch leaves one mode as the recommendation, until it's treated as missing" {
  set_time_limit(120s)
  var rng = random.new(1)
  options = Options { min_steps: 2 }
  faults = List.filled_by(600, step => if step == 325 { 9999 } else { [1, 8, 20][step / 50 % 3] })
  glitched = regimes.compare(poisson(), [log(faults)], [1, 2, 3, 4], edit rng, options: options)
  expect glitched.recommended()?.model.modes.size == 1
  expect glitched.fits.map(fit => fit.rating.uses_every_mode) == [true, false, false, false]

  family = Family { score: score_unless_missing, refit: refit_unless_missing, parameter_count: 1 }
  var gapped = Sequence<Int?> { observations: faults.map(count => some(count)) }
  gapped.observations[325] = none
  fit = regimes.compare(family, [gapped], [1, 2, 3, 4], edit rng, options: options).recommended()
    else panic("nothing is recommended")

  rates = fit.model.modes.sorted()
  expect rates.size == 3
  for at, rate in [1.0, 8.0, 20.0] { expect rates[at].is_near(rate, 0.01) }
  expect fit.rating.log_likelihood.is_near(-1131.71, 0.01)
  expect fit.model.modes.find(rates[0]) is some(quiet) and fit.probabilities[0][325][quiet] > 0.9999
}

test "a glitch that suits a mode which a later label rules out doesn't blur the steps between" {
  var rng = random.new(1)

  // Modes 0 and 1 are sound. Mode 2 is broken for good, and has the widest spread.
  forbidden = transitions([(2, 0), (2, 1)])
  modes: List<Size> = [0, 0, 1, 1, 0, 2, 2]
  labels = List.filled_by(modes.size, step => (Size(step), modes[step]))
  known = [sequence([0.0, 0.1, 5.0, 5.1, 0.0, 20.0, 40.0], labels)]
  model = regimes.fit(normal(), known, 3, edit rng, forbidden).model

  glitch = each(9999.0, 4294967295.0)
  found = model.estimate(normal(), [sequence([0.0, glitch, 0.0, 5.0, 5.0, 0.0], [(5, 0)])])
  expect found.probabilities[0][2..].map(row => row[1].round_to(6)) == [0.0, 1.0, 1.0, 0.0]
}

fn score_with_glitch(mode: Normal, x: F64) -> F64 {
  if x == 5.0 { -1e30 } else { normal().score(mode, x) }
}

test "a step with a vast score in every mode is accepted" {
  var rng = random.new(1)
  family = Family { ..normal(), score: score_with_glitch }
  found = regimes.fit(family, [sequence([0.0, 1.0, 5.0, 9.0, 10.0])], 2, edit rng)
  expect found.rating.log_likelihood == -1e30 and found.failed_starts == []
}
