// Checks which modes a fit gives a typical stay, mostly with the README's functions.

import random
import regimes { Fit, Options, Sequence, Stopping, Transition }
import ./helpers { DrawnStep, SmallMode, sequence_of }
import ./machines { poisson, score_poisson }
import /core/all_paths
import /core/samples { log, normal, sequence }

// Returns the stay of the mode with the lower rate, and then the other's.
fn low_and_high_stays(fit: Fit<F64>) -> (F64?, F64?) {
  stays = fit.typical_stays()
  if fit.model.modes[0] < fit.model.modes[1] { (stays[0], stays[1]) } else { (stays[1], stays[0]) }
}

test "a mode that no machine recovers from has no typical stay" {
  var rng = random.new(each(1, 2, 3))
  logs = [log([0, 1, 0, 0, 2, 1, 7, 9, 6, 8]), log([1, 0, 0, 1, 8, 6, 10])]
  (low, high) = low_and_high_stays(regimes.fit(poisson(), logs, 2, edit rng))
  expect low is some(days) and days.is_near(4.98, 0.01)
  expect high is none
}

test "a breakdown that ends each log has no typical stay, in a fit or a comparison" {
  var rng = random.new(each(1, 2, 3))
  logs = [log([0, 1, 0, 2, 30]), log([1, 0, 1, 0, 28])]
  is_compared = each(false, true)
  fit = if is_compared {
    regimes.compare(poisson(), logs, [1, 2], edit rng).fits[1]
  } else {
    regimes.fit(poisson(), logs, 2, edit rng)
  }

  (low, high) = low_and_high_stays(fit)
  expect low is some(days) and days.is_near(4.0, 0.01)
  expect high is none
}

test "logs that each keep to one mode give no typical stays" {
  var rng = random.new(each(1, 2, 3))
  logs = [log([0, 1, 0, 1, 0]), log([8, 9, 7, 8, 10])]
  expect regimes.fit(poisson(), logs, 2, edit rng).typical_stays() == [none, none]
}

test "one departure is enough for a typical stay" {
  var rng = random.new(each(1, 2, 3))
  logs = [log([0, 1, 0, 30, 28, 31, 29, 1, 0, 1])]
  (low, high) = low_and_high_stays(regimes.fit(poisson(), logs, 2, edit rng))
  expect low is some(days) and days.is_near(5.0, 0.01)
  expect high is some(days) and days.is_near(4.0, 0.01)
}

test "a long stay that ends is a typical stay" {
  var rng = random.new(each(1, 2, 3))
  var steady = log(List.filled(10_001, 1), [(10_000, 1)])
  for day in 0..10_000 { steady.labels[day] = 0 }
  stays = regimes.fit(poisson(), [steady], 2, edit rng).typical_stays()
  expect stays[0] is some(days) and days.is_near(10_000.0, 0.01)
  expect stays[1] is none
}

test "a departure that's spread over three modes still ends a stay" {
  var rng = random.new(each(1, 2, 3))
  forbidden = [Transition { from: 0, to: 0 }]
  fit = regimes.fit(poisson(), [log([3, 3], [(0, 0)])], 4, edit rng, forbidden)
  expect fit.counts.transitions[0].all(count => count < 0.5)
  stays = fit.typical_stays()
  expect stays[0] is some(days) and days.is_near(1.0, 0.01)
  expect stays[1..] == [none, none, none]
}

type Faults = Int where 0 <= it <= 30

// Finds each mode's expected departures by weighing every path, without the fit's own counts.
fn weigh_departures(model: regimes.Model<F64>, logs: [Sequence<Int>]) -> List<F64> {
  var departures = List.filled(model.modes.size, 0.0)
  for one in logs {
    scores = one.observations.map(faults => model.modes.map(rate => score_poisson(rate, faults)))
    exact = all_paths.weigh(model.chain.initial, model.chain.transitions, scores, one.labels)
      else panic("the fitted model rules out its own data")

    for from, row in exact.transitions {
      for to, count in row {
        if to != from { departures[from] += count }
      }
    }
  }

  departures
}

test "a mode has its model's typical stay just when half a departure is expected" (
  runs: [[DrawnStep<Faults>]],
  pairs: [(SmallMode, SmallMode)],
  seed: u32,
  max_iterations: u8,
) {
  var rng = random.new(seed)
  drawn = runs.first_items(3).map(run => sequence_of(run.first_items(5)))
  logs = drawn.map(one => Sequence<Int> {
    observations: one.observations.map(faults => Int(faults)),
    labels: one.labels,
  })

  forbidden = pairs.first_items(3).map(((from, to)) => Transition { from, to })
  options = Options { starts: 2, stopping: Stopping { max_iterations } }

  // odd_requests.tests checks which requests are refused.
  found = regimes.compare(poisson(), logs, [1, 2, 3], edit rng, forbidden, options) catch _ {
    return
  }

  for fit in found.fits {
    stays = fit.typical_stays()
    for mode, departures in weigh_departures(fit.model, logs) {
      // The two ways of counting round differently, so a tie has a test of its own.
      if departures.is_near(0.5, 1e-9) { continue }
      expect (stays[mode] is none) == (departures < 0.5)
      if stays[mode] is some(days) { expect fit.model.chain.typical_stay(mode) == days }
    }
  }
}

test "exactly half a departure is enough, and any less isn't" {
  var rng = random.new(1)

  // Both modes get the lowest rate and have to alternate, so each is as likely to come first.
  forbidden = [Transition { from: 0, to: 0 }, Transition { from: 1, to: 1 }]
  var fit = regimes.fit(poisson(), [log([0, 0])], 2, edit rng, forbidden)
  expect fit.counts.transitions == [[0.0, 0.5], [0.5, 0.0]]
  expect fit.typical_stays() == [1.0, 1.0]

  fit.counts.transitions[1][0] -= F64.epsilon()
  expect fit.typical_stays() == [1.0, none]
}

test "departures add up over the logs" {
  var rng = random.new(1)

  // Three like modes take turns, so each log has a third of a departure from each.
  forbidden = [0, 1, 2].flat_map(from => [
    Transition { from, to: from },
    Transition { from, to: (from + 2) % 3 },
  ])
  quiet = log([0, 0])
  expect regimes.fit(poisson(), [quiet], 3, edit rng, forbidden).typical_stays()
    == [none, none, none]
  expect regimes.fit(poisson(), [quiet, quiet], 3, edit rng, forbidden).typical_stays()
    == [1.0, 1.0, 1.0]
}

test "a stay that ends, but is too long for a float, is infinite" {
  var rng = random.new(6)
  var sudden = log(List.filled(10, 2) + [1050])
  for day in 0..10 { sudden.labels[day] = 0 }

  // The guess all but rules the breakdown out, and training stops before its chance can recover.
  logs = [sudden, log([1, 1050, 1050], [(0, 1)])]
  options = Options { starts: 1, stopping: Stopping { max_iterations: 1 } }
  fit = regimes.fit(poisson(), logs, 2, edit rng, [Transition { from: 1, to: 0 }], options)
  expect fit.counts.transitions[0][1].is_near(1.0, 1e-9)
  expect fit.model.chain.typical_stay(0) is none
  expect fit.typical_stays() == [F64.infinity(), none]
}

test "a mode that only ever ends a sequence has no typical stay" {
  var rng = random.new(1)
  sequences = [sequence([0.0, 1.0, 9.0], [(0, 0), (1, 0), (2, 1)])]
  expect regimes.fit(normal(), sequences, 2, edit rng).typical_stays() == [2.0, none]
}
