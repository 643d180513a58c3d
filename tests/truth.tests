// Judges a search by the model that the true modes give, which any fit could have reached.

import random
import regimes { Family, Options, Sequence, Transition }
import /core/samples { log }

// `paths` has the true mode of each step of each log, and every mode has to have some. The search
// is told this share of them.
pub fn expect_truth_is_found<Parameters: Owned + Copy>(
  family: Family<Int, Parameters>,
  paths: [List<Int>],
  draw: fn(Int, edit random.Rng) -> Int,
  edit rng: random.Rng,
  forbidden: [Transition] = [],
  share_labeled: F64 = 0.0,
) {
  var logs = List<Sequence<Int>>(), labeled = List<Sequence<Int>>()
  for number, path in paths {
    logs.push(log(path.map(mode => draw(mode, edit rng))))
    labeled.push(logs[number])
    for step, mode in path {
      labeled[number].labels[step] = mode
      if rng.chance(share_labeled) { logs[number].labels[step] = mode }
    }
  }

  count = Set.of(paths.flat_map(path => path)).size
  truth = regimes.fit(family, labeled, count, edit rng, forbidden, Options { starts: 1 }).model
  found = regimes.fit(family, logs, count, edit rng, forbidden)
  expect found.rating.log_likelihood >= truth.estimate(family, logs).log_likelihood - 0.1
}
