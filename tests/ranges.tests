// Checks that modes which can only produce some readings are told apart.

import math
import random
import regimes { Family, Fit, Options, Sequence }
import ./truth { expect_truth_is_found }
import /core/samples { Range, log, ranges, six_numbers, two_levels }

// A delay is a minimum plus an exponential wait.
data Delay { minimum: Int, wait: F64 }

fn score_delay(mode: Delay, x: Int) -> F64 {
  if x < mode.minimum {
    -F64.infinity()
  } else {
    -F64(x - mode.minimum) / mode.wait - mode.wait.ln()
  }
}

fn refit_delay(xs: [Int], weights: [F64]) -> Delay? {
  minimum = (try ranges().refit(xs, weights)).low
  total = math.sum_of_pairs(xs, weights, (x, weight) => F64(x - minimum) * weight)
  Delay { minimum, wait: max(total / weights.sum(), 0.05) }
}

const delays = Family { score: score_delay, refit: refit_delay, parameter_count: 2 }

fn recommended<Parameters: Owned + Copy>(
  family: Family<Int, Parameters>,
  sequence: Sequence<Int>,
) -> Fit<Parameters> {
  var rng = random.new(each(1..=10))
  regimes.compare(family, [sequence], [1, 2], edit rng).recommended() else panic("none is used")
}

const levels = [Range { low: 1, high: 6 }, Range { low: 101, high: 106 }]

test "two levels are told apart" {
  fit = recommended(ranges(), two_levels())
  expect fit.model.modes.sorted_by(mode => mode.low) == levels
  expect fit.rating.log_likelihood.is_near(-363.95, 0.1)
}

test "so they are with a label at each end, or on all but two steps" {
  var rng = random.new(each(1..=10)), sequence = two_levels()
  is_sparse = each(true, false)
  for step in 0..200 {
    is_labeled = if is_sparse { step == 0 or step == 199 } else { step % 100 != 50 }
    if is_labeled { sequence.labels[step] = step / 100 }
  }

  fit = regimes.fit(ranges(), [sequence], 2, edit rng)
  expect fit.model.modes == levels and fit.rating.log_likelihood.is_near(-363.95, 0.1)
}

test "a single start finds both levels, if no one mode could produce them both" {
  var rng = random.new(each(1..=10))
  family = six_numbers(is_strict: each(true, false))
  fit = regimes.fit(family, [two_levels()], 2, edit rng, options: Options { starts: 1 })
  expect fit.model.modes.sorted_by(mode => mode.low) == levels
  expect fit.rating.log_likelihood.is_near(-363.95, 0.01)
}

test "a range is told from a wider one that holds it" {
  fit = recommended(ranges(), log(List.filled_by(400, t => 1 + 7 * t % [6, 20][t / 50 % 2])))
  expect fit.model.modes.sorted_by(mode => mode.high)
    == [Range { low: 1, high: 6 }, Range { low: 1, high: 20 }]
  expect fit.rating.log_likelihood.is_near(-990.07, 0.1)
}

test "delays get their own minimums" {
  fit = recommended(delays, log(List.filled_by(400, t => [10, 50][t / 50 % 2] + t % 10)))
  expect fit.model.modes.map(mode => mode.minimum).sorted() == [10, 50]
  expect fit.model.modes.all(mode => mode.wait.is_near(4.5, 0.01))
  expect fit.rating.log_likelihood.is_near(-1036.80, 0.1)
}

// Each log visits every mode twice, in any order.
fn random_paths(mode_count: Size, longest_stay: Int, edit rng: random.Rng) -> List<List<Int>> {
  List.filled_by(1 + rng.below(3), _ => {
    var visits = List.filled_by(2 * mode_count, at => at / 2)
    rng.shuffle(edit visits)
    visits.flat_map(mode => List.filled(rng.between(longest_stay / 4, longest_stay), mode))
  })
}

test "drawn modes with limits are found as well as their true labels would find them" {
  var rng = random.new(each(0..12))
  paths = random_paths(rng.between(2, 4), each(8, 40), edit rng)
  share = [0.0, 0.05, 0.9][rng.below(3)]
  width = [6, 50, 10_000][rng.below(3)]
  expect_truth_is_found(ranges(), paths, (mode, edit source) => {
    3 * width * mode + source.below(width)
  }, edit rng, share_labeled: share)

  expect_truth_is_found(delays, paths, (mode, edit source) => {
    (1000.0 * F64(mode) - 100.0 * (1.0 - source.float()).ln()).to_int() else panic("it's finite")
  }, edit rng, share_labeled: share)

  expect_truth_is_found(six_numbers(is_strict: rng.chance(0.5)), paths, (mode, edit source) => {
    100 * mode + source.below(6)
  }, edit rng, share_labeled: share)
}

test "so are drawn ranges that overlap, if their stays are long or mostly labeled" {
  var rng = random.new(each(0..12))
  (longest_stay, share) = each((100, 0.0), (8, 0.95))
  (shift, growth) = each((0, 14), (3, 0))
  expect_truth_is_found(ranges(), random_paths(2, longest_stay, edit rng), (mode, edit source) => {
    shift * mode + source.below(6 + growth * mode)
  }, edit rng, share_labeled: share)
}
