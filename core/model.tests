import ./all_paths { are_near }
import ./chain { Topology }
import ./samples { Normal, log, normal, score_normal, sequence }
import /tests/machines { poisson }

fn low_and_high() -> Model<Normal> {
  counts = Counts { initial: [1.0, 3.0], transitions: [[9.0, 1.0], [3.0, 7.0]] }
  Model {
    chain: Chain.from_counts(Topology { mode_count: 2 }, counts),
    modes: [Normal { mean: 0.0 }, Normal { mean: 2.0 }],
  }
}

test "sequences add up as if each were weighed alone" (runs: [[u8]]) {
  model = low_and_high()
  sequences = runs.map(run => sequence(run.first_items(6).map(x => F64(x % 8) / 2.0)))
  found = model.estimate(normal(), sequences)

  var log_likelihood = 0.0, counts = Counts.zero(2)
  for number, one in sequences {
    scores = one.observations.map(x => model.modes.map(mode => score_normal(mode, x)))
    exact = all_paths.weigh(model.chain.initial, model.chain.transitions, scores, Map())
      else panic("every path is possible")

    expect are_near(found.probabilities[number], exact.probabilities)
    log_likelihood += exact.log_likelihood
    for from in 0..2 {
      if exact.probabilities.first() is some(first) { counts.initial[from] += first[from] }
      for to in 0..2 { counts.transitions[from][to] += exact.transitions[from][to] }
    }
  }

  expect found.log_likelihood.is_near(log_likelihood, 1e-9)
  expect are_near(found.counts.transitions, counts.transitions)
  expect are_near([found.counts.initial], [counts.initial])
}

test "no transition is counted where one sequence ends and the next begins" {
  sequences = [sequence([0.0, 0.0], [(0, 0), (1, 0)]), sequence([]), sequence([2.0], [(0, 1)])]
  counts = low_and_high().estimate(normal(), sequences).counts
  expect counts == Counts { initial: [1.0, 1.0], transitions: [[1.0, 0.0], [0.0, 0.0]] }
}

test "a start that's all but impossible is still found, if the observation demands it" {
  counts = Counts { ..Counts.zero(2), initial: [1.0, 1e-200] }
  model = Model<F64> {
    chain: Chain.from_counts(Topology { mode_count: 2 }, counts),
    modes: [1.0, 300.0],
  }

  found = model.estimate(poisson(), [log([300])])
  expect are_near(found.probabilities[0], [[0.0, 1.0]])
  expect found.log_likelihood.is_near(-464.2881, 1e-4)
}

test "a label needs a step and a mode" {
  model = low_and_high()
  expect model.estimate(normal(), [sequence([0.0], [(1, 0)])]) fails :label_without_step(_)
  expect model.estimate(normal(), [sequence([0.0], [(0, 2)])]) fails :label_without_mode(_)
}

test "a score that isn't a number is refused, with its position" {
  sequences = [sequence([0.0]), sequence([0.0, 1.0, F64.nan()])]
  expect low_and_high().estimate(normal(), sequences) fails :bad_score(Position {
    sequence: 1,
    step: 2,
  })
}

test "a likelihood that only overflows across sequences is refused" {
  expect low_and_high().estimate(normal(), List.filled(5, sequence([1e154]))) fails :overflow(_)
}
