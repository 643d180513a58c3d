// Checks that a refusal names the right problem and the right place.

import random
import regimes { Family, Options, Position, Problem, Transition }
import /core/samples { Normal, always_declining, normal, sequence, transitions }

test "a transition can be forbidden just when the largest count has both of its modes" {
  var rng = random.new(1)
  sequences = [sequence([0.0, 1.0])]
  move = Transition { from: each(0, 2, 3), to: each(0, 2, 3) }
  forbidden = [Transition { from: 0, to: 1 }, move]
  if move.from == 3 or move.to == 3 {
    refusal = Problem.transition_without_mode(move)
    expect regimes.fit(normal(), sequences, 3, edit rng, forbidden) fails refusal
    expect regimes.compare(normal(), sequences, [1, 3, 2], edit rng, forbidden) fails refusal
  } else {
    expect regimes.fit(normal(), sequences, 3, edit rng, forbidden) succeeds
    expect regimes.compare(normal(), sequences, [1, 3, 2], edit rng, forbidden) succeeds
  }
}

// Only a high mode gives the odd score, and only to an observation of 7.
fn score_oddly(mode: Normal, x: F64, odd: F64) -> F64 {
  if mode.mean > 5.0 and x == 7.0 { odd } else { normal().score(mode, x) }
}

test "one mode's score of NaN or positive infinity is refused, and negative infinity isn't" {
  var rng = random.new(1)
  model = regimes.fit(normal(), [sequence([0.0, 0.0, 9.0, 9.0, 0.0])], 2, edit rng).model
  sequences = [sequence([0.0]), sequence([0.0, 9.0, 7.0])]
  bad = Family { ..normal(), score: score_oddly(_, _, each(F64.infinity(), F64.nan())) }
  expect model.estimate(bad, sequences) fails :bad_score(Position { sequence: 1, step: 2 })
  strict = Family { ..normal(), score: score_oddly(_, _, -F64.infinity()) }
  expect model.estimate(strict, sequences) succeeds
}

test "a label that can't be kept is refused, with its position" {
  var rng = random.new(1)
  at = Position { sequence: 1, step: 2 }
  first = sequence([0.0, 1.0, 2.0, 3.0])
  late = [first, sequence([0.0, 1.0], [(2, 0)])]
  expect regimes.fit(normal(), late, 2, edit rng) fails :label_without_step(at)
  labeled = [first, sequence([0.0, 1.0, 2.0], [(1, 0), (2, 1)])]
  expect regimes.fit(normal(), labeled, 1, edit rng) fails :label_without_mode(at)
  expect regimes.fit(normal(), labeled, 2, edit rng, transitions([(0, 1)])) fails :impossible(at)
}

// Each start is declined for whichever mode it happens to try first.
fn declined(seed: Int, starts: Size) -> Problem? {
  var rng = random.new(seed)
  family = always_declining()
  _ = regimes.fit(family, [sequence([0.0])], 9, edit rng, options: Options { starts }) catch why {
    return why
  }

  none
}

test "if every start fails, the fit has the first one's problem" {
  seed = each(1, 2, 3)
  expect declined(seed, starts: 1) is some(:refit_declined(_))
  expect declined(seed, starts: 8) == declined(seed, starts: 1)
}

test "each problem says what's wrong" {
  at = Position { sequence: 1, step: 2 }
  problems: List<Problem> = [
    :label_without_step(at),
    :label_without_mode(at),
    :bad_score(at),
    :impossible(at),
    :overflow(at),
    :refit_declined(3),
    :no_steps,
    :transition_without_mode(Transition { from: 3, to: 4 }),
    :dead_end(3),
    :empty_set,
    :set_without_mode(3),
    :stay_without_mode(3),
    :only_one_mode,
    :bad_stay,
    :leaving_forbidden(3),
    :staying_forbidden(3),
  ]

  expect problems.map(problem => "{problem}").join("\n") == """
    there's a label for step 2 of sequence 1, which is past its end
    there are too few modes for the label on step 2 of sequence 1
    a mode's score is NaN or positive infinity for step 2 of sequence 1
    the scores, labels and transitions leave no possible mode for step 2 of sequence 1
    the log-likelihood is too large for a float at step 2 of sequence 1
    the refit function found no parameters for mode 3
    the sequences have no observations
    there are too few modes to forbid the transition from 3 to 4
    every transition from mode 3 is forbidden, even to itself
    the set of modes is empty
    the set has mode 3, which the model lacks
    the stay is for mode 3, which the model lacks
    the model has only one mode, so a stay in it can't end
    a stay has to be a finite number of steps, and at least 1
    leaving mode 3 is forbidden, so a stay in it can't end
    staying in mode 3 is forbidden, so its stay can only be 1
    """
}

test "requests that can't be met are refused" {
  var rng = random.new(1)
  plain = [sequence([0.0, 1.0])]
  labeled = [sequence([0.0, 1.0], [(0, 0), (1, 1)])]
  expect regimes.fit(normal(), [], 2, edit rng) fails :no_steps
  expect regimes.fit(normal(), [sequence([])], 2, edit rng) fails :no_steps
  expect regimes.fit(normal(), plain, 2, edit rng, transitions([
    (1, 2),
  ])) fails :transition_without_mode(_)
  expect regimes.fit(normal(), plain, 2, edit rng, transitions([(1, 0), (1, 1)])) fails :dead_end(1)
  expect regimes.fit(normal(), labeled, 1, edit rng) fails :label_without_mode(_)
  expect regimes.fit(normal(), labeled, 2, edit rng, transitions([(0, 1)])) fails :impossible(_)
}
