// Sets how long a mode lasts as a user would, with the README's functions.

import random
import regimes { Fit, Model, Position }
import ./helpers { is_about, watching }
import ./machines { fit_life, poisson, score_poisson }
import /core/all_paths { are_near }
import /core/samples { log, transitions }

// One machine goes through three stages, and is still in the last when its log ends.
fn fit_three_stages(forbidden: [(Size, Size)] = []) -> Fit<F64> {
  fit_life([1, 1, 1, 4, 4, 4, 4, 9, 9], [0, 0, 0, 1, 1, 1, 1, 2, 2], transitions(forbidden))
}

fn open_model() -> Model<F64> { fit_three_stages().model_for_new_sequences() }

fn has_chances(model: Model<F64>, from: Size, expected: List<F64>) -> Bool {
  are_near([model.chain.transitions[from]], [expected])
}

test "a longer stay puts off what follows it, and leaves the fit as it was" {
  fit = fit_three_stages()
  model = fit.model.with_stay(1, 20.0)
  expect model.chain.transitions[1] == [0.0, 0.95, 0.05]
  expect is_about(model.chain.typical_stay(1), 20.0)
  expect is_about(watching(model, [1], labels: [0]).wait([2]), 23.0)
  expect is_about(watching(model, [1], labels: [0]).risk([2], 5), 0.1129)

  expect is_about(watching(fit.model, [1], labels: [0]).wait([2]), 7.0)
  expect is_about(watching(fit.model, [1], labels: [0]).risk([2], 5), 0.4458)
  stays = fit.typical_stays()
  expect is_about(stays[0], 3.0) and is_about(stays[1], 4.0) and stays[2] is none
}

test "an estimate goes by the stay that was set" {
  model = open_model().with_stay(1, 10.0)
  expect has_chances(model, 1, [0.02, 0.9, 0.08])
  logs = [log([4, 4, 8, 4])]
  found = model.estimate(poisson(), logs)
  expect is_about(found.log_likelihood, -10.1988) and is_about(found.probabilities[0][2][1], 0.8577)

  before = open_model().estimate(poisson(), logs)
  expect is_about(before.log_likelihood, -10.5075)
  expect is_about(before.probabilities[0][2][1], 0.5369)
}

test "a mode that was never left is left for the others evenly" {
  own = fit_three_stages().model
  model = own.with_stay(2, 10.0)
  expect has_chances(model, 2, [0.05, 0.05, 0.9])
  expect is_about(watching(model, [1, 4, 9], labels: [0, 1, 2]).wait([0]), 24.0)
  expect watching(own, [1, 4, 9], labels: [0, 1, 2]).wait([0]) is none
}

test "in the model for new sequences, leftovers of training don't pick a mode's exit" {
  var rng = random.new(each(1, 2, 3))
  fit = regimes.fit(poisson(), [log([1, 0, 1, 1, 20, 22, 19, 21, 60, 58, 61])], 3, edit rng)
  highest = fit.model.modes.find_max_by(rate => rate) else panic("there's always a mode")
  expect fit.typical_stays()[highest] is none
  model = fit.model_for_new_sequences().with_stay(highest, 10.0)
  for to, chance in model.chain.transitions[highest] {
    expect chance.is_near(if to == highest { 0.9 } else { 0.05 }, 1e-6)
  }
}

test "stays can be set one after another, and a stay of 1 is always left at once" {
  model = open_model().with_stay(0, 2.5).with_stay(1, 1.0)
  expect has_chances(model, 0, [0.6, 0.32, 0.08]) and has_chances(model, 1, [0.2, 0.0, 0.8])
  expect model.chain.transitions[1][1] == 0.0
  staying = [log([4, 4], [(0, 1), (1, 1)])]
  expect model.estimate(poisson(), staying) fails :impossible(Position { sequence: 0, step: 1 })
  expect has_chances(model.with_stay(1, 10.0), 1, [0.02, 0.9, 0.08])
}

test "a very long stay keeps its leading digits" {
  model = open_model().with_stay(1, 1e20)
  chances = model.chain.transitions[1]
  expect chances[0].is_near(2e-21, 2e-25) and chances[2].is_near(8e-21, 8e-25)
  watch = watching(model, [4], labels: [1])
  expect watch.wait([0, 2]) is some(steps) and steps.is_near(1e20, 1e16)
  expect watch.risk([0, 2], 1_000_000_000).is_near(1e-11, 1e-15)
  expect has_chances(model.with_stay(1, 1e300).with_stay(1, 10.0), 1, [0.02, 0.9, 0.08])
}

test "a watch and an estimate agree on leaving a mode, however long its stay" {
  steps = each(1e20, 1e300, F64.max_value())
  model = open_model().with_stay(1, steps)
  exact =
    watching(model, [4], labels: [1]).log_likelihood + 0.8.ln() - steps.ln() + score_poisson(9.0, 9)
  expect is_about(watching(model, [4, 9], labels: [1, 2]).log_likelihood, exact)
  expect is_about(model.estimate(poisson(), [log([4, 9], [(0, 1), (1, 2)])]).log_likelihood, exact)
  expect watching(model, [4], labels: [1]).wait([0, 2]) is some(wait)
    and wait.is_near(steps, 1e-12 * steps)
}

test "a stay needs a mode that the model has, and another to go to" {
  mode = each(3, -1, Int.max_value())
  expect open_model().with_stay(mode, 10.0) fails :stay_without_mode(mode)

  var rng = random.new(1)
  lone = regimes.fit(poisson(), [log([1, 2, 3])], 1, edit rng).model
  expect lone.with_stay(0, each(10.0, 1.0)) fails :only_one_mode
}

test "a stay has to be finite, and at least 1" {
  steps = each(0.999, 0.0, -5.0, F64.infinity(), -F64.infinity(), F64.nan())
  expect open_model().with_stay(0, steps) fails :bad_stay
}

test "an even share leaves out a transition that's forbidden" {
  model = fit_three_stages([(2, 0)]).model.with_stay(2, 10.0)
  expect model.chain.transitions[2] == [0.0, 0.1, 0.9]
}

test "a mode that's forbidden to be left gets no stay" {
  fit = fit_three_stages([(2, 0), (2, 1)])
  steps = each(1.0, 10.0)
  expect fit.model.with_stay(2, steps) fails :leaving_forbidden(2)
  expect fit.model_for_new_sequences().with_stay(2, steps) fails :leaving_forbidden(2)
  expect fit.model.with_stay(1, steps) succeeds
}

test "a mode that's forbidden to be stayed in can only have a stay of 1" {
  var rng = random.new(1)
  spike = log([1, 1, 9, 1], [(0, 0), (1, 0), (2, 1), (3, 0)])
  model = regimes.fit(poisson(), [spike], 2, edit rng, transitions([(1, 1)])).model
  expect model.with_stay(1, each(1.0 + F64.epsilon(), 10.0)) fails :staying_forbidden(1)
  expect model.with_stay(1, 1.0).chain.transitions[1] == [1.0, 0.0]
}

test "a stay that's wrong in two ways is refused for the first" {
  var rng = random.new(1)
  lone = regimes.fit(poisson(), [log([1, 2, 3])], 1, edit rng).model
  expect lone.with_stay(1, 0.5) fails :stay_without_mode(1)
  expect lone.with_stay(0, 0.5) fails :only_one_mode

  // Mode 0 can't be stayed in, and mode 1 can't be left.
  model = fit_life([1, 9, 9], [0, 1, 1], transitions([(0, 0), (1, 0)])).model
  expect model.with_stay(1, 0.5) fails :bad_stay
  expect model.with_stay(0, F64.infinity()) fails :bad_stay
}
