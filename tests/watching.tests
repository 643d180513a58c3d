// Watches sequences as a user would, mostly with the README's functions.

import random
import regimes { Position, Step, Watch }
import ./helpers { are_about, is_about, watching }
import ./machines { fit_sound_then_worn, poisson, score_poisson, wear_model }
import /core/samples { labeled_by_level, log, ranges }

fn latest(watch: Watch<Int, F64>) -> Step { watch.latest else panic("there's no step yet") }

test "a watch gives each step's probabilities without hindsight" {
  var watch = Watch(wear_model(), score_poisson)
  expect watch.steps == 0 and watch.log_likelihood == 0.0 and watch.latest is none

  watch.observe(1)
  expect are_about(latest(watch).probabilities, [0.9519, 0.0474, 0.0007])
  expect latest(watch).log_likelihood.is_near(-1.3562, 1e-4)
  watch.observe(3)
  expect are_about(latest(watch).probabilities, [0.3230, 0.6750, 0.0020])
  expect latest(watch).log_likelihood.is_near(-2.1811, 1e-4)
  watch.observe(6)
  expect are_about(latest(watch).probabilities, [0.0013, 0.7676, 0.2311])
  expect latest(watch).log_likelihood.is_near(-2.5185, 1e-4)
  expect watch.steps == 3 and watch.log_likelihood.is_near(-6.0557, 1e-4)

  hindsight = wear_model().estimate(poisson(), [log([1, 3, 6])])
  expect are_about(hindsight.probabilities[0][1], [0.1579, 0.8398, 0.0022])
}

test "a label holds for its step, and a step that's refused changes nothing" {
  var watch = Watch(wear_model(), score_poisson)
  watch.observe(4, label: 1)
  expect latest(watch).probabilities == [0.0, 1.0, 0.0]

  at = Position { sequence: 0, step: 1 }
  expect watch.observe(1, label: 0) fails :impossible(at)
  expect watch.observe(1, label: 3) fails :label_without_mode(at)
  expect watch.steps == 1 and watch.log_likelihood.is_near(-3.4246, 1e-4)
  expect latest(watch).probabilities == [0.0, 1.0, 0.0]
}

test "a fit's own model refuses a start that its data never showed" {
  var watch = Watch(fit_sound_then_worn().model, score_poisson)
  expect watch.observe(30, label: 1) fails :impossible(Position { sequence: 0, step: 0 })
  expect watch.latest is none
}

test "a reading that no mode can produce is refused, and the watch goes on" {
  var rng = random.new(each(1, 2, 3))
  model = regimes.fit(ranges(), [labeled_by_level()], 2, edit rng).model_for_new_sequences()
  var watch = Watch(model, ranges().score)
  watch.observe(3)
  expect watch.latest?.probabilities == [1.0, 0.0] and watch.log_likelihood.is_near(-2.0794, 1e-4)

  before = copy watch
  expect watch.observe(50) fails :impossible(Position { sequence: 0, step: 1 })
  expect watch.steps == 1 and watch.latest == before.latest
  expect watch.log_likelihood == before.log_likelihood and watch.forecast(1) == before.forecast(1)

  watch.observe(103)
  expect watch.latest?.probabilities == [0.0, 1.0]
  expect watch.latest is some(step) and step.log_likelihood.is_near(-6.0014, 1e-4)
  expect watch.wait([0]) is some(steps) and steps.is_near(200.0, 1e-4)
  expect watch.risk([0], 10).is_near(0.0489, 1e-4)
}

test "a copy goes on separately, and recovers from a wild reading" {
  var watch = Watch(wear_model(), score_poisson)
  watch.observe(1)
  var trial = copy watch
  trial.observe(400)
  expect latest(trial).log_likelihood.is_near(-1134.8149, 1e-4)
  expect latest(trial).probabilities[2] > 0.9999

  for _ in 0..500 { trial.observe(1) }
  expect are_about(latest(trial).probabilities, [0.8665, 0.1333, 0.0002])
  expect trial.log_likelihood.is_near(-2738.2347, 1e-4)
  expect watch.steps == 1 and are_about(latest(watch).probabilities, [0.9519, 0.0474, 0.0007])
}

test "a missed step moves the chances on, and only a label makes it count" {
  var watch = Watch(wear_model(), score_poisson)
  watch.observe(4, label: 1)
  watch.miss()
  expect latest(watch).probabilities[0] == 0.0
  expect are_about(latest(watch).probabilities, [0.0, 0.7, 0.3])
  expect latest(watch).log_likelihood == 0.0

  at = Position { sequence: 0, step: 2 }
  expect watch.miss(label: 0) fails :impossible(at)
  expect watch.miss(label: 3) fails :label_without_mode(at)
  watch.miss(label: 2)
  expect latest(watch).probabilities == [0.0, 0.0, 1.0]
  expect latest(watch).log_likelihood.is_near(-0.6733, 1e-4)
  expect watch.steps == 3 and watch.log_likelihood.is_near(-4.0980, 1e-4)
}

fn score_if_read(rate: F64, faults: Int?) -> F64 { score_poisson(rate, faults else return -7.0) }

test "an observation of none is scored, and a missed step isn't" {
  var watch = Watch(wear_model(), score_if_read)
  for _ in 0..100 { watch.miss() }
  expect watch.log_likelihood == 0.0
  watch.observe(none)
  expect watch.log_likelihood.is_near(-7.0, 1e-9)
}

test "a forecast starts from the latest step" {
  watch = watching(wear_model(), [1, 3, 6])
  expect are_about(watch.forecast(1), [0.0008, 0.5378, 0.4614])
  expect are_about(watch.forecast(5), [0.0001, 0.1295, 0.8704])
}

test "a forecast has the starting chances before any step, and nothing that's forbidden after" {
  expect are_about(watching(wear_model(), []).forecast(1), [2.0 / 3.0, 1.0 / 6.0, 1.0 / 6.0])
  next = watching(wear_model(), [1], labels: [0]).forecast(1)
  expect are_about(next, [0.625, 0.375, 0.0]) and next[2] == 0.0
  expect watching(wear_model(), [4], labels: [1]).forecast(1_000_000_000)[0] == 0.0
}

test "a far forecast has the chances of the long run" {
  watch = watching(fit_sound_then_worn().model_for_new_sequences(), [1], labels: [0])
  expect watch.forecast(3)[1].is_near(0.49575, 1e-4)
  far = watch.forecast(1_000_000_000)
  expect far[0].is_near(5.0 / 11.0, 1e-9) and far[1].is_near(6.0 / 11.0, 1e-9)
}

test "a risk counts a visit that has ended, and not the latest step" {
  watch = watching(wear_model(), [1, 3, 6])
  expect watch.risk([2], 5).is_near(0.8704, 1e-4)
  expect watch.risk([1], 5).is_near(0.5385, 1e-4)

  sound = watching(fit_sound_then_worn().model_for_new_sequences(), [1], labels: [0])
  expect sound.risk([1], 3).is_near(0.657, 1e-4)
  expect sound.risk([1], 1_000_000_000) == 1.0
}

test "a risk that needs a forbidden transition is exactly 0" {
  watch = watching(wear_model(), [1], labels: [0])
  expect watch.risk([2], 1) == 0.0
  expect watch.risk([2], 2).is_near(0.1125, 1e-4)
  expect watching(wear_model(), [4], labels: [1]).risk([0], 1_000_000_000) == 0.0
}

test "a rare risk keeps its leading digits" {
  watch = watching(wear_model([1, 1, 1, 60, 60, 60, 60, 200]), [1, 1])
  expect watch.risk([2], 1).is_near(2.5707e-25, 2.5707e-29)
}

test "a set needs a mode, can name one twice, and can't name one that the model lacks" {
  watch = watching(wear_model(), [1], labels: [0])
  expect watch.risk([1, 2, 2], 3) == watch.risk([2, 1], 3)
  expect watch.risk([], 3) fails :empty_set
  expect watch.risk([0, 3, 4], 3) fails :set_without_mode(3)
  expect watch.risk([-1], 3) fails :set_without_mode(-1)
}

test "a wait is for the first coming step in its set" {
  expect is_about(watching(wear_model(), [1, 3, 6]).wait([2]), 2.7974)
  expect is_about(watching(wear_model(), []).wait([2]), 5.5556)

  new = watching(wear_model(), [1], labels: [0])
  expect is_about(new.wait([2]), 6.0) and is_about(new.wait([1, 2, 2]), 2.6667)
  expect new.wait([0, 1, 2]) == 1.0
  expect new.wait([]) fails :empty_set
  expect new.wait([3]) fails :set_without_mode(3)

  sound = watching(fit_sound_then_worn().model_for_new_sequences(), [1], labels: [0])
  expect is_about(sound.wait([1]), 3.3333) and is_about(sound.wait([0]), 2.2)
}

test "there's no wait for a mode that may never come" {
  expect watching(wear_model(), [1, 3, 6]).wait([1]) is none
  expect watching(wear_model(), [1], labels: [0]).wait([0]) is none
}
