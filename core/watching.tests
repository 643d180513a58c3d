import random
import ./all_paths { are_near }
import ./model { Sequence }
import ./samples {
  isolated, listed, listed_score, numbered, numbered_from, random_chain, random_score,
}

// Says whether a step would take the log-likelihood to exactly the lowest float. Whether an
// estimate overflows there depends on its rounding.
fn is_on_the_brink(watch: Watch<List<F64>, Int>, scores: List<F64>, label: Mode?) -> Bool {
  var trial = copy watch
  trial.observe(scores, label) catch _ { return false }
  trial.log_likelihood == F64.min_value()
}

// Watches a dozen steps, and after each one estimates all that were accepted and the new one.
// Returns the refusals.
fn expect_agreement(edit rng: random.Rng, draw: fn(edit random.Rng) -> F64) -> List<Problem> {
  model = numbered(random_chain(edit rng))
  modes = model.modes.size
  var watch = Watch(model, listed_score), accepted = Sequence<List<F64>> { observations: [] }
  var refusals = List<Problem>(), largest = 0.0
  for _ in 0..12 {
    is_missed = rng.chance(0.2)
    scores = List.filled_by(modes, _ => if is_missed { 0.0 } else { draw(edit rng) })
    label: Mode? = if rng.chance(0.25) { rng.below(modes + 1) } else { none }
    var tried = copy accepted
    tried.observations.push(scores)
    if label is some(mode) { tried.labels[watch.steps] = mode }

    before = copy watch
    estimate = model.estimate(listed, [tried]) catch why {
      if why is :overflow(_) and is_on_the_brink(watch, scores, label) { break }
      expect watch.observe(scores, label) fails why
      if is_missed { expect watch.miss(label) fails why }
      expect watch.steps == before.steps and watch.latest == before.latest
      expect watch.log_likelihood == before.log_likelihood
      refusals.push(why)
      continue
    }

    if is_missed { watch.miss(label) } else { watch.observe(scores, label) }
    accepted = tried
    latest = watch.latest else panic("there's a step")
    expect watch.steps == accepted.observations.size
    expect watch.log_likelihood == before.log_likelihood + latest.log_likelihood

    // A wild reading may cost all but about 16 digits of its scores.
    for score in scores {
      if score.is_finite() { largest = max(largest, score.abs()) }
    }

    rounding = 1e-12 + 2e-15 * largest
    expect watch.log_likelihood.is_near(estimate.log_likelihood, 10.0 * rounding)
    for mode, chance in estimate.probabilities[0][watch.steps - 1] {
      expect latest.probabilities[mode].is_near(chance, rounding * chance + 1e-320)
        or rounding > 1.0
    }
  }

  refusals
}

test "a watch gives and refuses just what estimating the steps so far does" {
  var rng = random.new(1), refusals = List<Problem>()
  for _ in 0..1000 {
    refusals += expect_agreement(edit rng, (edit source) => if source.chance(0.02) {
      [F64.nan(), F64.infinity()][source.below(2)]
    } else {
      random_score(edit source)
    })
  }

  expect refusals.count(why => why is :label_without_mode(_)) >= 200
  expect refusals.count(why => why is :bad_score(_)) >= 200
  expect refusals.count(why => why is :impossible(_)) >= 200
  expect refusals.size < 4000
}

test "after a wild reading, a watch is exact to about 16 digits of its scores" {
  var rng = random.new(1)
  gap = 10.0.powi(each(6, 9, 12, 30))
  for _ in 0..200 {
    _ = expect_agreement(edit rng, (edit source) => if source.chance(0.1) {
      gap * F64(source.below(3) - 1)
    } else {
      source.normal()
    })
  }
}

test "a late label revives a mode that had become too unlikely for a float" {
  var watch = Watch(isolated(2), listed_score)
  for _ in 0..5000 { watch.observe([-50.0, 0.0]) }
  expect watch.latest?.probabilities == [0.0, 1.0]
  watch.miss(label: 0)
  expect watch.log_likelihood.is_near(0.5.ln() - 250_000.0, 1e-6)
}

test "modes that are level to 16 digits after a wild reading are still told apart" {
  var watch = Watch(isolated(4), listed_score)
  watch.observe([0.0, -1e6, 0.3.ln(), 0.7.ln()])
  watch.observe([0.0, -1e30, -1e30, -1e30])
  watch.observe([-F64.infinity(), 0.0, 0.0, 0.0])
  latest = watch.latest else panic("there's a step")
  expect are_near([latest.probabilities], [[0.0, 0.0, 0.3, 0.7]])
}

test "an outlier blurs nothing if the modes that are left score it alike" {
  var watch = Watch(isolated(3), listed_score)
  watch.observe([0.3.ln(), 0.7.ln(), -F64.infinity()])
  watch.observe([-1e30, -1e30, each(-1e30, 0.0)])
  watch.observe([-2.0, -2.0, 0.0])
  latest = watch.latest else panic("there's a step")
  expect are_near([latest.probabilities], [[0.3, 0.7, 0.0]])
  expect latest.log_likelihood.is_near(-2.0, 1e-9)
}

test "scores that add up to infinity are refused" {
  var watch = Watch(isolated(2), listed_score)
  scores = List.filled(2, each(1e308, -1e308))
  watch.observe(scores)
  expect watch.observe(scores) fails :overflow(Position { sequence: 0, step: 1 })
  expect watch.miss() succeeds
}

test "an overflow is refused at the step that an estimate names, even if that's an earlier one" {
  var watch = Watch(isolated(3), listed_score)
  lowest = F64.min_value()
  watch.observe([0.0, lowest, lowest])
  watch.observe([0.0, lowest, 0.0])
  watch.observe([0.0, 0.0, lowest])
  watch.miss()
  expect watch.miss(label: 1) fails :overflow(Position { sequence: 0, step: 1 })
  expect watch.observe([-F64.infinity(), 0.0, 0.0]) fails :overflow(Position {
    sequence: 0,
    step: 2,
  })

  expect watch.miss(label: 0) succeeds
}

test "scores near the lowest float are refused just as an estimate refuses them" {
  var rng = random.new(1), overflows = 0
  for _ in 0..1000 {
    refusals = expect_agreement(edit rng, (edit source) => match source.below(8) {
      0 => F64.min_value()
      1 | 2 => F64.min_value() * source.float()
      else => random_score(edit source)
    })

    overflows += refusals.count(why => why is :overflow(_))
  }

  expect overflows >= 500
}

test "a gap between two modes that's too wide for a float refuses nothing" {
  var watch = Watch(isolated(2), listed_score)
  (high, low) = each((1e308, -1e308), (-5.220054270048694e307, F64.min_value()))
  watch.observe([high, low])
  watch.miss(label: 1)
  expect watch.log_likelihood == low and watch.latest?.probabilities == [0.0, 1.0]
}

test "whatever an estimate accepts, a watch does, even with scores near the highest float" {
  var rng = random.new(1), accepted = 0
  for _ in 0..1000 {
    model = numbered(random_chain(edit rng))
    var watch = Watch(model, listed_score), sequence = Sequence<List<F64>> { observations: [] }
    for _ in 0..8 {
      scores = model.modes.map(_ => if rng.chance(0.2) {
        F64.max_value() * (2.0 * rng.float() - 1.0)
      } else {
        random_score(edit rng)
      })

      sequence.observations.push(scores)
      _ = model.estimate(listed, [sequence]) catch _ { break }
      watch.observe(scores)
      expect watch.latest is some(step) and step.probabilities.sum().is_near(1.0, 1e-9)
      accepted += 1
    }
  }

  expect accepted >= 3000
}

test "a switch with a chance of 1e-20 has its wait and its risk" {
  var watch = Watch(numbered_from([1.0, 0.0], [[1.0, 1e-20], [0.0, 1.0]]), listed_score)
  watch.miss()
  expect watch.wait([1]) is some(steps) and steps.is_near(1e20, 1e8)
  expect watch.risk([1], 1_000_000_000).is_near(1e-11, 1e-21)
}

test "a mode that's too unlikely for a float, or its logarithm, can still rule out a wait" {
  var watch = Watch(isolated(2), listed_score)
  score = each(-1000.0, F64.min_value())
  for _ in 0..3 { watch.observe([0.0, score]) }
  expect watch.forecast(1) == [1.0, 0.0] and watch.wait([0]) is none
  watch.observe([0.0, -F64.infinity()])
  expect watch.wait([0]) == 1.0
}

test "a mode that's too unlikely for a float counts toward a wait that's too long for one" {
  // From mode 1, it takes about 1e600 steps to reach mode 0.
  rows: List<List<F64>> = [[1.0, 0.0, 0.0], [0.0, 1.0, 1e-300], [1e-300, 1.0, 0.0]]
  var watch = Watch(numbered_from([1.0, 1.0, 0.0], rows), listed_score)
  expect watch.wait([0]) == F64.infinity()
  watch.observe([0.0, -400.0 * 10.0.ln(), 0.0])
  expect watch.wait([0]) is some(steps) and steps.is_near(1e200, 1e190)
}
