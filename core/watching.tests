import random
import ./all_paths { are_near }
import ./chain { Chain, Counts, Topology }
import ./model { Family, Sequence }
import ./samples { listed_score, numbered, random_chain, random_score, transitions }

fn never_refit(_observations: [List<F64>], _weights: [F64]) -> Int? { none }

// Watches a dozen steps, and after each one estimates all that were accepted and the new one.
// Returns the refusals.
fn expect_agreement(edit rng: random.Rng, draw: fn(edit random.Rng) -> F64) -> List<Problem> {
  model = numbered(random_chain(edit rng))
  modes = model.modes.size
  family = Family { score: listed_score, refit: never_refit, parameter_count: 0 }
  var watch = Watch(model, listed_score), accepted = Sequence<List<F64>> { observations: [] }
  var refusals = List<Problem>(), largest = 0.0
  for _ in 0..12 {
    is_missed = rng.chance(0.2)
    scores = List.filled_by(modes, _ => if is_missed { 0.0 } else { draw(edit rng) })
    label: Mode? = if rng.chance(0.25) { rng.below(modes + 1) } else { none }
    var tried = copy accepted
    tried.observations.push(scores)
    if label is some(mode) { tried.labels[watch.steps] = mode }

    before = copy watch
    estimate = model.estimate(family, [tried]) catch why {
      expect watch.observe(scores, label) fails why
      if is_missed { expect watch.miss(label) fails why }
      expect watch.steps == before.steps and watch.latest == before.latest
      expect watch.log_likelihood == before.log_likelihood
      refusals.push(why)
      continue
    }

    if is_missed { watch.miss(label) } else { watch.observe(scores, label) }
    accepted = tried
    latest = watch.latest else panic("there's a step")
    expect watch.steps == accepted.observations.size
    expect watch.log_likelihood == before.log_likelihood + latest.log_likelihood

    // A wild reading may cost all but about 16 digits of its scores.
    for score in scores {
      if score.is_finite() { largest = max(largest, score.abs()) }
    }

    rounding = 1e-12 + 2e-15 * largest
    expect watch.log_likelihood.is_near(estimate.log_likelihood, 10.0 * rounding)
    for mode, chance in estimate.probabilities[0][watch.steps - 1] {
      expect latest.probabilities[mode].is_near(chance, rounding * chance + 1e-320)
        or rounding > 1.0
    }
  }

  refusals
}

test "a watch gives and refuses just what estimating the steps so far does" {
  var rng = random.new(1), refusals = List<Problem>()
  for _ in 0..1000 {
    refusals += expect_agreement(edit rng, (edit source) => if source.chance(0.02) {
      [F64.nan(), F64.infinity()][source.below(2)]
    } else {
      random_score(edit source)
    })
  }

  expect refusals.count(why => why is :label_without_mode(_)) >= 200
  expect refusals.count(why => why is :bad_score(_)) >= 200
  expect refusals.count(why => why is :impossible(_)) >= 200
  expect refusals.size < 4000
}

test "after a wild reading, a watch is exact to about 16 digits of its scores" {
  var rng = random.new(1)
  gap = 10.0.powi(each(6, 9, 12, 30))
  for _ in 0..200 {
    _ = expect_agreement(edit rng, (edit source) => if source.chance(0.1) {
      gap * F64(source.below(3) - 1)
    } else {
      source.normal()
    })
  }
}

// Every mode keeps to itself.
fn isolated(mode_count: Size) -> Model<Int> {
  rows = List.filled_by(mode_count, from => List.filled_by(mode_count, to => F64(Int(from == to))))
  counts = Counts { initial: List.filled(mode_count, 1.0), transitions: rows }
  numbered(Chain.from_counts(Topology { mode_count }, counts))
}

test "a late label revives a mode that had become too unlikely for a float" {
  var watch = Watch(isolated(2), listed_score)
  for _ in 0..5000 { watch.observe([-50.0, 0.0]) }
  expect watch.latest?.probabilities == [0.0, 1.0]
  watch.miss(label: 0)
  expect watch.log_likelihood.is_near(0.5.ln() - 250_000.0, 1e-6)
}

test "an outlier blurs nothing if the modes that are left score it alike" {
  var watch = Watch(isolated(3), listed_score)
  watch.observe([0.3.ln(), 0.7.ln(), -F64.infinity()])
  watch.observe([-1e30, -1e30, each(-1e30, 0.0)])
  watch.observe([-2.0, -2.0, 0.0])
  latest = watch.latest else panic("there's a step")
  expect are_near([latest.probabilities], [[0.3, 0.7, 0.0]])
  expect latest.log_likelihood.is_near(-2.0, 1e-9)
}

test "scores that add up to infinity are refused" {
  var watch = Watch(isolated(2), listed_score)
  scores = List.filled(2, each(1e308, -1e308))
  watch.observe(scores)
  expect watch.observe(scores) fails :overflow(Position { sequence: 0, step: 1 })
  expect watch.miss() succeeds
}
