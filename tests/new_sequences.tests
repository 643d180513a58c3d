// Checks the model that a fit gives for new sequences, on fault counts with the README's functions.

import random
import regimes { Comparison, Options, Position }
import ./machines { fit_sound_then_worn, only_onward, poisson }
import /core/all_paths { are_near }
import /core/samples { log, transitions }

test "a new log can begin in a mode that no old one did" {
  fit = fit_sound_then_worn(each(1, 2, 3))
  model = fit.model_for_new_sequences()
  expect are_near([model.modes], [[1.0, 30.0]])
  expect are_near([model.chain.initial], [[0.75, 0.25]])
  expect are_near(model.chain.transitions, [[0.7, 0.3], [0.25, 0.75]])
  found = model.estimate(poisson(), [log([30])])
  expect regimes.likeliest_mode(found.probabilities[0][0]) == 1
  expect found.log_likelihood.is_near(-4.0086, 1e-4)

  expect fit.model.chain.initial == [1.0, 0.0]
  expect fit.model.estimate(poisson(), [log([30])]).probabilities == [[[1.0, 0.0]]]
}

test "a new log's labels can show a start and a recovery that no old one did" {
  fit = fit_sound_then_worn(each(1, 2, 3))
  recovery = [log([30, 1], [(0, 1), (1, 0)])]
  found = fit.model_for_new_sequences().estimate(poisson(), recovery)
  expect found.log_likelihood.is_near(-6.3949, 1e-4)
  expect fit.model.estimate(poisson(), recovery) fails :impossible(_)
}

test "a recovery that's forbidden is refused in a new log too" {
  model = fit_sound_then_worn(each(1, 2, 3), transitions([(1, 0)])).model_for_new_sequences()
  expect model.chain.transitions[1] == [0.0, 1.0]
  recovery = [log([30, 1], [(0, 1), (1, 0)])]
  expect model.estimate(poisson(), recovery) fails :impossible(Position { sequence: 0, step: 1 })
  found = model.estimate(poisson(), [log([30, 30], [(0, 1)])])
  expect found.log_likelihood.is_near(-6.6309, 1e-4)
}

test "the extra transition is shared among those that are allowed, even if none was seen" {
  var rng = random.new(each(1, 2, 3))
  logs = [
    log([1, 1, 10, 10, 40], [(0, 0), (1, 0), (2, 1), (3, 1), (4, 2)]),
    log([1, 10], [(0, 0), (1, 1)]),
  ]

  fit = regimes.fit(poisson(), logs, 3, edit rng, transitions([(0, 2)]))
  chain = fit.model_for_new_sequences().chain
  expect are_near([chain.initial], [[7.0 / 9.0, 1.0 / 9.0, 1.0 / 9.0]])
  expect are_near(chain.transitions, [
    [0.375, 0.625, 0.0],
    [1.0 / 9.0, 4.0 / 9.0, 4.0 / 9.0],
    [1.0 / 3.0, 1.0 / 3.0, 1.0 / 3.0],
  ])
  expect chain.transitions[0][2] == 0.0

  expect fit.typical_stays() is [some(sound), some(worn), none]
    and sound.is_near(1.5, 1e-4)
    and worn.is_near(2.0, 1e-4)
}

fn readme_comparison(seed: u64) -> Comparison<F64> {
  var rng = random.new(seed)
  machines = [log([0, 1, 0, 0, 2, 1, 7, 9, 6, 8], [(2, 0)]), log([1, 0, 0, 1, 8, 6, 10])]
  regimes.compare(poisson(), machines, [1, 2, 3], edit rng, transitions([(1, 0)]))
}

test "the README's recommended fit sees that a new machine is worn from its first day" {
  comparison = readme_comparison(each(1, 2, 3))
  fit = comparison.recommended() else panic("nothing is recommended")
  model = fit.model_for_new_sequences()
  found = model.estimate(poisson(), [log([9, 8, 10])])
  expect found.probabilities[0].all(row => row[1] > 0.9999)
  expect found.log_likelihood.is_near(-8.2973, 1e-4)
  expect model.chain.initial[0].is_near(5.0 / 6.0, 1e-4)
  expect model.chain.initial[1].is_near(1.0 / 6.0, 1e-4)
  expect "{comparison}" == """
    modes  parameters  log-likelihood  penalized  notes
        1           1           -55.8      -57.2
        2           4           -29.2      -34.9  recommended
        3          10           -27.9      -42.1
    """
}

test "a forbidden transition takes nothing from a fit that lacks one of its modes" {
  chain = readme_comparison(each(1, 2, 3)).fits[0].model_for_new_sequences().chain
  expect chain.initial == [1.0] and chain.transitions == [[1.0]]
}

data Life { faults: List<Int>, modes: List<Size> }

// A machine starts sound, and stays ten days on average in each of three stages.
fn simulate_life(edit rng: random.Rng) -> Life {
  var life = Life { faults: [], modes: [] }
  for mode, rate in [1.0, 6.0, 15.0] {
    loop {
      life.faults.push(List.filled_by(200, _ => rng.chance(rate / 200.0)).count(is_hit => is_hit))
      life.modes.push(mode)
      if rng.chance(0.1) { break }
    }
  }

  life
}

test "logs that are cut from the middle of other lives seldom get a wrong first day" {
  var rng = random.new(each(1, 2, 3))
  logs = List.filled_by(30, _ => log(simulate_life(edit rng).faults))
  fit = regimes.fit(poisson(), logs, 3, edit rng, only_onward(3), Options { starts: 4 })
  model = fit.model_for_new_sequences()

  var tried = 0, wrong = 0, surely_wrong = 0
  while tried < 300 {
    life = simulate_life(edit rng)
    if life.faults.size < 5 { continue }
    day = rng.below(life.faults.size - 4)
    first = model.estimate(poisson(), [log(life.faults[day..day + 5])]).probabilities[0][0]
    mode = regimes.likeliest_mode(first)
    tried += 1
    if mode != life.modes[day] {
      wrong += 1
      if first[mode] > 0.99 { surely_wrong += 1 }
    }
  }

  // The stages overlap, so even with their true rates and stays, the rule gets 11% wrong, and is
  // sure of a wrong mode in 0.8%. These limits are three standard deviations above that.
  expect wrong <= 49 and surely_wrong <= 7
}
