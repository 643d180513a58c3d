import random
import ./chain { Topology }
import ./samples { Normal, always_declining, normal, sequence, simulated, transitions }

fn model_with(means: List<F64>, forbidden: [(Size, Size)] = []) -> Model<Normal> {
  topology = Topology { mode_count: means.size, forbidden: Set.of(transitions(forbidden)) }
  Model { chain: Chain.even(topology), modes: means.map(mean => Normal { mean }) }
}

test "with every step labeled, training just counts and averages" {
  sequences = [
    sequence([1.0, 3.0, 10.0], [(0, 0), (1, 0), (2, 1)]),
    sequence([1.0, 3.0], [(0, 0), (1, 0)]),
    sequence([20.0], [(0, 1)]),
  ]

  trained = train(Dataset(normal(), sequences), model_with([9.0, 0.0]), Stopping {})
  expect trained.is_converged
  expect trained.model.modes == [Normal { mean: 2.0 }, Normal { mean: 15.0, deviation: 5.0 }]
  expect trained.model.chain.initial == [2.0 / 3.0, 1.0 / 3.0]

  // Mode 1 only ever ends a sequence, so nothing is known about what follows it.
  expect trained.model.chain.transitions == [[2.0 / 3.0, 1.0 / 3.0], [0.5, 0.5]]
}

test "no iteration lowers the likelihood" (seed: u32) {
  var rng = random.new(seed)
  var sequences =
    List.filled_by(3, _ => simulated(edit rng, [0.0, 2.0], [[0.8, 0.2], [0.3, 0.7]], 12))
  sequences[0].labels[5] = rng.below(3)
  dataset = Dataset(normal(), sequences)
  var model = model_with(List.filled_by(3, _ => 3.0 * rng.normal()), [(0, 2), (1, 1)])
  for _ in 0..15 {
    before = model.estimate(normal(), sequences).log_likelihood
    model = train(dataset, model, Stopping { max_iterations: 1 }).model
    expect model.estimate(normal(), sequences).log_likelihood >= before - 1e-9
  }
}

test "training says whether it converged or ran out of iterations" {
  var rng = random.new(1)
  sequences = [simulated(edit rng, [0.0, 3.0], [[0.9, 0.1], [0.2, 0.8]], 300)]
  dataset = Dataset(normal(), sequences)
  hurried = train(dataset, model_with([1.0, 1.5]), Stopping { max_iterations: 2 })
  expect hurried.iterations == 2 and not hurried.is_converged
  finished = train(dataset, model_with([1.0, 1.5]), Stopping {})
  expect 2 < finished.iterations < 100 and finished.is_converged
}

test "training ends at the first change that's within the tolerance for each step" (seed: u32) {
  var rng = random.new(seed)
  sequences = List.filled_by(3, _ => simulated(edit rng, [0.0, 3.0], [[0.8, 0.2], [0.3, 0.7]], 10))
  dataset = Dataset(normal(), sequences)
  var models: List<Model<Normal>> = [model_with([1.0, 1.5])]
  for at in 0..20 {
    models.push(train(dataset, models[at], Stopping { max_iterations: 1 }).model)
  }

  // Each iteration measures the model that it starts from, so the second sees the first change.
  totals = models.map(each => each.estimate(normal(), sequences).log_likelihood)
  tolerance = 10.0.pow(-4.0 * rng.float())
  needed = List
      .filled_by(19, at => at + 2)
      .first_where(count => (totals[count - 1] - totals[count - 2]).abs() / 30.0 <= tolerance)
    else 21

  for max_iterations in [0, needed - 1, min(needed, 20), 20] {
    trained = train(dataset, models[0], Stopping { tolerance, max_iterations })
    expect trained.is_converged == (needed <= max_iterations)
    expect trained.iterations == min(needed, max_iterations)
    expect trained.model == models[trained.iterations]
  }
}

fn miss(_observations: [F64], _weights: [F64]) -> Normal? { Normal { mean: 5.0 } }

test "a fall in the likelihood isn't convergence, and no change at all is" {
  sequences = [sequence([-1.0, 1.0])]
  dataset = Dataset(Family { ..normal(), refit: miss }, sequences)
  tolerance = each(0.0, 1e-6)

  // The guess is the best model, so the first refit makes it worse, and later ones change nothing.
  fallen = train(dataset, model_with([0.0]), Stopping { tolerance, max_iterations: 2 })
  expect not fallen.is_converged
  settled = train(dataset, model_with([0.0]), Stopping { tolerance })
  expect settled.is_converged and settled.iterations == 3
}

test "a mode with only a trace of weight is still refitted" {
  sequences = [sequence([0.0, 0.0])]
  once = Stopping { max_iterations: 1 }
  expect train(Dataset(normal(), sequences), model_with([0.0, 7.0]), once).model.modes[1].mean
    == 0.0
}

test "a mode with no weight keeps its parameters" {
  sequences = [sequence([0.0, 1.0, 2.0])]
  trained = train(Dataset(normal(), sequences), model_with([0.0, 1e6]), Stopping {})
  expect trained.model.modes[1] == Normal { mean: 1e6 }
}

test "training fails if the refit function declines" {
  sequences = [sequence([0.0])]
  dataset = Dataset(always_declining(), sequences)
  expect train(dataset, model_with([0.0]), Stopping {}) fails :refit_declined(0)
}

fn decline_high(observations: [F64], weights: [F64]) -> Normal? {
  mode = try normal().refit(observations, weights)
  if mode.mean < 5.0 { mode } else { none }
}

test "a declined refit names its mode" {
  sequences = [sequence([0.0, 9.0])]
  dataset = Dataset(Family { ..normal(), refit: decline_high }, sequences)
  expect train(dataset, model_with([0.0, 9.0]), Stopping {}) fails :refit_declined(1)
}
