// Baum-Welch: improves a model by turns of estimating the modes and refitting to that estimate.

import ./chain { Chain, Mode }
import ./model { Estimate, Family, Model, Sequence }
import ./problem { Problem }

// When to stop iterating.
pub data Stopping {
  // An iteration that changes the log-likelihood by no more than this, per step, is the last.
  tolerance: F64 where it >= 0.0 = 1e-6,
  max_iterations: Size = 500,
}

// What's being fitted. `observations` has those of all the sequences, in order, for `refit`.
pub type Dataset<Observation: Owned, Parameters: Owned> {
  pub readonly family: Family<Observation, Parameters>,
  pub readonly sequences: [Sequence<Observation>],
  pub readonly observations: List<Observation>,
  // Says of each observation whether it's the first of its sequence.
  pub readonly begins_sequence: List<Bool>,
}

pub fn Dataset.new<Observation: Owned + Copy, Parameters: Owned>(
  family: Family<Observation, Parameters>,
  sequences: [Sequence<Observation>],
) -> Dataset<Observation, Parameters> {
  observations = sequences.flat_map(sequence => sequence.observations)
  begins_sequence =
    sequences.flat_map(sequence => List.filled_by(sequence.observations.size, step => step == 0))
  Dataset { family, sequences, observations, begins_sequence }
}

pub data Trained<Parameters: Owned> {
  model: Model<Parameters>,
  iterations: Size,
  is_converged: Bool,
}

pub fn train<Observation: Owned, Parameters: Owned>(
  dataset: Dataset<Observation, Parameters>,
  take guess: Model<Parameters>,
  stopping: Stopping,
) -> Trained<Parameters> fails Problem {
  claim if succeeds {
    identical(result.model.chain.topology, (old guess).chain.topology)
  }

  claim if succeeds and stopping.max_iterations > 0 {
    result.model.is_learned_from(dataset.family, dataset.sequences)
  }

  least_change = stopping.tolerance * F64(dataset.observations.size)
  var model = take guess, previous = -F64.infinity()
  for iteration in 0..stopping.max_iterations {
    // The earlier model that it's learned from is the one that the last iteration began with.
    invariant iteration == 0 or model.is_learned_from(dataset.family, dataset.sequences)

    estimate = model.estimate(dataset.family, dataset.sequences)
    update(edit model, dataset, estimate)

    // A refit that's only approximate can lower the likelihood, and that isn't convergence.
    if (estimate.log_likelihood - previous).abs() <= least_change {
      return Trained { model, iterations: iteration + 1, is_converged: true }
    }

    previous = estimate.log_likelihood
  }

  Trained { model, iterations: stopping.max_iterations, is_converged: false }
}

fn update<Observation: Owned, Parameters: Owned>(
  edit model: Model<Parameters>,
  dataset: Dataset<Observation, Parameters>,
  estimate: Estimate,
) fails Problem {
  model.chain = Chain.from_counts(model.chain.topology, estimate.counts)
  for mode in 0..model.modes.size {
    weights = weights_of(estimate, mode)

    // A mode with next to no weight keeps its parameters, since `refit` would divide by 0.
    if weights.any(weight => weight > F64.epsilon()) {
      model.modes[mode] = dataset.refit(mode, weights)
    }
  }
}

pub fn Dataset.refit(self, mode: Mode, weights: [F64]) -> Parameters fails Problem {
  @family.refit(@observations, weights) else fail :refit_declined(mode)
}

// Lists a mode's probability at every step of every sequence.
pub fn weights_of(estimate: Estimate, mode: Mode) -> List<F64> {
  var weights = List<F64>()
  for rows in estimate.probabilities {
    for row in rows { weights.push(row[mode]) }
  }

  weights
}
