// Fits hidden Markov models to many sequences by Baum-Welch, with your own type of observation,
// forbidden transitions and partly labeled steps.

pub module

import random
import ./core/chain
import ./core/fitting
import ./core/inference
import ./core/model { keeps_all_labels }
import ./core/problem
import ./core/rating
import ./core/training { Dataset }

pub type Topology = chain.Topology

// What you supply.
pub type Mode = chain.Mode
pub type ModeCount = chain.ModeCount
pub type Transition = chain.Transition
pub type Labels = inference.Labels
pub type Sequence<Observation: Owned> = model.Sequence<Observation>
pub type Family<Observation, Parameters> = model.Family<Observation, Parameters>
pub type Options = fitting.Options
pub type Stopping = training.Stopping
pub type Criterion = rating.Criterion

// What you get.
pub type Fit<Parameters: Owned> = fitting.Fit<Parameters>
pub type Model<Parameters: Owned> = model.Model<Parameters>
pub type Chain = chain.Chain
pub type Counts = chain.Counts
pub type Estimate = model.Estimate
pub type Rating = rating.Rating
pub type Problem = problem.Problem
pub type Position = problem.Position

// Fits a model with this many modes. It draws one number from `rng`, for the starting guesses.
pub fn fit<Observation: Owned + Copy, Parameters: Owned + Copy>(
  family: Family<Observation, Parameters>,
  sequences: [Sequence<Observation>],
  mode_count: ModeCount,
  edit rng: random.Rng,
  forbidden: [Transition] = [],
  options: Options = Options {},
) -> Fit<Parameters> fails Problem {
  claim if succeeds { result.model.modes.size == mode_count }
  claim if succeeds { never_takes(result.model.chain.transitions, forbidden) }
  claim if succeeds { keeps_all_labels(result.probabilities, sequences) }

  check_forbidden(forbidden, mode_count)
  topology = Topology { mode_count, forbidden: Set.of(forbidden) }
  fitting.fit(Dataset(family, sequences), topology, rng.next(), options)
}

// Returns the mode with the highest of one step's probabilities. A tie goes to the lower number.
pub fn likeliest_mode(probabilities: [F64]) -> Mode {
  require not probabilities.is_empty()

  rating.likeliest_mode(probabilities)
}

// Each of these transitions that's between two of the modes has a chance of exactly 0.
pub spec fn never_takes(chances: [List<F64>], forbidden: [Transition]) -> Bool {
  every each in forbidden {
    if each.from < chances.size and each.to < chances.size { chances[each.from][each.to] == 0.0 }
  }
}

// A mode that doesn't exist is likely a slip, such as counting from 1, and the transition that was
// meant would stay allowed.
fn check_forbidden(forbidden: [Transition], mode_count: ModeCount) fails Problem {
  for transition in forbidden {
    if max(transition.from, transition.to) >= mode_count {
      fail :transition_without_mode(transition)
    }
  }
}
