// Fits hidden Markov models to many sequences by Baum-Welch, with your own type of observation,
// forbidden transitions, partly labeled steps and a choice of the number of modes.

pub module

import random
import ./core/chain
import ./core/comparison
import ./core/fitting
import ./core/inference
import ./core/looking_ahead
import ./core/model { keeps_all_labels }
import ./core/problem
import ./core/rating
import ./core/training { Dataset }
import ./core/watching

pub type Topology = chain.Topology

// What you supply.
pub type Mode = chain.Mode
pub type ModeCount = chain.ModeCount
pub type Transition = chain.Transition
pub type Labels = inference.Labels
pub type Sequence<Observation: Owned> = model.Sequence<Observation>
pub type Family<Observation, Parameters> = model.Family<Observation, Parameters>
pub type Options = fitting.Options
pub type Stopping = training.Stopping
pub type Criterion = rating.Criterion
pub type Horizon = looking_ahead.Horizon

// What you get.
pub type Comparison<Parameters: Owned> = comparison.Comparison<Parameters>
pub type Unfitted = comparison.Unfitted
pub type Fit<Parameters: Owned> = fitting.Fit<Parameters>
pub type Model<Parameters: Owned> = model.Model<Parameters>
pub type Chain = chain.Chain
pub type Counts = chain.Counts
pub type Estimate = model.Estimate
pub type Watch<Observation, Parameters: Owned> = watching.Watch<Observation, Parameters>
pub type Step = watching.Step
pub type Rating = rating.Rating
pub type Problem = problem.Problem
pub type Position = problem.Position

// Fits a model with this many modes. It draws one number from `rng`, for the starting guesses.
pub fn fit<Observation: Owned + Copy, Parameters: Owned + Copy>(
  family: Family<Observation, Parameters>,
  sequences: [Sequence<Observation>],
  mode_count: ModeCount,
  edit rng: random.Rng,
  forbidden: [Transition] = [],
  options: Options = Options {},
) -> Fit<Parameters> fails Problem {
  claim if succeeds { result.model.modes.size == mode_count }
  claim if succeeds { has_modes_for(mode_count, forbidden) }
  claim if succeeds { never_takes(result.model.chain.transitions, forbidden) }
  claim if succeeds {
    identical(result.model.chain.topology.forbidden, Set.of(forbidden))
  }

  claim if succeeds { keeps_all_labels(result.probabilities, sequences) }
  claim if succeeds { result.matches_model(family, sequences) }
  claim if succeeds { result.keeps_apart(family, sequences, options.stopping) }
  claim if succeeds { result.is_rated_fairly(family, options) }
  claim if succeeds { result.is_best_start() }
  claim if succeeds { result.reports_all_starts(options) }

  check_forbidden(forbidden, mode_count)
  topology = Topology { mode_count, forbidden: Set.of(forbidden) }
  fitting.fit(Dataset(family, sequences), topology, rng.next(), options)
}

// Fits a model for each of these numbers of modes. It fails only if none of them can be fitted.
// It draws one number from `rng`, so each fit is the one that `fit` would have given.
pub fn compare<Observation: Owned + Copy, Parameters: Owned + Copy>(
  family: Family<Observation, Parameters>,
  sequences: [Sequence<Observation>],
  mode_counts: [Int],
  edit rng: random.Rng,
  forbidden: [Transition] = [],
  options: Options = Options {},
) -> Comparison<Parameters> fails Problem {
  require not mode_counts.is_empty(), mode_counts.all(count => count >= 1)

  claim if succeeds {
    any count in mode_counts { has_modes_for(count, forbidden) }
  }

  claim if succeeds {
    every each in result.fits {
      never_takes(each.model.chain.transitions, forbidden)
        and identical(each.model.chain.topology.forbidden, Set.of(forbidden))
        and keeps_all_labels(each.probabilities, sequences)
    }
  }

  claim if succeeds {
    every each in result.fits {
      each.matches_model(family, sequences)
        and each.keeps_apart(family, sequences, options.stopping)
        and each.is_rated_fairly(family, options)
        and each.is_best_start()
        and each.reports_all_starts(options)
    }
  }

  // No count is dropped silently.
  claim if succeeds { not result.fits.is_empty() }
  claim if succeeds {
    every count in mode_counts { is_reported(count, result.fits, result.unfitted) }
  }

  var counts = mode_counts.sorted()
  counts.dedup()
  check_forbidden(forbidden, counts[counts.size - 1])

  dataset = Dataset(family, sequences)
  seed = rng.next()
  var fits = List<Fit<Parameters>>(), unfitted = List<Unfitted>()
  for at, mode_count in counts {
    invariant every count in counts[..at] { is_reported(count, fits, unfitted) }

    topology = Topology { mode_count, forbidden: Set.of(forbidden) }
    found = fitting.fit(dataset, topology, seed, options) catch why {
      unfitted.push(Unfitted { mode_count, problem: why })
      continue
    }

    fits.push(found)
  }

  // The largest count's problem says the most, since the others may just lack a label's mode.
  if fits.is_empty() { fail unfitted[unfitted.size - 1].problem }
  Comparison { fits, unfitted }
}

// Returns the mode with the highest of one step's probabilities. A tie goes to the lower number.
pub fn likeliest_mode(probabilities: [F64]) -> Mode {
  require not probabilities.is_empty()

  rating.likeliest_mode(probabilities)
}

// Each of these transitions that's between two of the modes has a chance of exactly 0.
pub spec fn never_takes(chances: [List<F64>], forbidden: [Transition]) -> Bool {
  every each in forbidden {
    if each.from < chances.size and each.to < chances.size { chances[each.from][each.to] == 0.0 }
  }
}

pub spec fn has_modes_for(mode_count: Int, forbidden: [Transition]) -> Bool {
  every each in forbidden { each.from < mode_count and each.to < mode_count }
}

pub spec fn is_reported<Parameters: Owned>(
  count: Int,
  fits: [Fit<Parameters>],
  unfitted: [Unfitted],
) -> Bool {
  fits.any(each => each.model.modes.size == count) or unfitted.any(each => each.mode_count == count)
}

// A mode that doesn't exist is likely a slip, such as counting from 1, and the transition that was
// meant would stay allowed.
fn check_forbidden(forbidden: [Transition], mode_count: ModeCount) fails Problem {
  claim succeeds == has_modes_for(mode_count, forbidden)

  for transition in forbidden {
    if max(transition.from, transition.to) >= mode_count {
      fail :transition_without_mode(transition)
    }
  }
}
