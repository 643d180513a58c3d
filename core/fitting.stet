// Fits one number of modes, by training several random guesses and keeping the best.

import parallel
import random
import ./chain { Chain, Counts, Topology }
import ./guessing
import ./model { Family, Model, Sequence, check_labels, keeps_all_labels }
import ./problem { Problem }
import ./rating { Criterion, Rating, are_all_used, is_best_of, rate, recommend }
import ./training { Dataset, Stopping, Trained, train }

pub data Options {
  // Training only finds the best model near its guess, so it's done from this many guesses.
  starts: Size where it >= 1 = 20,
  stopping: Stopping = Stopping {},
  criterion: Criterion = :bic,
  // A mode counts as used if it's the likeliest one at this many steps.
  min_steps: Size where it >= 1 = 1,
}

pub data Fit<Parameters: Owned> {
  // The likeliest model for the sequences that were fitted.
  model: Model<Parameters>,
  // `probabilities[sequence][step][mode]` is the chance of that mode, given the whole sequence.
  probabilities: List<List<List<F64>>>,
  // How much evidence is behind each of the model's chances.
  counts: Counts,
  rating: Rating,
  iterations: Size,
  // This is false if training ran out of iterations.
  is_converged: Bool,
  // The rating of each start that gave a model. They can all agree, and all miss a better one.
  starts: List<Rating>,
  // Why each of the other starts gave none.
  failed_starts: List<Problem>,
}

// Returns the model to estimate new sequences with. The fit's own model all but rules out a start
// or a switch that its data never showed, and this one gives each a small chance unless it's
// forbidden.
pub fn Fit.model_for_new_sequences<Parameters: Owned + Copy>(self) -> Model<Parameters> {
  claim identical(result.modes, @model.modes)
  claim identical(result.chain.topology, @model.chain.topology)
  claim result.chain.rules_out_only(@model.chain.topology.forbidden)

  Model { chain: Chain.smoothed(@model.chain.topology, @counts), modes: @model.modes }
}

// Lists the mean number of steps that a stay lasts in each mode. It's none if the data shows no
// stay ending, which is when less than half a departure from the mode is expected.
pub fn Fit.typical_stays(self) -> List<F64?> {
  claim result.size == @model.modes.size
  claim every mode, stay in result { (stay is none) == (@counts.departures(mode) < 0.5) }
  claim every mode, stay in result {
    if stay is some(steps) and @model.chain.typical_stay(mode) is some(from_chances) {
      identical(steps, from_chances)
    }
  }

  List.filled_by(@model.modes.size, mode => {
    if @counts.departures(mode) < 0.5 { return none }

    // This mode is left, so the chain lacks a stay only if it's too long for a float.
    @model.chain.typical_stay(mode) else F64.infinity()
  })
}

// The probabilities, the counts and the likelihood are just what the fit's model gives.
pub spec fn Fit.matches_model<Parameters: Owned, Observation: Owned>(
  self,
  family: Family<Observation, Parameters>,
  sequences: [Sequence<Observation>],
) -> Bool {
  @model.estimate(family, sequences) returns estimate
    and identical(@probabilities, estimate.probabilities)
    and identical(@counts, estimate.counts)
    and identical(@rating.log_likelihood, estimate.log_likelihood)
}

// No transition between sequences is in the counts, or behind the chances. With no iterations, the
// chances are only a guess.
pub spec fn Fit.keeps_apart<Parameters: Owned, Observation: Owned>(
  self,
  family: Family<Observation, Parameters>,
  sequences: [Sequence<Observation>],
  stopping: Stopping,
) -> Bool {
  @model.counts_only_within(family, sequences, @probabilities, @counts)
    and (stopping.max_iterations == 0 or @model.is_learned_from(family, sequences))
}

// The fit is the best of its starts that use every mode. If none does, it's the likeliest of all.
pub spec fn Fit.is_best_start(self) -> Bool {
  is_best = if @starts.any(start => start.uses_every_mode) {
    is_best_of(@rating, @starts)
  } else {
    not @starts.any(start => start.log_likelihood > @rating.log_likelihood)
  }

  is_best and any start in @starts { identical(start, @rating) }
}

// No start is dropped silently, so the best of those that are listed is the best of them all.
pub spec fn Fit.reports_all_starts(self, options: Options) -> Bool {
  @starts.size + @failed_starts.size == options.starts
}

// This goes by the fit's probabilities, whatever its rating says.
pub spec fn Fit.uses_every_mode(self, min_steps: Int) -> Bool {
  are_all_used(@probabilities, @model.modes.size, min_steps)
}

// The rating follows from the fit's own probabilities and size, under these options.
pub spec fn Fit.is_rated_fairly<Parameters: Owned, Observation>(
  self,
  family: Family<Observation, Parameters>,
  options: Options,
) -> Bool {
  is_fair(@rating, @probabilities, @model.chain.topology, family.parameter_count, options)
}

spec fn is_fair(
  rating: Rating,
  probabilities: [List<List<F64>>],
  topology: Topology,
  parameters_per_mode: Int,
  options: Options,
) -> Bool {
  rating.uses_every_mode == are_all_used(probabilities, topology.mode_count, options.min_steps)
    and rating.parameter_count
      == topology.free_chances() + topology.mode_count * parameters_per_mode
    and rating.is_penalized_by(options.criterion, probabilities)
}

data Start<Parameters: Owned> { trained: Trained<Parameters>, rating: Rating }
type Outcome<Parameters: Owned> = finished(Start<Parameters>) | failed(Problem)

// What a start must meet for the fit that's made from it to keep the claims of `fit`.
spec fn Start.is_sound<Parameters: Owned, Observation: Owned>(
  self,
  dataset: Dataset<Observation, Parameters>,
  options: Options,
) -> Bool {
  opaque

  @trained.model.estimate(dataset.family, dataset.sequences) returns estimate
    and identical(@rating.log_likelihood, estimate.log_likelihood)
    and (options.stopping.max_iterations == 0
      or @trained.model.is_learned_from(dataset.family, dataset.sequences))
    and is_fair(
      @rating, estimate.probabilities, @trained.model.chain.topology,
      dataset.family.parameter_count, options,
    )
}

pub fn fit<Observation: Owned + Copy, Parameters: Owned + Copy>(
  dataset: Dataset<Observation, Parameters>,
  topology: Topology,
  seed: u64,
  options: Options,
) -> Fit<Parameters> fails Problem {
  claim if succeeds { identical(result.model.chain.topology, topology) }
  claim if succeeds { keeps_all_labels(result.probabilities, dataset.sequences) }
  claim if succeeds { result.matches_model(dataset.family, dataset.sequences) }
  claim if succeeds {
    result.keeps_apart(dataset.family, dataset.sequences, options.stopping)
  }

  claim if succeeds { result.is_rated_fairly(dataset.family, options) }
  claim if succeeds { result.is_best_start() }
  claim if succeeds { result.reports_all_starts(options) }

  if dataset.observations.is_empty() { fail :no_steps }
  if topology.dead_end() is some(mode) { fail :dead_end(mode) }
  check_labels(dataset.sequences, topology.mode_count)

  outcomes = parallel.filled_by(options.starts, number => {
    // Each start has its own random numbers, so the answer doesn't depend on the number of cores.
    var rng = random.stream(seed, number)
    Outcome.finished(run_start(dataset, topology, number, edit rng, options)) catch why {
      :failed(why)
    }
  })

  prove every outcome in outcomes {
    if outcome is :finished(start) { start.is_sound(dataset, options) }
  }

  var starts = List<Start<Parameters>>(), failed_starts = List<Problem>()
  for at, outcome in outcomes {
    invariant starts.size + failed_starts.size == at
    invariant every start in starts { identical(start.trained.model.chain.topology, topology) }
    invariant every start in starts { start.is_sound(dataset, options) }

    match outcome {
      :finished(start) => starts.push(start)
      :failed(problem) => failed_starts.push(problem)
    }
  }

  ratings = starts.map(start => start.rating)
  best = recommend(ratings)
    else ratings.find_max_by(each => each.log_likelihood)
    else fail failed_starts[0]

  // The probabilities are as large as the data, so the starts didn't keep theirs.
  Trained { model, iterations, is_converged } = starts[best].trained
  estimate = model.estimate(dataset.family, dataset.sequences)
  Fit {
    model,
    probabilities: estimate.probabilities,
    counts: estimate.counts,
    rating: ratings[best],
    iterations,
    is_converged,
    starts: ratings,
    failed_starts,
  }
}

fn run_start<Observation: Owned + Copy, Parameters: Owned + Copy>(
  dataset: Dataset<Observation, Parameters>,
  topology: Topology,
  number: Int,
  edit rng: random.Rng,
  options: Options,
) -> Start<Parameters> fails Problem {
  claim if succeeds { identical(result.trained.model.chain.topology, topology) }
  claim if succeeds { result.is_sound(dataset, options) }

  trained = train(dataset, guessing.guess(dataset, topology, number, edit rng), options.stopping)
  estimate = trained.model.estimate(dataset.family, dataset.sequences)
  size = topology.parameter_count() + topology.mode_count * dataset.family.parameter_count
  Start { trained, rating: rate(estimate, size, options.criterion, options.min_steps) }
}
