// Models of machines that wear out, for the tests to share with the programs in large/. It isn't a
// .tests file, since a program can't import one.

import math
import random
import regimes { Family, Fit, Model, Sequence, Transition }

// These are the README's two functions, for the faults of each day.
pub fn score_poisson(rate: F64, faults: Int) -> F64 {
  F64(faults) * rate.ln() - rate - F64(faults + 1).ln_gamma()
}

fn refit_poisson(days: [Int], weights: [F64]) -> F64? {
  total = math.sum_of_pairs(days, weights, (faults, weight) => F64(faults) * weight)
  max(total / weights.sum(), 1e-9)
}

pub fn poisson() -> Family<Int, F64> {
  Family { score: score_poisson, refit: refit_poisson, parameter_count: 1 }
}

// Forbids all but staying in a mode and moving on to the next.
pub fn only_onward(mode_count: Size) -> List<Transition> {
  List
    .filled_by(mode_count * mode_count, at => Transition {
      from: at / mode_count,
      to: at % mode_count,
    })
    .filter(move => not (0 <= move.to - move.from <= 1))
}

// Labels every step with its mode.
pub fn fully_labeled(observations: [Int], modes: [Size]) -> Sequence<Int> {
  labels = Map.of_pairs(List.filled_by(modes.size, step => (Size(step), modes[step])))
  Sequence { observations, labels }
}

// Fits one machine's life, given its faults and its stage on each day. It ends in the last stage.
pub fn fit_life(
  faults: [Int],
  stages: [Size],
  forbidden: [Transition] = [],
  seed: u64 = 1,
) -> Fit<F64> {
  var rng = random.new(seed)
  count = stages[stages.size - 1] + 1

  // This is the fit that `fit` gives. If a program in large/ never called `compare`, `stet prove`
  // would list that function's invariant as not proved for it.
  regimes.compare(poisson(), [fully_labeled(faults, stages)], [count], edit rng, forbidden).fits[0]
}

// One machine is sound for four days, and then worn for two.
pub fn fit_sound_then_worn(seed: u64 = 1, forbidden: [Transition] = []) -> Fit<F64> {
  fit_life([1, 1, 1, 1, 30, 30], [0, 0, 0, 0, 1, 1], forbidden, seed)
}

// Returns the model for new machines that never skip a stage or go back.
pub fn wear_model(
  faults: [Int] = [1, 1, 1, 4, 4, 4, 4, 9],
  stages: [Size] = [0, 0, 0, 1, 1, 1, 1, 2],
) -> Model<F64> {
  fit_life(faults, stages, only_onward(stages[stages.size - 1] + 1)).model_for_new_sequences()
}
