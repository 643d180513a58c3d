// Rates a fit by its size-penalized likelihood and its use of the modes, and picks the best.

import ./chain { Mode }
import ./model { Estimate }

// Each parameter costs half the logarithm of the number of steps under BIC, and 1 under AIC.
pub type Criterion = bic | aic

pub data Rating {
  log_likelihood: F64,
  parameter_count: Int,
  // The log-likelihood less the size penalty, so higher is better. BIC or AIC is -2 times this.
  penalized_likelihood: F64 where it.is_finite(),
  // For each mode, the number of steps at which it's the likeliest.
  steps_by_mode: List<Int>,
  uses_every_mode: Bool,
}

pub fn rate(
  estimate: Estimate,
  parameter_count: Int,
  criterion: Criterion,
  min_steps: Int,
) -> Rating {
  claim identical(result.log_likelihood, estimate.log_likelihood)
  claim result.parameter_count == parameter_count
  claim result.is_penalized_by(criterion, estimate.probabilities)
  claim result.uses_every_mode
    == are_all_used(estimate.probabilities, estimate.counts.initial.size, min_steps)

  step_count = estimate.probabilities.sum(rows => rows.size)
  cost = match criterion {
    :bic => F64(step_count).ln() / 2.0
    :aic => 1.0
  }

  mode_count = estimate.counts.initial.size
  steps_by_mode = List.filled_by(mode_count, mode => steps_in(estimate.probabilities, mode))
  Rating {
    log_likelihood: estimate.log_likelihood,
    parameter_count,
    penalized_likelihood: estimate.log_likelihood - cost * F64(parameter_count),
    steps_by_mode,
    uses_every_mode: steps_by_mode.all(steps => steps >= min_steps),
  }
}

pub spec fn Rating.is_penalized_by(
  self,
  criterion: Criterion,
  probabilities: [List<List<F64>>],
) -> Bool {
  step_count = probabilities.sum(rows => rows.size)
  penalty = match criterion {
    :bic => 0.5 * F64(step_count).ln() * F64(@parameter_count)
    :aic => F64(@parameter_count)
  }

  identical(@penalized_likelihood, @log_likelihood - penalty)
}

// Each mode is the likeliest one at `min_steps` steps or more.
pub spec fn are_all_used(
  probabilities: [List<List<F64>>],
  mode_count: Int,
  min_steps: Int,
) -> Bool {
  every mode in 0..mode_count { steps_led_by(probabilities, mode) >= min_steps }
}

pub spec fn steps_led_by(probabilities: [List<List<F64>>], mode: Int) -> Int {
  probabilities.sum(rows => rows.count(row => is_likeliest(row, mode)))
}

// The mode beats all the lower ones, and no higher one beats it.
pub spec fn is_likeliest(row: [F64], mode: Int) -> Bool {
  0 <= mode < row.size and every other, chance in row {
    if other < mode { beats(row[mode], chance) } else { not beats(chance, row[mode]) }
  }
}

// Any number beats NaN, so that every row has one likeliest mode.
spec fn beats(a: F64, b: F64) -> Bool { a > b or (b.is_nan() and not a.is_nan()) }

fn steps_in(probabilities: [List<List<F64>>], mode: Int) -> Int {
  claim result == steps_led_by(probabilities, mode)

  probabilities.sum(rows => rows.count(row => likeliest_mode(row) == mode))
}

// Returns the mode with the highest of one step's probabilities. A tie goes to the lower number.
pub fn likeliest_mode(row: [F64]) -> Mode {
  require not row.is_empty()

  claim result < row.size
  claim is_likeliest(row, result)
  claim if row.all(chance => chance.is_finite()) {
    every chance in row { chance <= row[result] }
  }

  row.find_max_by(chance => chance) else panic("the row isn't empty")
}

// Finds the highest penalized likelihood among the ratings that use every mode. The first wins a
// tie.
pub fn recommend(ratings: [Rating]) -> Size? {
  claim (result is none) == every rating in ratings { not rating.uses_every_mode }
  claim if result is some(at) { at < ratings.size and is_best_of(ratings[at], ratings) }

  var best: Size? = none
  for at, rating in ratings {
    if not rating.uses_every_mode { continue }
    if best is some(leader)
        and ratings[leader].penalized_likelihood >= rating.penalized_likelihood {
      continue
    }

    best = at
  }

  best
}

pub spec fn is_best_of(chosen: Rating, ratings: [Rating]) -> Bool {
  chosen.uses_every_mode and every other in ratings {
    if other.uses_every_mode { chosen.penalized_likelihood >= other.penalized_likelihood }
  }
}
