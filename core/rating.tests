import ./chain { Counts }

fn estimate_of(probabilities: List<List<List<F64>>>) -> Estimate {
  Estimate { probabilities, counts: Counts.zero(2), log_likelihood: -10.0 }
}

test "the penalty counts the steps of all the sequences" {
  estimate = estimate_of([[[0.9, 0.1]], [[0.2, 0.8], [0.3, 0.7], [0.4, 0.6]]])
  expect rate(estimate, 7, :aic, 1).penalized_likelihood == -17.0
  expect rate(estimate, 7, :bic, 1).penalized_likelihood.is_near(-14.852030, 1e-6)
}

test "a mode is used if it's the likeliest at enough steps" {
  estimate = estimate_of([[[0.9, 0.1]], [[0.2, 0.8], [0.3, 0.7]]])
  expect rate(estimate, 7, :bic, 1).steps_by_mode == [1, 2]
  expect rate(estimate, 7, :bic, 1).uses_every_mode
  expect not rate(estimate, 7, :bic, 2).uses_every_mode
}

test "a mode that only ever ties with another isn't used" {
  rating = rate(estimate_of([[[0.5, 0.5], [0.5, 0.5]]]), 7, :bic, 1)
  expect rating.steps_by_mode == [2, 0] and not rating.uses_every_mode
}

fn rated(penalized_likelihood: F64, uses_every_mode: Bool) -> Rating {
  Rating {
    log_likelihood: 0.0,
    parameter_count: 0,
    penalized_likelihood,
    steps_by_mode: [],
    uses_every_mode,
  }
}

expect recommend([]) is none
expect recommend([rated(-1.0, false)]) is none
expect recommend([rated(-9.0, true), rated(-1.0, false), rated(-5.0, true), rated(-7.0, true)]) == 2
expect recommend([rated(-5.0, true), rated(-5.0, true)]) == 0
