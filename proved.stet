// This file is only here to prove what `compare` and `recommended` do together.

import random
import ./core/rating { steps_led_by }
import ./regimes { Family, Fit, Options, Problem, Sequence, Transition }

pub data Advice<Parameters: Owned> { fits: List<Fit<Parameters>>, recommended: Fit<Parameters>? }

pub fn compare_and_recommend<Observation: Owned + Copy, Parameters: Owned + Copy>(
  family: Family<Observation, Parameters>,
  sequences: [Sequence<Observation>],
  mode_counts: [Int],
  edit rng: random.Rng,
  forbidden: [Transition],
  options: Options,
) -> Advice<Parameters> fails Problem {
  claim if succeeds { not result.fits.is_empty() }
  claim if succeeds and result.recommended is some(best) {
    best.matches_model(family, sequences) and best.is_rated_fairly(family, options)
  }

  // The use of the modes is judged here from each fit's probabilities, and not from its rating.
  claim if succeeds {
    (result.recommended is none)
      == every fit in result.fits { not fit.uses_every_mode(options.min_steps) }
  }

  claim if succeeds and result.recommended is some(best) {
    best.uses_every_mode(options.min_steps) and every other in result.fits {
      if other.uses_every_mode(options.min_steps) {
        best.rating.penalized_likelihood >= other.rating.penalized_likelihood
      }
    }
  }

  // Whatever the options, nobody is told of a mode that no step is likeliest to be in.
  claim if succeeds and result.recommended is some(best) {
    every mode in 0..best.model.modes.size { leads_somewhere(best.probabilities, mode) }
  }

  comparison = regimes.compare(family, sequences, mode_counts, edit rng, forbidden, options)
  recommended = comparison.recommended()
  proof if recommended is some(best) {
    prove every mode in 0..best.model.modes.size { leads_somewhere(best.probabilities, mode) } by {
      counted_step_exists(best.probabilities, mode)
    }
  }

  Advice { fits: comparison.fits, recommended }
}

spec fn leads_somewhere(probabilities: [List<List<F64>>], mode: Int) -> Bool {
  any rows in probabilities {
    any row in rows {
      0 <= mode < row.size and not row.any(chance => chance > row[mode])
    }
  }
}

proof fn counted_step_exists(probabilities: [List<List<F64>>], mode: Int) {
  claim if steps_led_by(probabilities, mode) > 0 { leads_somewhere(probabilities, mode) }

  if probabilities.size > 0 {
    counted_step_exists(probabilities[..probabilities.size - 1], mode)
  }
}
