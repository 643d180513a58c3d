// This file is only here to prove what several of the package's calls do together.

import random
import ./core/rating { steps_led_by }
import ./regimes { Family, Fit, Options, Problem, Sequence, Transition, Watch }

pub data Advice<Parameters: Owned> { fits: List<Fit<Parameters>>, recommended: Fit<Parameters>? }

pub fn compare_and_recommend<Observation: Owned + Copy, Parameters: Owned + Copy>(
  family: Family<Observation, Parameters>,
  sequences: [Sequence<Observation>],
  mode_counts: [Int],
  edit rng: random.Rng,
  forbidden: [Transition],
  options: Options,
) -> Advice<Parameters> fails Problem {
  claim if succeeds { not result.fits.is_empty() }
  claim if succeeds and result.recommended is some(best) {
    best.matches_model(family, sequences) and best.is_rated_fairly(family, options)
  }

  // The use of the modes is judged here from each fit's probabilities, and not from its rating.
  claim if succeeds {
    (result.recommended is none)
      == every fit in result.fits { not fit.uses_every_mode(options.min_steps) }
  }

  claim if succeeds and result.recommended is some(best) {
    best.uses_every_mode(options.min_steps) and every other in result.fits {
      if other.uses_every_mode(options.min_steps) {
        best.rating.penalized_likelihood >= other.rating.penalized_likelihood
      }
    }
  }

  // Whatever the options, nobody is told of a mode that no step is likeliest to be in.
  claim if succeeds and result.recommended is some(best) {
    every mode in 0..best.model.modes.size { leads_somewhere(best.probabilities, mode) }
  }

  comparison = regimes.compare(family, sequences, mode_counts, edit rng, forbidden, options)
  recommended = comparison.recommended()
  proof if recommended is some(best) {
    prove every mode in 0..best.model.modes.size { leads_somewhere(best.probabilities, mode) } by {
      counted_step_exists(best.probabilities, mode)
    }
  }

  Advice { fits: comparison.fits, recommended }
}

spec fn leads_somewhere(probabilities: [List<List<F64>>], mode: Int) -> Bool {
  any rows in probabilities {
    any row in rows {
      0 <= mode < row.size and not row.any(chance => chance > row[mode])
    }
  }
}

proof fn counted_step_exists(probabilities: [List<List<F64>>], mode: Int) {
  claim if steps_led_by(probabilities, mode) > 0 { leads_somewhere(probabilities, mode) }

  if probabilities.size > 0 {
    counted_step_exists(probabilities[..probabilities.size - 1], mode)
  }
}

// Once a step is labeled, nothing gives a chance to a mode that's forbidden to follow it.
pub fn try_forbidden_step<Observation: Owned + Copy, Parameters: Owned + Copy>(
  take watch: Watch<Observation, Parameters>,
  move: Transition,
  first: Observation,
  second: Observation,
) -> [F64; 3] fails Problem {
  proved require watch.chain().topology.forbidden.has(move)

  claim if succeeds {
    every chance in result { chance == 0.0 }
  }

  watch.observe(first, label: move.from)
  risk = watch.risk([move.to], 1)
  forecast = watch.forecast(1)[move.to]
  watch.observe(second)
  latest = watch.latest else panic("there's a step")
  [risk, forecast, latest.probabilities[move.to]]
}
