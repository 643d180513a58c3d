// Watches a million steps, and looks a billion ahead with ten modes. test/watch.sh runs it.

import regimes { Watch }
import /tests/machines { score_poisson, wear_model }

fn check(what: Str, found: F64, expected: F64, tolerance: F64) {
  if not found.is_near(expected, tolerance) { panic("{what} is {found}, not {expected}") }
}

fn watch_a_million() {
  var watch = Watch(wear_model(), score_poisson)
  for _ in 0..1_000_000 { watch.observe(1) }
  check("the log-likelihood", watch.log_likelihood, -1470003.42, 0.01)
  latest = watch.latest else panic("there's no latest step")
  for mode, chance in [0.8665, 0.1333, 0.0002] {
    check("mode {mode}'s probability", latest.probabilities[mode], chance, 1e-4)
  }
}

// Each stage is left with a chance of 3/4.
fn look_a_billion_ahead() {
  stages = List.filled_by(10, stage => Size(stage))
  var watch = Watch(wear_model(stages.map(stage => Int(stage)), stages), score_poisson)
  watch.miss(label: 0)
  check("the forecast", watch.forecast(1_000_000_000)[9], 1.0, 1e-9)
  check("the risk", watch.risk([5], 1_000_000_000), 1.0, 1e-9)
  check("the wait", watch.wait([9]) else panic("there's no wait"), 12.0, 1e-9)
}

// Each of the first nine stages is set to last a billion steps.
fn look_past_long_stays() {
  stages = List.filled_by(10, stage => Size(stage))
  var model = wear_model(stages.map(stage => Int(stage)), stages)
  for stage in 0..9 { model = model.with_stay(stage, 1e9) }
  var watch = Watch(model, score_poisson)
  watch.miss(label: 0)
  check("the risk", watch.risk([1], 1_000_000_000), 1.0 - (-1.0).exp(), 1e-7)
  check("the wait", watch.wait([9]) else panic("there's no wait"), 9e9, 1e-3)
}

fn main() {
  watch_a_million()
  look_a_billion_ahead()
  look_past_long_stays()
}
