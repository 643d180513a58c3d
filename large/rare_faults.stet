// Compares one mode and two on long logs with rare faults. test/rare_faults.sh runs it, and
// slow/rare_faults.sh does with more seeds.

import random
import regimes { Fit, Sequence, Transition }
import /tests/machines { fully_labeled, poisson }

// `period` gives the number of steps from one fault to the next, at each step.
fn expect_modes(
  period: fn(Int) -> Int,
  rates: [F64],
  log_likelihood: F64,
  tolerance: F64,
  seed: Int,
) {
  var rng = random.new(seed)
  log = Sequence { observations: List.filled_by(40_000, step => Int(step % period(step) == 50)) }
  comparison = regimes.compare(poisson(), [log], [1, 2], edit rng)
  fit = comparison.recommended() else panic("nothing is recommended")
  if not has_rates(fit, rates) or not fit.rating.log_likelihood.is_near(log_likelihood, tolerance) {
    panic("seed {seed} gives rates of {fit.model.modes}, and not {rates}:\n{comparison}")
  }
}

fn has_rates(fit: Fit<F64>, rates: [F64]) -> Bool {
  found = fit.model.modes.sorted()
  if found.size != rates.size { return false }
  for mode, rate in rates {
    if not found[mode].is_near(rate, 0.1 * rate) { return false }
  }

  true
}

// Draws logs whose stays have about ten faults in the quiet mode, and a hundred in the busy one.
// However long that takes, a fit has to be as likely as the model that the true labels give.
fn expect_long_stays(seed: Int) {
  var rng = random.new(seed)
  stay = rng.between(2000, 8000)
  log_count = 1 + seed % 3
  is_one_way = seed % 4 == 0
  var logs = List<Sequence<Int>>(), labeled = List<Sequence<Int>>()
  for _ in 0..log_count {
    first = if is_one_way { 0 } else { rng.below(2) }
    stay_count = if is_one_way or log_count > 1 { 2 } else { rng.between(2, 5) }
    modes = List.filled_by(stay_count * stay, step => Size((first + step / stay) % 2))
    observations = modes.map(mode => Int(rng.chance([10.0, 100.0][mode] / F64(stay))))
    logs.push(Sequence { observations })
    labeled.push(fully_labeled(observations, modes))
  }

  forbidden: List<Transition> = if is_one_way { [Transition { from: 1, to: 0 }] } else { [] }
  truth = regimes.compare(poisson(), labeled, [2], edit rng, forbidden).fits[0].model
  target = truth.estimate(poisson(), logs).log_likelihood
  found = regimes.compare(poisson(), logs, [2], edit rng, forbidden).fits[0].rating.log_likelihood
  if found < target - 1.0 {
    panic("seed {seed} gives {found}, and the true labels give {target}")
  }
}

fn main() {
  seeds = Env.args()[0].to_int() else panic("the argument is the number of seeds to try")
  for seed in 1..=12 { expect_long_stays(seed) }
  for seed in 1..=seeds {
    expect_modes(step => [1000, 100][step / 20_000], [0.001, 0.01], -1284.75, 1.0, seed)
    expect_modes(step => [1000, 100][step / 10_000 % 2], [0.001, 0.01], -1293.04, 1.0, seed)
    expect_modes(_ => 200, [0.005], -1259.66, 0.1, seed)
  }
}
