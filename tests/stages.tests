// Checks that clear stages are found when only what happens is allowed, with the default options.

import random
import regimes
import /core/samples { log, only_onward, poisson }

test "stages that only run one way are found in order, whatever their lengths" {
  set_time_limit(120s)
  var rng = random.new(each(1..=10))
  (lengths, log_likelihood) =
    each((List.filled(12, 20), -940.53), ([10, 40, 20, 10, 40, 20, 10, 40, 20, 10].list(), -824.74))

  rates = List.filled_by(lengths.size, stage => 10 * (stage + 1).pow(2))
  wear = log(
    List
      .filled_by(rates.size, stage => List.filled(lengths[stage], rates[stage]))
      .flat_map(run => run)
  )
  fit = regimes.fit(poisson(), [wear], rates.size, edit rng, only_onward(rates.size))
  for mode, rate in rates {
    expect fit.model.modes[mode].is_near(F64(rate), 0.01 * F64(rate))
  }

  expect fit.rating.log_likelihood.is_near(log_likelihood, 0.1)
}
