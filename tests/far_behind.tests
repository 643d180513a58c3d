// Checks the probabilities of modes that spend a long time far behind another.

import random
import regimes { Watch }
import ./machines { poisson, score_poisson }
import /core/samples { log }

test "a long estimate doesn't drift from the right answer, or from a watch's" {
  set_time_limit(120s)
  (rate, busy_steps, idle_steps, exact) =
    each((100_000, 100_050, 99_950, 0.840908), (1000, 500_250, 499_750, 0.520801))

  var rng = random.new(1)
  rates = [rate, rate + rate / 1000, 2 * rate]
  logs = List.filled_by(3, mode => log([rates[mode], rates[mode]], [(0, mode), (1, mode)]))
  model = regimes.fit(poisson(), logs, 3, edit rng).model

  faults = List.filled(busy_steps, 2 * rate) + List.filled(idle_steps, 0)
  var watch = Watch(model, score_poisson)
  for count in faults { watch.observe(count) }
  latest = watch.latest else panic("there's a step")
  for row in model.estimate(poisson(), [log(faults)]).probabilities[0] {
    expect row[1].is_near(exact, 1e-5) and row[1].is_near(latest.probabilities[1], 1e-7)
  }
}
