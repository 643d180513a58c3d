// Checks the probabilities of modes that spend a long time far behind another.

import random
import regimes { Chain, Model, Sequence, Watch }
import ./machines { poisson, score_poisson }
import /core/all_paths { are_near }
import /core/samples { isolated, listed, listed_score, log, numbered, numbered_from, random_chain }

test "a long estimate doesn't drift from the right answer, or from a watch's" {
  set_time_limit(120s)
  (rate, busy_steps, idle_steps, exact) =
    each((100_000, 100_050, 99_950, 0.840908), (1000, 500_250, 499_750, 0.520801))

  var rng = random.new(1)
  rates = [rate, rate + rate / 1000, 2 * rate]
  logs = List.filled_by(3, mode => log([rates[mode], rates[mode]], [(0, mode), (1, mode)]))
  model = regimes.fit(poisson(), logs, 3, edit rng).model

  faults = List.filled(busy_steps, 2 * rate) + List.filled(idle_steps, 0)
  var watch = Watch(model, score_poisson)
  for count in faults { watch.observe(count) }
  latest = watch.latest else panic("there's a step")
  for row in model.estimate(poisson(), [log(faults)]).probabilities[0] {
    expect row[1].is_near(exact, 1e-5) and row[1].is_near(latest.probabilities[1], 1e-7)
  }
}

test "two modes that fall far behind a third keep the difference between them" {
  var watch = Watch(isolated(3), listed_score)
  (high, low) = (-500.3, -500.3001)
  for _ in 0..10_000 { watch.observe([0.0, high, low]) }
  watch.observe([-F64.infinity(), 0.0, 0.0])
  exact = 1.0 / (1.0 + (10_000.0 * (low - high)).exp())
  expect watch.latest is some(step) and step.probabilities[1].is_near(exact, 1e-12)
}

// Adds a last mode, which can be neither entered nor left.
fn with_rival(chain: Chain) -> Model<Int> {
  size = chain.initial.size
  transitions = chain.transitions.map(row => row + [0.0]) + [List.filled(size, 0.0) + [1.0]]
  numbered_from(chain.initial + [1.0], transitions)
}

test "a mode that loses in the end changes nothing, however far or long it led" (seed: u32) {
  var rng = random.new(seed)
  chain = random_chain(edit rng)
  spread = 10.0.pow(-3.0 * rng.float())
  scores = List.filled_by(300, _ => chain.initial.map(_ => spread * rng.normal()))
  alone = numbered(chain).estimate(listed, [Sequence { observations: scores }])

  // The rival gains on the others for a while, and loses it all and more at the last step.
  gain = 10.0.pow(13.0 * rng.float())
  gaining_steps = 1 + rng.below(299)
  observations = List.filled_by(300, step => {
    scores[step] + [if step == 299 { -1e20 } else if step < gaining_steps { gain } else { 0.0 }]
  })

  model = with_rival(chain)
  found = model.estimate(listed, [Sequence { observations }])
  expected = alone.probabilities[0].map(row => row + [0.0])
  expect are_near(found.probabilities[0], expected)
  expect are_near(
    found.counts.transitions[..chain.initial.size],
    alone.counts.transitions.map(row => row + [0.0]),
  )

  var watch = Watch(model, listed_score)
  for observation in observations { watch.observe(observation) }
  expect watch.latest is some(step) and are_near([step.probabilities], [expected[299]])
}

test "the faintest evidence adds up, at any distance behind" {
  model = isolated(3)
  lead = each(0.0, 30.0, 400.0, 1e4, 1e9)
  var observations = List.filled(10_001, [0.0, 1e-14, 0.0].list())
  observations[0] = [0.0, 0.0, lead]
  observations.push([0.0, 0.0, -1e20])

  var watch = Watch(model, listed_score)
  for observation in observations { watch.observe(observation) }
  latest = watch.latest else panic("there's a step")
  rows = model.estimate(listed, [Sequence { observations }]).probabilities[0]
  for row in rows + [latest.probabilities] { expect row[1].is_near(0.5 + 2.5e-11, 2e-12) }
}
