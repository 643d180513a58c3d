import random
import ./samples { random_chain, random_targets, uneven_chain }

// Has 12 digits in common, unless it's too small for a float to hold that many.
fn is_close(found: F64, exact: F64) -> Bool { found.is_near(exact, 1e-12 * exact + 1e-320) }

// A plain model, which takes one step at a time.
fn one_step_on(chances: [F64], transitions: [List<F64>]) -> List<F64> {
  var after = List.filled(chances.size, 0.0)
  for from, row in transitions {
    for to, chance in row { after[to] += chances[from] * chance }
  }

  after
}

test "a forecast agrees with going one step at a time" {
  var rng = random.new(1)
  for _ in 0..300 {
    chain = random_chain(edit rng)
    var exact = chain.initial
    for horizon in 1..=40 {
      found = forecast(chain.initial, chain.transitions, horizon)
      for mode, chance in exact { expect is_close(found[mode], chance) }
      exact = one_step_on(exact, chain.transitions)
    }
  }
}

test "a forecast for ten modes is made of chances that add up to 1, however far ahead" {
  var rng = random.new(1)
  horizon = each(1, 2, 999_999_999, 1_000_000_000, 1 << 56)
  for _ in 0..10 {
    chain = uneven_chain(edit rng, 10, 1e-320)
    found = forecast(chain.initial, chain.transitions, horizon)
    expect found.all(chance => 0.0 <= chance <= 1.0) and found.sum().is_near(1.0, 1e-14)
  }
}

test "a billion steps of a rare switch keep their digits" {
  rare = each(1e-7, 1e-9, 1e-12, 1e-20, 1e-300)
  found = forecast([1.0, 0.0], [[1.0 - rare, rare], [0.0, 1.0]], 1_000_000_001)
  log_stay = 1e9 * (-rare).log1p()
  expect is_close(found[0], log_stay.exp()) and is_close(found[1], -log_stay.expm1())
}

test "a cycle is still in step after a billion" {
  cycle: List<List<F64>> = [[0.0, 1.0, 0.0], [0.0, 0.0, 1.0], [1.0, 0.0, 0.0]]
  horizon = 1_000_000_000 + each(0..3)
  expect forecast([1.0, 0.0, 0.0], cycle, horizon)[(horizon - 1) % 3] == 1.0
}

test "a risk agrees with adding up the first visits, one step at a time" {
  var rng = random.new(1)
  for _ in 0..300 {
    chain = uneven_chain(edit rng, 1 + rng.below(5), 1e-200)
    is_target = random_targets(chain.initial.size, edit rng)
    var unvisited = copy chain.initial, exact = 0.0
    for horizon in 1..=20 {
      for mode in 0..is_target.size {
        if is_target[mode] { exact += replace(edit unvisited[mode], 0.0) }
      }

      found = risk(chain.initial, chain.transitions, is_target, horizon)
      expect is_close(found, exact) and 0.0 <= found <= 1.0
      unvisited = one_step_on(unvisited, chain.transitions)
    }
  }
}
