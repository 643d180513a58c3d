import random
import ./samples { random_chain, uneven_chain }

fn forbidding(mode_count: ModeCount, pairs: [(Mode, Mode)]) -> Topology {
  Topology { mode_count, forbidden: Set.of(pairs.map(((from, to)) => Transition { from, to })) }
}

test "chances are in proportion to the counts" {
  counts = Counts { initial: [1.0, 3.0], transitions: [[9.0, 1.0], [2.0, 2.0]] }
  chain = Chain.from_counts(Topology { mode_count: 2 }, counts)
  expect chain.initial == [0.25, 0.75]
  expect chain.transitions == [[0.9, 0.1], [0.5, 0.5]]
  expect chain.typical_stay(0) == 10.0 and chain.typical_stay(1) == 2.0
}

test "a forbidden transition gets nothing, even if it was counted" {
  counts = Counts { initial: [1.0, 1.0], transitions: [[9.0, 1.0], [2.0, 2.0]] }
  chain = Chain.from_counts(forbidding(2, [(0, 0), (1, 0)]), counts)
  expect chain.transitions == [[0.0, 1.0], [0.0, 1.0]]
  expect chain.typical_stay(0) == 1.0 and chain.typical_stay(1) is none
}

test "with no counts, all that's allowed is equally likely" {
  chain = Chain.even(forbidding(3, [(0, 1)]))
  expect chain.transitions[0] == [0.5, 0.0, 0.5]
}

test "a very rare exit still ends a stay" {
  counts = Counts { initial: [1.0, 1.0], transitions: [[1.0, 1e-20], [1.0, 1.0]] }
  expect Chain.from_counts(Topology { mode_count: 2 }, counts).typical_stay(0) == 1e20
}

test "only allowed transitions are parameters" {
  expect Topology { mode_count: 1 }.parameter_count() == 0
  expect Topology { mode_count: 3 }.parameter_count() == 8
  expect forbidding(3, [(0, 2), (2, 0), (0, 2), (0, 7)]).parameter_count() == 6
}

expect forbidding(2, [(1, 0), (1, 1)]).dead_end() == 1
expect forbidding(2, [(0, 0), (1, 1)]).dead_end() is none

fn random_stay(edit rng: random.Rng) -> F64 {
  match rng.below(6) {
    0 => 1.0
    1 => 1.0 + 1e-16.pow(rng.float())
    2 => 1e308.pow(rng.float())
    3 => F64.from_bits(F64.max_value().bits() - u64(rng.below(20)))
    else => 1.0 + 100.0 * rng.float()
  }
}

fn expect_stay(before: Chain, after: Chain, mode: Mode, steps: F64) {
  row = after.transitions[mode]
  expect after.typical_stay(mode) is some(found) and found.is_near(steps, 1e-13 * steps)
  expect row.sum().is_near(1.0, 1e-14) and row.all(chance => 0.0 <= chance <= 1.0)
  expect (row[mode] == 0.0) == (steps == 1.0)
  expect after.topology == before.topology and after.initial == before.initial
  for from, chances in before.transitions {
    expect from == mode or after.transitions[from] == chances
  }

  // The proportions are worked out in logarithms here, which can't underflow.
  others = List.filled_by(row.size, to => Mode(to)).filter(to => to != mode)
  old_exit = others.sum(to => before.transitions[mode][to])
  for to in others {
    log_share = if old_exit > 0.0 {
      before.transitions[mode][to].ln() - old_exit.ln()
    } else if before.topology.allows(mode, to) {
      -F64(others.count(other => before.topology.allows(mode, other))).ln()
    } else {
      -F64.infinity()
    }

    exact = (log_share - steps.ln()).exp()
    expect row[to].is_near(exact, 1e-12 * exact + 1.5e-323)
    expect (row[to] > 0.0) == log_share.is_finite()
  }
}

test "each stay that's set is kept, with the old proportions, and changes nothing else" {
  var rng = random.new(1), accepted = 0
  for _ in 0..2000 {
    var chain = if rng.chance(0.5) {
      random_chain(edit rng)
    } else {
      uneven_chain(edit rng, 2 + rng.below(9), rarest: 5e-324)
    }

    for _ in 0..4 {
      mode = rng.below(chain.initial.size)
      steps = random_stay(edit rng)
      changed = chain.with_stay(mode, steps) catch _ { continue }
      expect_stay(chain, changed, mode, steps)
      chain = changed
      accepted += 1
    }
  }

  expect accepted >= 5000
}

fn leaving_by(exits: [F64]) -> Chain {
  var counts = Counts.zero(exits.size + 1)
  counts.transitions[0][0] = 1.0
  counts.transitions[0][1..].copy_from(exits)
  Chain.from_counts(Topology { mode_count: exits.size + 1 }, counts)
}

test "the smallest floats still set the proportions" {
  chain = leaving_by([5e-324, 0.0, 1.5e-323])
  expect chain.with_stay(0, 2.0).transitions[0] == [0.5, 0.125, 0.0, 0.375]
}

test "a switch that becomes too rare for a float stays possible" {
  expect leaving_by([1.0, 1e-200]).with_stay(0, 1e200).transitions[0][2] == 5e-324
}

test "the largest float is a stay that ends, however many modes share it" {
  chain = leaving_by(List.filled(each(1..12), 1.0))
  expect_stay(chain, chain.with_stay(0, F64.max_value()), 0, F64.max_value())
}

test "a stay of just over 1 keeps the digits of its chance of staying" {
  extra = 3.0 * 0.5.powi(28)
  staying = leaving_by([1.0]).with_stay(0, 1.0 + extra).transitions[0][0]
  expect staying.is_near(extra - extra * extra, 1e-15 * extra)
}
