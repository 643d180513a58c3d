// Numbers the regimes that a free fit found, so that they seldom need a forbidden transition.

import random
import ./chain { Mode, Topology }

// A search by swaps gets stuck easily, so it's begun from this many shuffles.
const shuffles = 20

// Returns the regime to use for each mode. `counts[from][to]` has the transitions between regimes.
// Only the `movable` ones are renumbered. The result is good, though not always the best.
pub fn arrange(
  topology: Topology,
  counts: [List<F64>],
  movable: [Mode],
  edit rng: random.Rng,
) -> List<Mode> {
  var best = List.filled_by(topology.mode_count, mode => Mode(mode))
  for _ in 0..shuffles {
    var regimes = copy best
    for at, mode in movable { regimes.swap(mode, movable[rng.below(at + 1)]) }
    improve(edit regimes, topology, counts, movable)
    if total_conflict(regimes, topology, counts) < total_conflict(best, topology, counts) {
      best = regimes
    }
  }

  best
}

// Makes swaps that lessen the conflict. The passes are limited, since rounding could favor a cycle.
fn improve(edit regimes: [Mode], topology: Topology, counts: [List<F64>], movable: [Mode]) {
  for _ in 0..movable.size {
    var has_improved = false
    for at, a in movable {
      for b in movable[..at] {
        before = pair_conflict(regimes, topology, counts, a, b)
        regimes.swap(a, b)
        if pair_conflict(regimes, topology, counts, a, b) < before {
          has_improved = true
        } else {
          regimes.swap(a, b)
        }
      }
    }

    if not has_improved { return }
  }
}

// The conflict is the count of the transitions that this numbering would forbid.
fn total_conflict(regimes: [Mode], topology: Topology, counts: [List<F64>]) -> F64 {
  var total = 0.0
  for from in 0..regimes.size {
    for to in 0..regimes.size {
      if not topology.allows(from, to) { total += counts[regimes[from]][regimes[to]] }
    }
  }

  total
}

// Returns the part of the conflict that swapping two modes can change.
fn pair_conflict(
  regimes: [Mode],
  topology: Topology,
  counts: [List<F64>],
  a: Mode,
  b: Mode,
) -> F64 {
  var total = 0.0
  for mode in [a, b] {
    for other in 0..regimes.size {
      if not topology.allows(mode, other) { total += counts[regimes[mode]][regimes[other]] }
      if other == a or other == b { continue }
      if not topology.allows(other, mode) { total += counts[regimes[other]][regimes[mode]] }
    }
  }

  total
}
