// Numbers the regimes that a free fit found, so that they suit the labels and seldom need a
// forbidden transition.

import random
import ./chain { Mode, Topology }

// A search by swaps gets stuck easily, so it's begun from this many shuffles.
const shuffles = 20

// What a free fit expects of its regimes.
pub data Evidence {
  // `transitions[from][to]` counts the transitions between two regimes.
  transitions: List<List<F64>>,
  // `misses[mode][regime]` counts the steps with that mode's label that aren't in the regime.
  misses: List<List<F64>>,
}

// Returns the regime to use for each mode. The result is good, though not always the best.
pub fn arrange(topology: Topology, evidence: Evidence, edit rng: random.Rng) -> List<Mode> {
  var best = List.filled_by(topology.mode_count, mode => Mode(mode))
  for _ in 0..shuffles {
    var regimes = copy best
    for mode in 0..regimes.size { regimes.swap(mode, rng.below(mode + 1)) }
    improve(edit regimes, topology, evidence)
    if total_conflict(regimes, topology, evidence) < total_conflict(best, topology, evidence) {
      best = regimes
    }
  }

  best
}

// Makes swaps that lessen the conflict. The passes are limited, since rounding could favor a cycle.
fn improve(edit regimes: [Mode], topology: Topology, evidence: Evidence) {
  for _ in 0..regimes.size {
    var has_improved = false
    for a in 0..regimes.size {
      for b in 0..a {
        before = pair_conflict(regimes, topology, evidence, a, b)
        regimes.swap(a, b)
        if pair_conflict(regimes, topology, evidence, a, b) < before {
          has_improved = true
        } else {
          regimes.swap(a, b)
        }
      }
    }

    if not has_improved { return }
  }
}

// The conflict is the count of the labels that this numbering would miss, and of the transitions
// that it would forbid.
fn total_conflict(regimes: [Mode], topology: Topology, evidence: Evidence) -> F64 {
  counts = evidence.transitions
  var total = 0.0
  for from in 0..regimes.size {
    total += evidence.misses[from][regimes[from]]
    for to in 0..regimes.size {
      if not topology.allows(from, to) { total += counts[regimes[from]][regimes[to]] }
    }
  }

  total
}

// Returns the part of the conflict that swapping two modes can change.
fn pair_conflict(regimes: [Mode], topology: Topology, evidence: Evidence, a: Mode, b: Mode) -> F64 {
  counts = evidence.transitions
  var total = 0.0
  for mode in [a, b] {
    total += evidence.misses[mode][regimes[mode]]
    for other in 0..regimes.size {
      if not topology.allows(mode, other) { total += counts[regimes[mode]][regimes[other]] }
      if other == a or other == b { continue }
      if not topology.allows(other, mode) { total += counts[regimes[other]][regimes[mode]] }
    }
  }

  total
}
