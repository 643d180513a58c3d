// Numbers a guess's regimes, so that they suit the labels and seldom need a forbidden transition.
//
// A regime is a mode that has no number yet. It's a part of a division, or a mode that was trained
// with no labels and nothing forbidden.

import random
import ./chain { Mode, Topology }

// A search by swaps gets stuck easily, so it's also begun from this many shuffles.
const shuffles = 20

// What the steps show of the regimes. After training, these counts are expected ones.
pub data Evidence {
  // `transitions[from][to]` counts the transitions between two regimes.
  transitions: List<List<F64>>,
  // `misses[mode][regime]` counts the steps with that mode's label that aren't in the regime.
  misses: List<List<F64>>,
}

// Returns the regime to use for each mode. The result is good, though not always the best.
pub fn arrange(topology: Topology, evidence: Evidence, edit rng: random.Rng) -> List<Mode> {
  var best = List.filled_by(topology.mode_count, mode => Mode(mode))
  if total_conflict(best, topology, evidence) == 0.0 { return best }

  // Swaps can't mend a long line of stages that's out of step, so one is laid from each mode.
  best = List
      .filled_by(topology.mode_count, first => laid_from(first, topology, evidence))
      .min_by(regimes => total_conflict(regimes, topology, evidence))
    else panic("there's always a mode")
  improve(edit best, topology, evidence)
  for _ in 0..shuffles {
    var regimes = copy best
    for mode in 0..regimes.size { regimes.swap(mode, rng.below(mode + 1)) }
    improve(edit regimes, topology, evidence)
    if total_conflict(regimes, topology, evidence) < total_conflict(best, topology, evidence) {
      best = regimes
    }
  }

  best
}

// Follows the transitions from the regime with the fewest sources, which gets the first mode.
// Each regime after it gets the mode that conflicts least with those so far.
fn laid_from(first: Mode, topology: Topology, evidence: Evidence) -> List<Mode> {
  counts = evidence.transitions
  all = List.filled_by(topology.mode_count, mode => Mode(mode))
  sources = all.map(to => all.count(from => from != to and counts[from][to] >= 0.5))
  var regimes = copy all, laid = List<Mode>(), free_modes = copy all, free_regimes = copy all
  for _ in all {
    regime = free_regimes.max_by(each => {
      (laid.sum(mode => counts[regimes[mode]][each] + counts[each][regimes[mode]]), -sources[each])
    }) else panic("there's a regime for each turn")

    // A tie goes to the mode with the fewest ways in, since that's the hardest to fill later.
    mode = if laid.is_empty() {
      first
    } else {
      free_modes.min_by(each => {
        conflict = evidence.misses[each][regime] + laid.sum(other => {
          forbidden_count(topology, other, each, counts[regimes[other]][regime])
            + forbidden_count(topology, each, other, counts[regime][regimes[other]])
        })

        (conflict, free_modes.count(from => topology.allows(from, each)))
      }) else panic("there's a mode for each turn")
    }

    regimes[mode] = regime
    laid.push(mode)
    free_modes.retain(each => each != mode)
    free_regimes.retain(each => each != regime)
  }

  regimes
}

// Makes swaps that lessen the conflict. The passes are limited, since rounding could favor a cycle.
fn improve(edit regimes: [Mode], topology: Topology, evidence: Evidence) {
  for _ in 0..regimes.size {
    var has_improved = false
    for a in 0..regimes.size {
      for b in 0..a {
        before = pair_conflict(regimes, topology, evidence, a, b)
        regimes.swap(a, b)
        if pair_conflict(regimes, topology, evidence, a, b) < before {
          has_improved = true
        } else {
          regimes.swap(a, b)
        }
      }
    }

    if not has_improved { return }
  }
}

// The conflict is the count of the labels that this numbering would miss, and of the transitions
// that it would forbid.
fn total_conflict(regimes: [Mode], topology: Topology, evidence: Evidence) -> F64 {
  counts = evidence.transitions
  var total = 0.0
  for from in 0..regimes.size {
    total += evidence.misses[from][regimes[from]]
    for to in 0..regimes.size {
      total += forbidden_count(topology, from, to, counts[regimes[from]][regimes[to]])
    }
  }

  total
}

// Returns the part of the conflict that swapping two modes can change.
fn pair_conflict(regimes: [Mode], topology: Topology, evidence: Evidence, a: Mode, b: Mode) -> F64 {
  counts = evidence.transitions
  var total = 0.0
  for mode in [a, b] {
    total += evidence.misses[mode][regimes[mode]]
    for other in 0..regimes.size {
      total += forbidden_count(topology, mode, other, counts[regimes[mode]][regimes[other]])
      if other == a or other == b { continue }
      total += forbidden_count(topology, other, mode, counts[regimes[other]][regimes[mode]])
    }
  }

  total
}

// Returns how many of `count` transitions between two modes are forbidden, which is all or none.
fn forbidden_count(topology: Topology, from: Mode, to: Mode, count: F64) -> F64 {
  if count == 0.0 or topology.allows(from, to) { 0.0 } else { count }
}
