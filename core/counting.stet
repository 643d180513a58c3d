// Says, for the claims, what one sequence adds to the count of a transition. None of this is run.

import ./chain { Chain }
import ./logarithms { Precise, smallest_safe_sum }

// Adds one term to `total` for each pair of neighboring steps, starting with the last pair. That
// order matters only to the rounding.
pub spec fn plus_pairs(
  total: F64,
  chain: Chain,
  log_beliefs: [Precise],
  probabilities: [List<F64>],
  from: Int,
  to: Int,
) -> F64 {
  claim if only_starts(probabilities, to) { identical(result, total) }

  size = chain.topology.mode_count
  if log_beliefs.size < size or probabilities.size < 2 { return total }
  later = plus_pairs(total, chain, log_beliefs[size..], probabilities[1..], from, to)
  plus_pair(later, chain, log_beliefs[..size], probabilities[1], from, to)
}

// The mode has no probability at any step but the first.
pub spec fn only_starts(probabilities: [List<F64>], mode: Int) -> Bool {
  every step in 1..probabilities.size { probabilities[step].get(mode) == 0.0 }
}

// A pair's term is the probability of `to` at its second step, times the share of the ways into
// `to` that come from `from` at its first.
pub spec fn plus_pair(
  total: F64,
  chain: Chain,
  log_beliefs: [Precise],
  next: [F64],
  from: Int,
  to: Int,
) -> F64 {
  chance = next.get(to) else 0.0
  if chance == 0.0 { return total }
  ways = ways_into(chain, log_beliefs, to)
  total + (ways.get(from) else 0.0) * (chance / ways.sum())
}

// Weighs each mode that may be left by its belief and its chance of going to `to`. If those weights
// are too small to be safe, they're taken relative to the largest.
pub spec fn ways_into(chain: Chain, log_beliefs: [Precise], to: Int) -> [F64] {
  opaque

  if log_beliefs.size != chain.transitions.size or not (0 <= to < log_beliefs.size) { return [] }
  ways = plain_ways_into(chain, log_beliefs, to)
  if ways.sum() >= smallest_safe_sum { return ways }
  less_peak(log_ways_into(chain, log_beliefs, to)).map(logarithm => logarithm.exp())
}

pub spec fn plain_ways_into(chain: Chain, log_beliefs: [Precise], to: Int) -> [F64] {
  require log_beliefs.size == chain.transitions.size, 0 <= to < log_beliefs.size

  range_list(0, log_beliefs.size).map(from => log_beliefs[from].exp() * chain.transitions[from][to])
}

pub spec fn log_ways_into(chain: Chain, log_beliefs: [Precise], to: Int) -> [Precise] {
  require log_beliefs.size == chain.transitions.size, 0 <= to < log_beliefs.size

  range_list(0, log_beliefs.size)
    .map(from => log_beliefs[from].plus(Precise { rounded: chain.transitions[from][to].ln() }))
}

pub spec fn less_peak(logarithms: [Precise]) -> [Precise] {
  peak = logarithms.max() else return logarithms
  if peak.rounded == -F64.infinity() { return logarithms }
  logarithms.map(logarithm => logarithm.minus(peak))
}
