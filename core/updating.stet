// The arithmetic of one step of a watch. It's kept apart from an estimate's, in inference.stet,
// since the tests check each against the other.

import ./chain { Chain, Mode }
import ./logarithms { Precise, exact_sum, log_add }
import ./trail { Trail, map_reachable }

// What one step comes to.
pub data Update {
  log_probabilities: List<Precise>,
  // This step's own part of the log-likelihood, and the total with that part.
  own_part: F64,
  log_likelihood: F64,
}

// Combines each mode's chance with its score at this step, where `trails` end. A blank step has no
// label, and scores 0 in every mode. Returns none if the log-likelihood overflows.
pub fn from_scores(
  log_chances: [Precise],
  scores: [F64],
  trails: [Trail?],
  is_blank: Bool,
  earlier_log_likelihood: F64,
) -> Update? {
  claim if result is some(update) { update.log_likelihood.is_finite() }

  // A mode that's ruled out mustn't set the peak, or an outlier that suits it would blur the rest.
  allowed = map_reachable(trails, otherwise: -F64.infinity(), mode => scores[mode])
  (log_probabilities, log_total) = posterior(log_chances, allowed)

  // A blank step counts for exactly 0, though the chances' sum is rounded.
  own_part = if is_blank { 0.0 } else { log_total }
  log_likelihood = earlier_log_likelihood + own_part
  if not log_likelihood.is_finite() { return none }
  Update { log_probabilities, own_part, log_likelihood }
}

// Goes by the trails' scores alone. That's for when `from_scores` overflows, since it may be only a
// gap between two modes that did. Beside such scores, chances are nothing.
pub fn from_trails(trails: [Trail?], earlier_log_likelihood: F64) -> Update? {
  claim if result is some(update) { update.log_likelihood.is_finite() }

  totals = trails.map(trail => trail?.score else -F64.infinity())
  no_chances = List.filled(totals.size, Precise { rounded: 0.0 })
  (log_probabilities, log_likelihood) = posterior(no_chances, totals)
  if not log_likelihood.is_finite() { return none }
  Update { log_probabilities, own_part: log_likelihood - earlier_log_likelihood, log_likelihood }
}

// Applies Bayes' rule. Returns the logarithms of the modes' probabilities, and of the scores' total
// likelihood. The first mean nothing if the second isn't finite.
fn posterior(log_chances: [Precise], scores: [F64]) -> (List<Precise>, F64) {
  // Every mode's score can be vast, so only the gaps between them are added to the chances.
  best_score = scores.max() else panic("there's always a mode")
  var row = List.filled_by(
    scores.size,
    mode => log_chances[mode].plus(exact_sum(scores[mode], -best_score)),
  )
  peak = row.max() else panic("there's always a mode")
  for edit each in row { each = each.minus(peak) }
  log_sum = row.sum(each => each.rounded.exp()).ln()
  for edit each in row { each = each.plus(Precise { rounded: -log_sum }) }
  (row, best_score + peak.rounded + log_sum)
}

// Given the logarithms of one step's probabilities, returns that of a mode's chance at the next.
pub fn log_arrival(chain: Chain, row: [Precise], to: Mode) -> Precise {
  // The sum is taken relative to the likeliest mode that leads here, however far behind that is.
  var base = Precise { rounded: -F64.infinity() }
  for from, each in row {
    if chain.transitions[from][to] > 0.0 and each > base { base = each }
  }

  if base.rounded == -F64.infinity() { return base }
  var log_total = -F64.infinity()
  for from, each in row {
    chance = chain.transitions[from][to]
    if chance > 0.0 {
      log_total = log_add(log_total, each.minus(base).rounded + chance.ln())
    }
  }

  base.plus(Precise { rounded: log_total })
}
