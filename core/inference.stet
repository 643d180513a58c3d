// Estimates the mode at each step of one sequence, by the forward-backward algorithm. Nothing here
// ever sees two sequences, so no transition can be counted between them.
//
// One table, with a row for each step and a column for each mode, is rewritten in place. It starts
// as scores, which give log beliefs on the way forward, and becomes probabilities on the way back.

import ./chain { Chain, Counts, Mode }
import ./counting { less_peak, log_ways_into, plain_ways_into, plus_pair, plus_pairs, ways_into }
import ./logarithms { Precise, exact_sum, is_possible, smallest_safe_sum }
import ./problem { Position, Problem }
import ./rows { is_certain, is_square }

// The known mode of some of a sequence's steps.
pub type Labels = Map<Size, Mode>

pub data Inference {
  // `probabilities[step][mode]` is the chance of that mode, given the whole sequence.
  probabilities: List<List<F64>>,
  // The natural logarithm of the likelihood of the observations and the labels together.
  log_likelihood: F64,
}

// `scores[step][mode]` is the log-likelihood of a step's observation in that mode. The sequence's
// expected start and transitions are added to `counts`, and its number is only for failures.
internal fn infer(
  chain: Chain,
  take scores: List<List<F64>>,
  labels: Labels,
  sequence: Size,
  edit counts: Counts,
) -> Inference fails Problem {
  proved require every row in scores { row.size == chain.topology.mode_count }
  proved require is_square(counts.transitions, chain.topology.mode_count)

  claim if succeeds { result.probabilities.size == (old scores).size }
  claim if succeeds {
    every row in result.probabilities { row.size == chain.topology.mode_count }
  }

  claim if succeeds { keeps_labels(result.probabilities, labels) }
  claim if succeeds {
    log_beliefs_of(chain, old scores, labels, sequence) is some(log_beliefs)
      and has_counted(
        counts.transitions,
        (old counts).transitions,
        chain,
        log_beliefs,
        result.probabilities,
      )
  }

  var rows = take scores
  found = forward(chain, edit rows, labels, sequence)
  backward(chain, found.log_beliefs, edit rows, labels, edit counts)
  Inference { probabilities: rows, log_likelihood: found.log_likelihood }
}

pub spec fn keeps_labels(probabilities: [List<F64>], labels: Labels) -> Bool {
  every step, row in probabilities {
    if labels.get(step) is some(label) { is_certain(row, label) }
  }
}

pub spec fn has_counted(
  after: [List<F64>],
  before: [List<F64>],
  chain: Chain,
  log_beliefs: [Precise],
  probabilities: [List<F64>],
) -> Bool {
  size = chain.topology.mode_count
  is_square(before, size) and is_square(after, size) and every from in 0..size {
    every to in 0..size {
      identical(
        after[from][to],
        plus_pairs(before[from][to], chain, log_beliefs, probabilities, from, to),
      )
    }
  }
}

// `log_beliefs` has one item for each mode at the first step, then at the second, and so on.
data Forward { log_beliefs: List<Precise>, log_likelihood: F64 }

// Works out the log beliefs from the scores. A belief is the chance of a mode given the steps so
// far, relative to the likeliest one's. They're kept as logarithms because a mode that can't be
// entered again may fall below the smallest float, and still turn out to be right.
fn forward(chain: Chain, edit rows: [List<F64>], labels: Labels, sequence: Size) -> Forward {
  // A mode that's on no possible path mustn't be the likeliest. If an outlier put it far ahead, the
  // differences among the other modes would be rounded away for as long as it led.
  rule_out_unreachable(chain, edit rows, labels, sequence)
  rule_out_doomed(chain, edit rows)

  size = chain.topology.mode_count
  var log_beliefs = List.filled(rows.size * size, Precise { rounded: 0.0 })
  var arrivals = Arrivals.new(size), log_likelihood = 0.0
  for step, scores in rows {
    at = Position { sequence, step }
    edit row = log_beliefs[step * size..(step + 1) * size]

    // An outlier's scores can be so low that adding the chances to them would change nothing. So
    // they're first made relative to the best.
    best_score = scores.max() else panic("there's always a mode")
    log_likelihood += best_score
    for mode, score in scores {
      log_chance = if step == 0 {
        Precise { rounded: chain.initial[mode].ln() }
      } else {
        arrivals.log_total(chain, mode)
      }

      row[mode] = log_chance.plus(exact_sum(score, -best_score))
    }

    peak = subtract_peak(edit row) else fail Problem.impossible(at)
    log_likelihood += peak.rounded
    if not log_likelihood.is_finite() { fail Problem.overflow(at) }
    arrivals.leave_from(row)
  }

  if not rows.is_empty() { log_likelihood += arrivals.beliefs.sum().ln() }
  Forward { log_beliefs, log_likelihood }
}

// Scores a mode as impossible at each step where it breaks a label, or no path leads to it. Fails
// at the first step that's left with no mode.
fn rule_out_unreachable(chain: Chain, edit rows: [List<F64>], labels: Labels, sequence: Size) {
  for step in 0..rows.size {
    label = labels.get(step)
    for mode in 0..rows[step].size {
      is_reached = if step == 0 {
        chain.initial[mode] > 0.0
      } else {
        is_linked(rows[step - 1], from => chain.transitions[from][mode])
      }

      if not is_reached or (label else mode) != mode { rows[step][mode] = -F64.infinity() }
    }

    if not rows[step].any(is_possible) { fail Problem.impossible(Position { sequence, step }) }
  }
}

// Scores a mode as impossible at each step where no path leads from it to the end of the sequence.
fn rule_out_doomed(chain: Chain, edit rows: [List<F64>]) {
  for next in reverse 1..rows.size {
    for mode, chances in chain.transitions {
      if not is_linked(rows[next], to => chances[to]) { rows[next - 1][mode] = -F64.infinity() }
    }
  }
}

// Says whether a transition has any chance, to or from a mode that's possible at a neighboring
// step.
fn is_linked(scores: [F64], chance: fn(Mode) -> F64) -> Bool {
  for mode, score in scores {
    if is_possible(score) and chance(mode) > 0.0 { return true }
  }

  false
}

// This is `forward` in a form that a claim can call.
internal fn log_beliefs_of(
  chain: Chain,
  take scores: List<List<F64>>,
  labels: Labels,
  sequence: Size,
) -> List<Precise>? {
  var rows = take scores
  found = forward(chain, edit rows, labels, sequence) catch _ { return none }
  found.log_beliefs
}

// Fills the rows with probabilities. The probability of each mode at the following step is divided
// among the modes that it may have come from, and each part is an expected transition.
fn backward(
  chain: Chain,
  log_beliefs: [Precise],
  edit rows: [List<F64>],
  labels: Labels,
  edit counts: Counts,
) {
  spec mode_count = chain.topology.mode_count

  proved require every row in rows { row.size == mode_count }
  proved require log_beliefs.size == rows.size * mode_count
  proved require is_square(counts.transitions, mode_count)

  claim keeps_labels(rows, labels)
  claim is_square(counts.transitions, mode_count)
  claim has_counted(counts.transitions, (old counts).transitions, chain, log_beliefs, rows)

  size = chain.topology.mode_count
  var arrivals = Arrivals.new(size)
  for step in reverse 0..rows.size {
    invariant has_counted(
      counts.transitions,
      (old counts).transitions,
      chain,
      log_beliefs[step * size..],
      rows[step..],
    )

    arrivals.leave_from(log_beliefs[step * size..(step + 1) * size])
    if step == rows.size - 1 {
      rows[step].copy_from(arrivals.beliefs)
    } else {
      arrivals.trace_back(chain, rows[step + 1], edit rows[step], edit counts.transitions)
    }

    normalize(edit rows[step], labels.get(step))
  }

  if rows.first() is some(first) {
    for mode, chance in first { counts.initial[mode] += chance }
  }
}

// Makes a row add up to 1. In a labeled row, all of the weight is already on the label.
fn normalize(edit row: [F64], label: Mode?) {
  claim if label is some(mode) { is_certain(row, mode) }

  if label is some(mode) {
    row.fill(0.0)
    row[mode] = 1.0
  } else {
    total = row.sum()
    for edit chance in row { chance /= total }
  }
}

// Subtracts the largest logarithm from them all and returns it, or none if all are logarithms of 0.
fn subtract_peak(edit logarithms: [Precise]) -> Precise? {
  claim identical(logarithms, less_peak(old logarithms))

  peak = try logarithms.max()
  if peak.rounded == -F64.infinity() { return none }
  for edit logarithm in logarithms { logarithm = logarithm.minus(peak) }
  peak
}

// The ways of getting from one step's beliefs to a mode at the next step. `weights` has one for
// each mode that may be left, and `log_weights` is room for working them out by logarithms.
type Arrivals {
  log_beliefs: List<Precise>,
  beliefs: List<F64>,
  log_weights: List<Precise>,
  weights: List<F64>,
}
  claim @beliefs.size == @log_beliefs.size and @weights.size == @log_beliefs.size
  claim @log_weights.size == @log_beliefs.size

spec fn Arrivals.is_ready_for(self, chain: Chain) -> Bool {
  @log_beliefs.size == chain.topology.mode_count
    and every mode, belief in @beliefs { identical(belief, @log_beliefs[mode].exp()) }
}

// A chance of `sum`, times `log_scale.exp()` if there's a scale.
data Scaled { sum: F64, log_scale: Precise? = none }

fn Arrivals.new(mode_count: Size) -> Arrivals {
  zeros = List.filled(mode_count, 0.0)
  logarithms = zeros.map(rounded => Precise { rounded })
  Arrivals { log_beliefs: logarithms, beliefs: zeros, log_weights: logarithms, weights: zeros }
}

fn Arrivals.leave_from(edit self, log_beliefs: [Precise]) {
  claim if log_beliefs.size == @log_beliefs.size {
    identical(@log_beliefs, log_beliefs)
      and every mode, belief in @beliefs { identical(belief, log_beliefs[mode].exp()) }
  }

  for mode, log_belief in log_beliefs {
    @log_beliefs[mode] = log_belief
    @beliefs[mode] = log_belief.exp()
  }
}

// Sets the weights for arriving in a mode, and returns their sum.
fn Arrivals.weigh(edit self, chain: Chain, to: Mode) -> Scaled {
  claim identical(result.sum, @weights.sum())
  claim if @is_ready_for(chain) { identical(@weights, ways_into(chain, @log_beliefs, to)) }

  var sum = 0.0
  for from, belief in @beliefs {
    @weights[from] = belief * chain.transitions[from][to]
    sum += @weights[from]
  }

  prove if @is_ready_for(chain) {
    identical(@weights, plain_ways_into(chain, @log_beliefs, to))
  }

  if sum >= smallest_safe_sum { Scaled { sum } } else { @weigh_by_logarithms(chain, to) }
}

fn Arrivals.weigh_by_logarithms(edit self, chain: Chain, to: Mode) -> Scaled {
  claim identical(result.sum, @weights.sum())
  claim if @is_ready_for(chain) {
    identical(
      @weights,
      less_peak(log_ways_into(chain, @log_beliefs, to)).map(logarithm => logarithm.exp()),
    )
  }

  for from, log_belief in @log_beliefs {
    @log_weights[from] = log_belief.plus(Precise { rounded: chain.transitions[from][to].ln() })
  }

  prove if @is_ready_for(chain) {
    identical(@log_weights, log_ways_into(chain, @log_beliefs, to))
  }

  // With no way to arrive, every weight comes out as 0, and there's no scale.
  log_scale = subtract_peak(edit @log_weights)
  for from, log_weight in @log_weights { @weights[from] = log_weight.exp() }
  Scaled { sum: @weights.sum(), log_scale }
}

fn Arrivals.log_total(edit self, chain: Chain, to: Mode) -> Precise {
  total = @weigh(chain, to)
  log_sum = Precise.ln(total.sum)
  if total.log_scale is some(log_scale) { log_sum.plus(log_scale) } else { log_sum }
}

// Works out a step's probabilities from the next step's, and counts the transitions between them.
fn Arrivals.trace_back(
  edit self,
  chain: Chain,
  next: [F64],
  edit row: [F64],
  edit transitions: [List<F64>],
) {
  proved require @is_ready_for(chain)
  proved require is_square(transitions, chain.topology.mode_count)

  claim is_square(transitions, chain.topology.mode_count)
  claim every from, counts in transitions {
    every to, count in counts {
      identical(count, plus_pair((old transitions)[from][to], chain, @log_beliefs, next, from, to))
    }
  }

  row.fill(0.0)
  for to, chance in next {
    if chance == 0.0 { continue }
    scale = chance / @weigh(chain, to).sum
    for from, weight in @weights {
      row[from] += weight * scale
      transitions[from][to] += weight * scale
    }
  }
}
