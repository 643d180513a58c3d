// A hidden Markov model over the user's own types, and what it says about their sequences.

import ./chain { Chain, Counts }
import ./counting { only_starts, plus_pairs }
import ./inference { Labels }
import ./logarithms { Precise }
import ./problem { Position, Problem }
import ./rows { is_certain, is_square }

// One unbroken run of observations. `labels` maps a step to the mode that it's known to be in.
pub data Sequence<Observation: Owned> { observations: List<Observation>, labels: Labels = Map() }

// The kind of distribution that each mode has, such as a normal one.
pub data Family<Observation, Parameters> {
  // Returns the natural logarithm of an observation's probability or density in one mode. That's
  // negative infinity if the mode can't produce it.
  score: fn(Parameters, Observation) -> F64,
  // Returns the parameters with the highest weighted sum of scores, or none if there aren't any.
  // It gets the observations of all the sequences, in order, and a weight from 0 to 1 for each.
  // The weights have a positive sum.
  refit: fn([Observation], [F64]) -> Parameters?,
  // How many numbers `refit` is free to choose, for the size penalty.
  parameter_count: u32,
}

pub data Model<Parameters: Owned> { chain: Chain, modes: List<Parameters> }
  where modes.size == chain.topology.mode_count

// Returns a model in which this mode has a typical stay of this many steps. Its chance of leaving
// is shared among the other modes as it was before, or evenly among those that aren't forbidden if
// it was never left.
pub fn Model.with_stay<Parameters: Owned + Copy>(self, mode: Int, steps: F64) -> Model<Parameters>
    fails Problem {
  claim succeeds == @chain.topology.allows_stay(mode, steps)
  claim if succeeds { identical(result.modes, @modes) }
  claim if succeeds { result.chain.differs_only_from(mode, @chain) }
  claim if succeeds {
    (result.chain.transitions[mode][mode] == 0.0) == (steps == 1.0)
  }

  // No stay opens a transition that's forbidden.
  claim if succeeds {
    every move in @chain.topology.forbidden {
      if move.from < @modes.size and move.to < @modes.size {
        result.chain.transitions[move.from][move.to] == 0.0
      }
    }
  }

  Model { chain: @chain.with_stay(mode, steps), modes: copy @modes }
}

// What a model says about some sequences.
pub data Estimate {
  // `probabilities[sequence][step][mode]` is the chance of that mode, given the whole sequence.
  probabilities: List<List<List<F64>>>,
  counts: Counts,
  // The natural logarithm of the likelihood of all the observations and labels together.
  log_likelihood: F64,
}

// Estimates the mode at each step of some sequences, which the model needn't have been fitted to.
// For new ones, the usual model is a fit's `model_for_new_sequences()`.
pub fn Model.estimate<Parameters: Owned, Observation: Owned>(
  self,
  family: Family<Observation, Parameters>,
  sequences: [Sequence<Observation>],
) -> Estimate fails Problem {
  claim if succeeds { keeps_all_labels(result.probabilities, sequences) }
  claim if succeeds { covers_all_modes(result.probabilities, @modes.size) }
  claim if succeeds { result.counts.initial.size == @modes.size }
  claim if succeeds {
    @counts_only_within(family, sequences, result.probabilities, result.counts)
  }

  // A mode that only ever starts a sequence is never said to have been switched to.
  claim if succeeds {
    every from in 0..@modes.size {
      every to in 0..@modes.size {
        if every rows in result.probabilities { only_starts(rows, to) } {
          result.counts.transitions[from][to] == 0.0
        }
      }
    }
  }

  check_labels(sequences, @modes.size)
  var probabilities = List<List<List<F64>>>()
  var counts = Counts.zero(@modes.size), log_likelihood = 0.0
  for number, sequence in sequences {
    invariant @counts_only_within(family, sequences[..number], probabilities, counts)

    scores = score_steps(family, @modes, sequence.observations, number)
    found = inference.infer(@chain, scores, sequence.labels, number, edit counts)
    log_likelihood += found.log_likelihood
    if not log_likelihood.is_finite() { fail :overflow(Position { sequence: number, step: 0 }) }
    probabilities.push(found.probabilities)
  }

  Estimate { probabilities, counts, log_likelihood }
}

// Each transition's count is the sum of one term for each pair of neighboring steps within a
// sequence, so it has nothing from the end of one sequence to the start of another.
pub spec fn Model.counts_only_within<Parameters: Owned, Observation: Owned>(
  self,
  family: Family<Observation, Parameters>,
  sequences: [Sequence<Observation>],
  probabilities: [List<List<F64>>],
  counts: Counts,
) -> Bool {
  is_square(counts.transitions, @modes.size) and every from in 0..@modes.size {
    every to in 0..@modes.size {
      identical(
        counts.transitions[from][to],
        @sum_of_pairs(family, sequences, probabilities, from, to),
      )
    }
  }
}

spec fn Model.sum_of_pairs<Parameters: Owned, Observation: Owned>(
  self,
  family: Family<Observation, Parameters>,
  sequences: [Sequence<Observation>],
  probabilities: [List<List<F64>>],
  from: Int,
  to: Int,
) -> F64 {
  claim if every rows in probabilities { only_starts(rows, to) } { result == 0.0 }

  if probabilities.size != sequences.size { return 0.0 }
  last = Size.of(sequences.size - 1) else return 0.0
  earlier = @sum_of_pairs(family, sequences[..last], probabilities[..last], from, to)
  log_beliefs = @log_beliefs(family, sequences[last], last) else return earlier
  plus_pairs(earlier, @chain, log_beliefs, probabilities[last], from, to)
}

// Only claims call this. It sees one sequence, so no term can draw on another's beliefs.
fn Model.log_beliefs<Parameters: Owned, Observation: Owned>(
  self,
  family: Family<Observation, Parameters>,
  sequence: Sequence<Observation>,
  number: Size,
) -> List<Precise>? {
  scores = score_steps(family, @modes, sequence.observations, number) catch _ { return none }
  inference.log_beliefs_of(@chain, scores, sequence.labels, number)
}

// The chances come from the counts of an earlier model, taken within each of these sequences.
pub spec fn Model.is_learned_from<Parameters: Owned, Observation: Owned>(
  self,
  family: Family<Observation, Parameters>,
  sequences: [Sequence<Observation>],
) -> Bool {
  opaque

  any earlier: Model<Parameters> { earlier.leads_to(@chain, family, sequences) }
}

pub spec fn Model.leads_to<Parameters: Owned, Observation: Owned>(
  self,
  next: Chain,
  family: Family<Observation, Parameters>,
  sequences: [Sequence<Observation>],
) -> Bool {
  @estimate(family, sequences) returns estimate
    and @counts_only_within(family, sequences, estimate.probabilities, estimate.counts)
    and Chain.from_counts(@chain.topology, estimate.counts) returns _
    and identical(next, Chain.from_counts(@chain.topology, estimate.counts))
}

// Every step has a row, and a labeled step's row is 1 for its label and 0 for the other modes.
pub spec fn keeps_all_labels<Observation: Owned>(
  probabilities: [List<List<F64>>],
  sequences: [Sequence<Observation>],
) -> Bool {
  probabilities.size == sequences.size and every number, sequence in sequences {
    rows = probabilities[number]
    rows.size == sequence.observations.size and every step, label in sequence.labels {
      step < rows.size and is_certain(rows[step], label)
    }
  }
}

// Every row has one number for each mode.
pub spec fn covers_all_modes(probabilities: [List<List<F64>>], mode_count: Int) -> Bool {
  every rows in probabilities {
    every row in rows { row.size == mode_count }
  }
}

// Refuses a label that would otherwise be lost.
pub fn check_labels<Observation: Owned>(sequences: [Sequence<Observation>], mode_count: Size) {
  claim fails == any sequence in sequences {
    any step, label in sequence.labels { step >= sequence.observations.size or label >= mode_count }
  }

  for number, sequence in sequences {
    for step, label in sequence.labels {
      at = Position { sequence: number, step }
      if step >= sequence.observations.size { fail Problem.label_without_step(at) }
      if label >= mode_count { fail Problem.label_without_mode(at) }
    }
  }
}

fn score_steps<Observation, Parameters>(
  family: Family<Observation, Parameters>,
  modes: [Parameters],
  observations: [Observation],
  sequence: Size,
) -> List<List<F64>> {
  claim if succeeds { result.size == observations.size }
  claim if succeeds {
    every row in result { row.size == modes.size }
  }

  claim if succeeds {
    every row in result {
      every score in row { score < F64.infinity() }
    }
  }

  rows = observations.map(observation => modes.map(mode => family.score(mode, observation)))
  for step, row in rows { check_scores(row, Position { sequence, step }) }
  rows
}

internal fn check_scores(row: [F64], at: Position) {
  if row.any(score => score.is_nan() or score == F64.infinity()) { fail Problem.bad_score(at) }
}
