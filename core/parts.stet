// Works with parts: sets of steps that a guess puts wholly in one mode.

import ./chain { Counts }
import ./training { Dataset }

// A step is a position in `Dataset.observations`.
pub type Part = List<Int>

// The other steps get this weight, so that a mode doesn't rule out a symbol that its own steps
// lack.
const trace_weight = 1e-12

// A mode that's been fitted to some steps, and its score at every step.
pub data PartFit<Parameters: Owned> { parameters: Parameters, scores: List<F64>, own_score: F64 }

// Returns none if the part is empty, `refit` declines it, or the scores would be refused.
pub fn fit_part<Observation: Owned, Parameters: Owned>(
  dataset: Dataset<Observation, Parameters>,
  part: [Int],
) -> PartFit<Parameters>? {
  if part.is_empty() { return none }
  var weights = List.filled(dataset.observations.size, trace_weight)
  for step in part { weights[step] = 1.0 }
  parameters = try dataset.family.refit(dataset.observations, weights)
  scores = dataset.observations.map(observation => dataset.family.score(parameters, observation))
  own_score = part.sum(step => scores[step])
  if not (own_score.is_finite() and scores.all(score => score < F64.infinity())) { return none }
  PartFit { parameters, scores, own_score }
}

// Lists the number of each step's part. A step has to be in just one.
pub fn path_of(parts: [Part]) -> List<Int> {
  var path = List.filled(parts.sum(part => part.size), 0)
  for number, part in parts {
    for step in part { path[step] = number }
  }

  path
}

pub fn parts_of(path: [Int], count: Size) -> List<Part> {
  var parts = List.filled(count, Part())
  for step, number in path { parts[number].push(step) }
  parts
}

// Counts the starts in each part, and the transitions between parts within each sequence.
pub fn count_moves(parts: [Part], begins_sequence: [Bool]) -> Counts {
  path = path_of(parts)
  var counts = Counts.zero(parts.size)
  for step, number in path {
    if begins_sequence[step] {
      counts.initial[number] += 1.0
    } else {
      counts.transitions[path[step - 1]][number] += 1.0
    }
  }

  counts
}
