// Works with parts: sets of steps that a guess puts wholly in one mode.

import random
import ./chain { Counts }
import ./logarithms { is_possible }
import ./training { Dataset }

// A step is a position in `Dataset.observations`.
pub type Part = List<Int>

// A trace of weight on the other steps keeps a mode from ruling out a symbol that its own steps
// lack.
const trace_weight = 1e-12
const most_lost_to_trace = 1e-3

// Taking in a random stray halves those beyond one of a mode's limits, so this is ample.
const most_strays_per_part = 32

// A mode that's been fitted to some steps, and its score at every step.
pub data PartFit<Parameters: Owned> { parameters: Parameters, scores: List<F64>, own_score: F64 }

// Returns none if the part is empty, `refit` declines it, or the scores would be refused.
pub fn fit_part<Observation: Owned, Parameters: Owned>(
  dataset: Dataset<Observation, Parameters>,
  part: [Int],
) -> PartFit<Parameters>? {
  if part.is_empty() { return none }
  tight = try fit_with_weight(dataset, part, 0.0)

  // A range has to stretch to every step that has any weight, and training can never shrink it.
  if not tight.scores.all(is_possible)
      and fit_with_weight(dataset, part, trace_weight) is some(loose)
      and loose.own_score >= tight.own_score - most_lost_to_trace {
    return loose
  }

  tight
}

fn fit_with_weight<Observation: Owned, Parameters: Owned>(
  dataset: Dataset<Observation, Parameters>,
  part: [Int],
  weight_elsewhere: F64,
) -> PartFit<Parameters>? {
  weights = weights_for(part, dataset.observations.size, weight_elsewhere)
  parameters = try dataset.family.refit(dataset.observations, weights)
  scores = dataset.observations.map(observation => dataset.family.score(parameters, observation))
  own_score = part.sum(step => scores[step])
  if not (own_score.is_finite() and scores.all(score => score < F64.infinity())) { return none }
  PartFit { parameters, scores, own_score }
}

// Lists the weights for refitting a mode to a part: 1 for its steps, and `elsewhere` for the
// others.
pub fn weights_for(part: [Int], step_count: Size, elsewhere: F64) -> List<F64> {
  var weights = List.filled(step_count, elsewhere)
  for step in part { weights[step] = 1.0 }
  weights
}

// Adds each step that's in no part to the one whose mode scores it best. A stray, which no mode can
// produce, goes first to the part that loses least by stretching to it.
pub fn completed<Observation: Owned, Parameters: Owned>(
  dataset: Dataset<Observation, Parameters>,
  take parts: List<Part>,
  edit rng: random.Rng,
) -> List<Part>? {
  var fits = List<PartFit<Parameters>>()
  for part in parts { fits.push(try fit_part(dataset, part)) }
  steps = all_steps(dataset.observations.size)
  for _ in 0..most_strays_per_part * parts.size {
    strays = steps.filter(step => not fits.any(fit => is_possible(fit.scores[step])))
    stray = rng.choice(strays) else break
    var stretched = parts.map(part => fit_part(dataset, part + [stray]))
    losses = List.filled_by(parts.size, number => {
      fits[number].own_score - (stretched[number]?.own_score else -F64.infinity())
    })

    number = try losses.find_min_by(loss => loss)
    fits[number] = try stretched.swap_remove(number)
    parts[number].push(stray)
  }

  var path = List<Int>()
  for step in steps { path.push(try fits.find_max_by(fit => fit.scores[step])) }
  parts_of(path, parts)
}

// Gives each stay that's far shorter than its part's longest to the stay beside it. One odd reading
// would otherwise link two parts as strongly as the only real switch between two stages does.
pub fn without_blips(parts: [Part], begins_sequence: [Bool]) -> List<Part> {
  var path = path_of(parts), longest = List.filled(parts.size, 0)
  stays = path.chunks_by(number => number).map(stay => (stay[0], stay.size))
  for (number, length) in stays { longest[number] = max(longest[number], length) }

  var start = 0
  for (number, length) in stays {
    end = start + length
    if 4 * length < longest[number] {
      neighbor = path[if begins_sequence[start] { min(end, path.size - 1) } else { start - 1 }]
      path[start..end].fill(neighbor)
    }

    start = end
  }

  parts_of(path, List.filled(parts.size, Part()))
}

pub fn all_steps(size: Size) -> Part { List.filled_by(size, step => step) }

// Lists the number of each step's part. A step has to be in just one.
pub fn path_of(parts: [Part]) -> List<Int> {
  var path = List.filled(parts.sum(part => part.size), 0)
  for number, part in parts {
    for step in part { path[step] = number }
  }

  path
}

// Puts each step in the part that the path gives it, unless it's fixed in another.
pub fn parts_of(take path: List<Int>, fixed: [Part]) -> List<Part> {
  for number, part in fixed {
    for step in part { path[step] = number }
  }

  var parts = List.filled(fixed.size, Part())
  for step, number in path { parts[number].push(step) }
  parts
}

// Counts the starts in each part, and the transitions between parts within each sequence.
pub fn count_moves(parts: [Part], begins_sequence: [Bool]) -> Counts {
  path = path_of(parts)
  var counts = Counts.zero(parts.size)
  for step, number in path {
    if begins_sequence[step] {
      counts.initial[number] += 1.0
    } else {
      counts.transitions[path[step - 1]][number] += 1.0
    }
  }

  counts
}
