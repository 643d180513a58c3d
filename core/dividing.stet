// Divides the steps among the modes, by cutting one new part at a time out of the parts so far.
//
// A cut takes whole stretches of time, and is judged by the likelihood of the path that it leaves.
// So it can find stays of any length, even where a single step says next to nothing.
//
// `divide` starts with all the steps in one part, and changes the division in these ways.
// - `with_best_cut` adds a part. It's repeated until there's one for each mode.
// - `with_largest_halved` adds one instead, when no further cut is worth making.
// - `with_parts_traded` comes last. It adds a part by `with_best_cut`, and gives one up by
//   `with_one_part_fewer`, for as long as that's a gain.
//
// Every cut is made by `cut_from_seed`, from some steps that its mode is fitted to. `with_best_cut`
// looks for a good seed in three stages.
// 1. `best_trial_cut` tries the random runs of steps that `trial_runs` picks.
// 2. `refined_cut` uses all the steps that the cut took.
// 3. `widened_cut` adds steps that the cut's mode rules out, one at a time.

import random
import ./logarithms { is_possible }
import ./parts { Part, all_steps, completed, count_moves, fit_part }
import ./training { Dataset }

// A cut is tried from about this many runs of steps, and from at least a few in every part.
const runs_tried = 12
const least_runs_per_part = 3

// From a shorter run, a mode with a spread would shrink onto one reading, and collect its repeats.
const shortest_run = 4.0

// A mode with limits can only grow from its run, which mustn't reach into another mode's stay.
const shortest_run_with_limits = 1.0

// A trial cut's cost for a switch is the logarithm of its run's length, times a caution that's
// drawn from this to 1 more. A low cost lets a rough guess take some steps, and a high one keeps it
// from taking too many.
const least_caution = 0.25

const most_refinements = 4

// A cut with shorter stays than this took scattered steps just for being alike, so refitting a mode
// with a spread would shrink it onto them.
const shortest_refined_stay = 2.0

// Widening a cut ends after this many tries, or sooner if this many in a row fail.
const most_widenings = 100
const most_failed_widenings = 12

// How often widening tries a step, by how many of its two neighbors are in the new part. One with
// the part on both sides is far likelier to belong to it than one at a stay's end.
const weight_by_neighbors = [0.0, 1.0, 8.0]

// A smaller rise in the log-likelihood is just rounding, or luck.
const least_gain = 1.0

// Stands in for the scores of a part that no mode fits, so that any cut from it is a gain.
const unfitted_score = -1e30

// Returns none if the steps can't be divided, or nothing is gained by it.
pub fn divide<Observation: Owned, Parameters: Owned>(
  dataset: Dataset<Observation, Parameters>,
  count: Size,
  edit rng: random.Rng,
) -> List<Part>? {
  whole = Division.fitted(dataset, [all_steps(dataset.observations.size)])
  var division = try whole.with_best_cut(dataset, edit rng)

  // A cut that takes all of another part adds none, so there are spare turns.
  for _ in 0..2 * count {
    if division.parts.size == count { return division.with_parts_traded(dataset, edit rng).parts }
    division =
      division.with_best_cut(dataset, edit rng) else try division.with_largest_halved(dataset)
  }

  none
}

// Every step is in one part, in order, and no part is empty.
type Division {
  parts: List<Part>,
  // Each step's score in the mode of its own part.
  scores: List<F64>,
  // This is for the one path that the parts make, with the chances that suit it best.
  log_likelihood: F64,
}

// A new part, and the division that it leaves.
type Cut {
  part: Part,
  division: Division,
  // What it was charged for each switch into or out of the new part.
  switch_cost: F64,
  // Each step's score in the new part's mode.
  scores: List<F64>,
  // Each step's score in what's left of the part that it was in before.
  rival_scores: List<F64>,
}

fn Division.new(
  take parts: List<Part>,
  take scores: List<F64>,
  begins_sequence: [Bool],
) -> Division {
  parts.retain(part => not part.is_empty())
  counts = count_moves(parts, begins_sequence)
  log_likelihood = scores.sum() + log_chance(counts.initial) + counts.transitions.sum(log_chance)
  Division { parts, scores, log_likelihood }
}

fn Division.fitted<Observation: Owned, Parameters: Owned>(
  dataset: Dataset<Observation, Parameters>,
  take parts: List<Part>,
) -> Division {
  var scores = List.filled(dataset.observations.size, 0.0)
  for part in parts { rescore(dataset, edit scores, part, part) }
  Division(parts, scores, dataset.begins_sequence)
}

// This decides whether to change a division at all, so it asks for more than luck would give.
fn Division.is_clearly_likelier(self, than: Division) -> Bool {
  @log_likelihood > than.log_likelihood + least_gain
}

// Returns the division with the best cut that it finds, or none if that's no likelier than this.
fn Division.with_best_cut<Observation: Owned, Parameters: Owned>(
  self,
  dataset: Dataset<Observation, Parameters>,
  edit rng: random.Rng,
) -> Division? {
  trial = try @best_trial_cut(dataset, edit rng)
  best = @widened_cut(dataset, @refined_cut(dataset, trial), edit rng)
  if best.division.is_clearly_likelier(than: self) { best.division } else { none }
}

// Splits the largest part at its longest break, or else in the middle. That's for a mode that the
// scores don't call for, though what's forbidden may.
fn Division.with_largest_halved<Observation: Owned, Parameters: Owned>(
  self,
  dataset: Dataset<Observation, Parameters>,
) -> Division? {
  var parts = copy @parts
  edit part = parts.max_by(each => each.size) else panic("there's always a part")
  breaks =
    List.filled_by(part.size - 1, at => (part[at + 1] - part[at], min(at, part.size - 2 - at)))
  later = part.split_off(try breaks.find_max_by(each => each) + 1)
  Division.fitted(dataset, parts + [later])
}

// Trades parts for better ones. A part may hold only what the others' limits just left out.
fn Division.with_parts_traded<Observation: Owned, Parameters: Owned>(
  take self,
  dataset: Dataset<Observation, Parameters>,
  edit rng: random.Rng,
) -> Division {
  var division = take self
  for _ in 0..division.parts.size {
    var next = division.with_best_cut(dataset, edit rng) else break
    if next.parts.size > division.parts.size {
      next = next.with_one_part_fewer(dataset, edit rng) else break
    }

    if next.parts.size != division.parts.size or not next.is_clearly_likelier(than: division) {
      break
    }

    division = next
  }

  division
}

// Shares out the steps of the smallest part, or of the one that's fitted worst if that's likelier.
fn Division.with_one_part_fewer<Observation: Owned, Parameters: Owned>(
  self,
  dataset: Dataset<Observation, Parameters>,
  edit rng: random.Rng,
) -> Division? {
  smallest = try @parts.find_min_by(part => part.size)
  worst = try @parts.find_min_by(part => part.sum(step => @scores[step]) / F64(part.size))
  [smallest, worst]
    .filter_map(spare => {
      Division.fitted(
        dataset,
        try completed(dataset, @parts[..spare] + @parts[spare + 1..], edit rng),
      )
    })
    .max_by(each => each.log_likelihood)
}

// Returns the likeliest of the cuts that are seeded by some random runs from each part.
fn Division.best_trial_cut<Observation: Owned, Parameters: Owned>(
  self,
  dataset: Dataset<Observation, Parameters>,
  edit rng: random.Rng,
) -> Cut? {
  caution = least_caution + rng.float()
  var best: Cut? = none
  for run in @trial_runs(dataset, edit rng) {
    cut = @cut_from_seed(dataset, run, @scores, caution * F64(run.size).ln()) else continue
    if best is some(leader) and not cut.is_likelier(than: leader) { continue }
    best = cut
  }

  best
}

// Picks runs of steps from each part, mostly around those that it fits worst. Their lengths are
// spread on a logarithmic scale, from the shortest up to half of the part.
fn Division.trial_runs<Observation: Owned, Parameters: Owned>(
  self,
  dataset: Dataset<Observation, Parameters>,
  edit rng: random.Rng,
) -> List<[Int]> {
  run_count = max(runs_tried / @parts.size, least_runs_per_part)
  probe = fit_part(dataset, [rng.below(@scores.size)])
  has_limits = probe is some(fit) and not fit.scores.all(is_possible)
  shortest = if has_limits { shortest_run_with_limits } else { shortest_run }

  var runs = List<[Int]>()
  for part in @parts {
    scores = part.map(step => @scores[step])
    top = scores.max() else panic("no part is empty")
    shortfalls = scores.map(score => top - score)
    for number in 0..run_count {
      scale = (F64(number) + rng.float()) / F64(run_count)
      ideal = shortest * (F64(part.size) / 2.0 / shortest).pow(scale)
      length = ideal.round().to_int_clamped(1, part.size)
      middle = rng.weighted(shortfalls) else rng.below(part.size)
      start = (middle - length / 2).clamp(0, part.size - length)
      runs.push(part[start..start + length])
    }
  }

  runs
}

// Cuts again from all the steps that a cut took, for as long as that's likelier.
fn Division.refined_cut<Observation: Owned, Parameters: Owned>(
  self,
  dataset: Dataset<Observation, Parameters>,
  take cut: Cut,
) -> Cut {
  for _ in 0..most_refinements {
    stay = mean_stay(cut.part)
    if stay < shortest_refined_stay and cut.scores.all(is_possible) { break }
    next = @cut_from_seed(dataset, cut.part, cut.rival_scores, stay.ln()) else break
    if not next.is_likelier(than: cut) { break }
    cut = next
  }

  cut
}

// A run seldom has a mode's most extreme readings, and refitting can't reach a step that's been
// ruled out. So this tries such steps: first the one that's fitted worst, then those beside the new
// part.
fn Division.widened_cut<Observation: Owned, Parameters: Owned>(
  self,
  dataset: Dataset<Observation, Parameters>,
  take cut: Cut,
  edit rng: random.Rng,
) -> Cut {
  var failures = 0
  for _ in 0..most_widenings {
    step = cut.ruled_out_step(is_worst: failures == 0, edit rng) else break
    seed = (copy cut.part) + [step]
    if @cut_from_seed(dataset, seed, cut.rival_scores, cut.switch_cost) is some(next)
        and next.is_likelier(than: cut) {
      cut = next
      failures = 0
    } else {
      failures += 1
      if failures == most_failed_widenings { break }
    }
  }

  cut
}

// Picks a step that the new part's mode can't produce: the one that's fitted worst, or else a
// random one beside the part.
fn Cut.ruled_out_step(self, is_worst: Bool, edit rng: random.Rng) -> Int? {
  steps = all_steps(@scores.size).filter(step => not is_possible(@scores[step]))
  if is_worst { return steps.min_by(step => @rival_scores[step]) }

  part = Set.of(@part)
  weights =
    steps.map(step => weight_by_neighbors[Int(part.has(step - 1)) + Int(part.has(step + 1))])
  steps[try rng.weighted(weights)]
}

// Fits a mode to the seed, and gives it the stretches where it beats the rival scores.
fn Division.cut_from_seed<Observation: Owned, Parameters: Owned>(
  self,
  dataset: Dataset<Observation, Parameters>,
  seed: [Int],
  rival_scores: [F64],
  switch_cost: F64,
) -> Cut? {
  fit = try fit_part(dataset, seed)
  gains = List.filled_by(rival_scores.size, step => fit.scores[step] - rival_scores[step])
  is_taken = best_stretches(gains, dataset.begins_sequence, switch_cost)
  var taken = Part()
  for step, is_in in is_taken {
    if is_in { taken.push(step) }
  }

  if taken.is_empty() { return none }
  var parts = List<Part>(), left_scores = copy @scores
  for part in @parts {
    left = part.filter(step => not is_taken[step])
    if 0 < left.size < part.size { rescore(dataset, edit left_scores, part, left) }
    parts.push(left)
  }

  var scores = copy left_scores
  for step in taken { scores[step] = fit.scores[step] }
  parts.push(taken)
  Cut {
    part: taken,
    division: Division(parts, scores, dataset.begins_sequence),
    switch_cost,
    scores: fit.scores,
    rival_scores: left_scores,
  }
}

// This needs no margin, since it only picks among cuts of one division, and the winner still has to
// be clearly likelier than not cutting. Small gains also add up, as when a cut widens step by step.
fn Cut.is_likelier(self, than: Cut) -> Bool {
  @division.log_likelihood > than.division.log_likelihood
}

// Scores these steps in the mode that fits the part.
fn rescore<Observation: Owned, Parameters: Owned>(
  dataset: Dataset<Observation, Parameters>,
  edit scores: [F64],
  steps: [Int],
  part: [Int],
) {
  found = fit_part(dataset, part)
  for step in steps {
    scores[step] = if found is some(fit) { fit.scores[step] } else { unfitted_score }
  }
}

// Picks the steps whose gains add up to the most, less a cost for each switch into or out of them
// within a sequence. This is the Viterbi algorithm, for two modes.
fn best_stretches(gains: [F64], begins_sequence: [Bool], switch_cost: F64) -> List<Bool> {
  // A step's lead is how much better the best path up to it is if that step is picked.
  var leads = List<F64>(), lead = 0.0
  for step, gain in gains {
    lead = gain + if begins_sequence[step] { 0.0 } else { lead.clamp(-switch_cost, switch_cost) }
    leads.push(lead)
  }

  var is_picked = List.filled(gains.size, false), needed = 0.0
  for step in reverse 0..gains.size {
    is_picked[step] = leads[step] > needed
    needed = if begins_sequence[step] {
      0.0
    } else if is_picked[step] {
      -switch_cost
    } else {
      switch_cost
    }
  }

  is_picked
}

fn mean_stay(part: [Int]) -> F64 {
  var stays = 1
  for at in 1..part.size {
    if part[at] != part[at - 1] + 1 { stays += 1 }
  }

  F64(part.size) / F64(stays)
}

// Returns the log-likelihood of making these choices, if each has its share as its chance.
fn log_chance(counts: List<F64>) -> F64 {
  total = counts.sum()
  counts.sum(count => if count > 0.0 { count * (count / total).ln() } else { 0.0 })
}
