// Makes a random starting guess, knowing nothing of the observations but how to score and refit.
//
// Refitting to random weights would make every mode nearly the average of the data, and training
// would stall there. So a guess takes the first of these ways that suits it and gives a model.
//
// 1. `from_labels`, if every step is labeled. There's nothing to search for.
// 2. `from_division`, which divides all the steps among the modes. That finds what only a long stay
//    shows, and where a mode's range of readings ends.
// 3. `from_renumbering`, if labels or forbidden transitions make the modes' order matter. It trains
//    briefly without them, and puts what it finds in order.
// 4. `from_runs`, which starts each mode from a few steps.

import random
import ./chain { Chain, Counts, Topology }
import ./dividing
import ./model { Model, Sequence }
import ./numbering { Evidence }
import ./parts {
  Part, all_steps, completed, count_moves, fit_part, parts_of, path_of, weights_for, without_blips,
}
import ./problem { Problem }
import ./training { Dataset, Stopping, train, weights_of }

// Divisions come out much alike, so a few are enough. Runs are better where modes switch often.
const starts_per_division = 4

// This isn't 0, so that a fit with a single start uses runs, which suit most logs and cost less.
// A fit with two starts then tries both.
const first_divided_start = 1

// Only this share of the guesses that could be renumbered are, since some modes can only be told
// apart by their labels or by what's forbidden.
const share_renumbered = 0.5
const warm_up = Stopping { tolerance: 1e-4, max_iterations: 30 }

// Short runs suit modes that switch often, and long ones suit modes that overlap.
const run_lengths = [1, 2, 4, 8, 16, 32]

// In half of the guesses, each mode takes whichever of this many runs explains the most. That helps
// when there are many modes, and hurts when they overlap.
const most_runs_tried = 6

// `number` says which of a fit's starts this is.
pub fn guess<Observation: Owned + Copy, Parameters: Owned + Copy>(
  dataset: Dataset<Observation, Parameters>,
  topology: Topology,
  number: Int,
  edit rng: random.Rng,
) -> Model<Parameters> fails Problem {
  require not dataset.observations.is_empty()

  claim if succeeds { identical(result.chain.topology, topology) }

  labeled = labeled_steps(dataset, topology.mode_count)
  if is_fully_labeled(labeled, dataset.observations.size) {
    from_labels(dataset, topology, labeled, edit rng)
  } else if should_divide(dataset, topology, number)
      and from_division(dataset, topology, labeled, edit rng) is some(model) {
    model
  } else if should_renumber(topology, labeled, edit rng)
      and from_renumbering(dataset, topology, labeled, edit rng) is some(model) {
    model
  } else {
    from_runs(dataset, topology, labeled, edit rng)
  }
}

// Lists the steps that are labeled with each mode.
fn labeled_steps<Observation: Owned, Parameters: Owned>(
  dataset: Dataset<Observation, Parameters>,
  mode_count: Size,
) -> List<Part> {
  var steps = List.filled(mode_count, Part()), offset = 0
  for sequence in dataset.sequences {
    for step, label in sequence.labels { steps[label].push(offset + step) }
    offset += sequence.observations.size
  }

  steps
}

// Every step has a label, and every mode has a step.
fn is_fully_labeled(labeled: [Part], step_count: Size) -> Bool {
  labeled.sum(steps => steps.size) == step_count and not labeled.any(steps => steps.is_empty())
}

// Every start divides if no one mode fits all the steps. Runs are of little use then, since they
// give each step some weight.
fn should_divide<Observation: Owned, Parameters: Owned>(
  dataset: Dataset<Observation, Parameters>,
  topology: Topology,
  number: Int,
) -> Bool {
  topology.mode_count > 1
    and (number % starts_per_division == first_divided_start
      or fit_part(dataset, all_steps(dataset.observations.size)) is none)
}

// Training can't change the modes' order. A random order seldom suits what's forbidden, and a few
// labeled steps may look more like another mode.
fn should_renumber(topology: Topology, labeled: [Part], edit rng: random.Rng) -> Bool {
  has_labels = labeled.any(steps => not steps.is_empty())
  (has_labels or is_restricted(topology)) and rng.chance(share_renumbered)
}

fn is_restricted(topology: Topology) -> Bool {
  topology.forbidden.any(each => max(each.from, each.to) < topology.mode_count)
}

// Refits each mode to its own steps. The others get no weight, since it may not stretch to them.
fn from_labels<Observation: Owned, Parameters: Owned>(
  dataset: Dataset<Observation, Parameters>,
  topology: Topology,
  labeled: [Part],
  edit rng: random.Rng,
) -> Model<Parameters> fails Problem {
  modes = List.filled_by(labeled.size, mode => {
    dataset.refit(mode, weights_for(labeled[mode], dataset.observations.size, elsewhere: 0.0))
  })

  Model { chain: guess_chain(topology, edit rng), modes }
}

// Divides the steps by their scores, and by their labels, and returns the likeliest model. It's
// none if no division gives one that can produce the sequences.
fn from_division<Observation: Owned, Parameters: Owned + Copy>(
  dataset: Dataset<Observation, Parameters>,
  topology: Topology,
  labeled: [Part],
  edit rng: random.Rng,
) -> Model<Parameters>? {
  claim if result is some(model) { identical(model.chain.topology, topology) }

  var divisions = List<List<Part>>()
  if dividing.divide(dataset, topology.mode_count, edit rng) is some(parts) {
    divisions.push(parts)
    if is_restricted(topology) {
      divisions.push(without_blips(parts, dataset.begins_sequence))
    }
  }

  if completed(dataset, labeled, edit rng) is some(parts) { divisions.push(parts) }

  var best: Model<Parameters>? = none, highest = -F64.infinity()
  for parts in divisions {
    model = model_of(dataset, topology, labeled, parts, edit rng) else continue
    estimate = model.estimate(dataset.family, dataset.sequences) catch _ { continue }
    if estimate.log_likelihood > highest {
      highest = estimate.log_likelihood
      best = model
    }
  }

  best
}

// Numbers the parts to suit the labels and what's forbidden, and makes a mode of each.
fn model_of<Observation: Owned, Parameters: Owned + Copy>(
  dataset: Dataset<Observation, Parameters>,
  topology: Topology,
  labeled: [Part],
  regimes: [Part],
  edit rng: random.Rng,
) -> Model<Parameters>? {
  claim if result is some(model) { identical(model.chain.topology, topology) }

  size = topology.mode_count
  regime_at = path_of(regimes)
  misses = labeled.map(steps => {
    List.filled_by(size, regime => F64(steps.count(step => regime_at[step] != regime)))
  })

  evidence = Evidence {
    transitions: count_moves(regimes, dataset.begins_sequence).transitions,
    misses,
  }

  ordered = numbering.arrange(topology, evidence, edit rng).map(regime => regimes[regime])
  parts = parts_of(path_of(ordered), labeled)
  var modes = List<Parameters>()
  for part in parts { modes.push((try fit_part(dataset, part)).parameters) }

  // The stays start out as long as the parts' are, and every allowed transition gets some chance.
  moves = count_moves(parts, dataset.begins_sequence).transitions
  transitions = moves.map(row => row.map(count => count + 1.0 / F64(size)))
  chain = Chain.from_counts(topology, Counts { initial: List.filled(size, 1.0), transitions })
  Model { chain, modes }
}

// Returns none if that fails. A mode can collapse just for want of its labels, which is no reason
// to lose the start.
fn from_renumbering<Observation: Owned + Copy, Parameters: Owned + Copy>(
  dataset: Dataset<Observation, Parameters>,
  topology: Topology,
  labeled: [Part],
  edit rng: random.Rng,
) -> Model<Parameters>? {
  modes = renumbered_modes(dataset, topology, labeled, edit rng) catch _ { return none }
  Model { chain: guess_chain(topology, edit rng), modes }
}

// Trains briefly with no labels and nothing forbidden, and numbers what that finds to suit them.
fn renumbered_modes<Observation: Owned + Copy, Parameters: Owned + Copy>(
  dataset: Dataset<Observation, Parameters>,
  topology: Topology,
  labeled: [Part],
  edit rng: random.Rng,
) -> List<Parameters> fails Problem {
  mode_count = topology.mode_count
  sequences = dataset.sequences.map(sequence => Sequence { observations: sequence.observations })
  unlabeled = Dataset(dataset.family, sequences)
  modes = modes_from_runs(unlabeled, List.filled(mode_count, Part()), edit rng)
  free = train(unlabeled, Model { chain: Chain.even(Topology { mode_count }), modes }, warm_up)
  estimate = free.model.estimate(dataset.family, sequences)

  weights = List.filled_by(mode_count, regime => weights_of(estimate, regime))
  misses = labeled.map(steps => weights.map(in_regime => steps.sum(step => 1.0 - in_regime[step])))
  evidence = Evidence { transitions: estimate.counts.transitions, misses }
  regimes = numbering.arrange(topology, evidence, edit rng)

  // A label or what's forbidden may force a mode onto steps that it had ruled out, so each gets
  // some weight.
  List.filled_by(mode_count, mode => {
    dataset.refit(mode, weights[regimes[mode]].map(weight => max(weight, 1e-8)))
  })
}

fn from_runs<Observation: Owned, Parameters: Owned + Copy>(
  dataset: Dataset<Observation, Parameters>,
  topology: Topology,
  labeled: [Part],
  edit rng: random.Rng,
) -> Model<Parameters> fails Problem {
  modes = modes_from_runs(dataset, labeled, edit rng)
  Model { chain: guess_chain(topology, edit rng), modes }
}

// Starts each mode from the steps that are labeled with it, or else from a short run. As in
// k-means++, a run is likelier to be picked where the modes so far fit badly.
fn modes_from_runs<Observation: Owned, Parameters: Owned + Copy>(
  dataset: Dataset<Observation, Parameters>,
  labeled: [Part],
  edit rng: random.Rng,
) -> List<Parameters> fails Problem {
  size = dataset.observations.size
  run_length = run_lengths[rng.below(run_lengths.size)]
  runs_tried = if rng.chance(0.5) { most_runs_tried } else { 1 }

  // The steps outside a mode's own get a little weight, so that it doesn't rule their observations
  // out. Together they have up to this many times as much as its own.
  background = 10.0.pow(-1.0 - 7.0 * rng.float().powi(2))

  var order = List.filled_by(labeled.size, mode => mode)
  rng.shuffle(edit order)
  order.sort_by(mode => labeled[mode].is_empty())

  // A step's shortfall is how much worse the modes so far score it than one fitted to all the data.
  pooled = dataset.refit(order[0], List.filled(size, 1.0))
  pooled_scores = dataset.observations.map(observation => dataset.family.score(pooled, observation))
  var shortfalls = List.filled(size, F64.infinity()), modes = List.filled(labeled.size, pooled)
  for mode in order {
    choices: List<Part> = if labeled[mode].is_empty() {
      List.filled_by(runs_tried, _ => pick_run(shortfalls, run_length, edit rng))
    } else {
      [labeled[mode]]
    }

    candidates = choices.map(steps => {
      elsewhere = background * F64(steps.size) / F64(size)
      dataset.refit(mode, weights_for(steps, size, elsewhere))
    })

    remaining = candidates.map(candidate => {
      List.filled_by(size, step => {
        score = dataset.family.score(candidate, dataset.observations[step])
        min(shortfalls[step], pooled_scores[step] - score)
      })
    })

    best = remaining.find_min_by(each => each.sum()) else panic("there's always a candidate")
    modes[mode] = candidates[best]
    shortfalls = remaining[best]
  }

  modes
}

// Any step is as good as another if no mode has been placed yet, or none falls short.
fn pick_run(shortfalls: [F64], length: Int, edit rng: random.Rng) -> Part {
  middle = rng.weighted(shortfalls) else rng.below(shortfalls.size)
  start = max(middle - length / 2, 0)
  List.filled_by(min(length, shortfalls.size - start), offset => start + offset)
}

// Every allowed transition gets some chance, since training can never raise one from 0.
fn guess_chain(topology: Topology, edit rng: random.Rng) -> Chain {
  size = topology.mode_count
  stickiness = 10.0 * F64(size) * rng.float().powi(3)
  transitions = List.filled_by(size, from => {
    List.filled_by(size, to => 1.0 + if from == to { stickiness } else { rng.float() })
  })

  Chain.from_counts(topology, Counts { initial: List.filled(size, 1.0), transitions })
}
