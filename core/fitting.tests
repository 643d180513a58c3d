import ./chain { Chain }
import ./samples { Normal, normal }
import /tests/machines { only_onward }

// Some sequences, the mode behind each of their steps, and the model that made them.
data Simulation { sequences: List<Sequence<F64>>, paths: List<List<Size>>, truth: Model<Normal> }

// The modes overlap, so a step can look more like a neighboring mode than its own.
fn simulation(topology: Topology, edit rng: random.Rng) -> Simulation {
  size = topology.mode_count
  transitions =
    List.filled_by(size, from => List.filled_by(size, to => if from == to { 15.0 } else { 1.0 }))
  chain = Chain.from_counts(topology, Counts { initial: List.filled(size, 1.0), transitions })
  var modes = List.filled_by(size, mode => Normal { mean: 2.5 * F64(mode) })
  rng.shuffle(edit modes)

  paths = List.filled_by(4, _ => walk(chain, 50, edit rng))
  sequences =
    paths.map(path => Sequence { observations: path.map(mode => modes[mode].mean + rng.normal()) })

  Simulation { sequences, paths, truth: Model { chain, modes } }
}

fn walk(chain: Chain, steps: Size, edit rng: random.Rng) -> List<Size> {
  var path: List<Size> = [0]
  for step in 1..steps {
    path.push(rng.weighted(chain.transitions[path[step - 1]]) else panic("every row has a chance"))
  }

  path
}

type Pick = any_step | highest | lowest

// Gives one of the mode's steps its true label, if the mode has any.
fn Simulation.label(edit self, mode: Size, pick: Pick, edit rng: random.Rng) {
  var steps = List<(Size, Size)>()
  for number, path in @paths {
    for step, actual in path {
      if actual == mode { steps.push((number, step)) }
    }
  }

  steps.sort_by(((number, step)) => @sequences[number].observations[step])
  if steps.is_empty() { return }
  (number, step) = match pick {
    :any_step => steps[rng.below(steps.size)]
    :highest => steps[steps.size - 1]
    :lowest => steps[0]
  }

  @sequences[number].labels[step] = mode
}

test "whichever steps get true labels, a fit is as likely as one that's trained from the truth" {
  var rng = random.new(each(0..10))
  mode_count = each(2, 3)
  forbidden = if each(false, true) { only_onward(mode_count) } else { [] }
  topology = Topology { mode_count, forbidden: Set.of(forbidden) }
  var known = simulation(topology, edit rng)
  for mode in 0..mode_count {
    if rng.chance(0.8) { known.label(mode, Pick.all[rng.below(3)], edit rng) }
  }

  dataset = Dataset(normal(), known.sequences)
  trained = train(dataset, known.truth, Stopping {}).model
  target = trained.estimate(normal(), known.sequences).log_likelihood

  // Training stops a little short of a peak, and not at the same place each time.
  expect fit(dataset, topology, rng.next(), Options {}).rating.log_likelihood >= target - 0.1
}
