import ./samples { normal, sequence, simulated, transitions }

test "a guess gives every allowed transition a chance" (seed: u32) {
  var rng = random.new(seed)
  sequences = [sequence([1.0])]
  topology = Topology { mode_count: 2, forbidden: Set.of(transitions([(0, 0)])) }
  chain = guess(Dataset(normal(), sequences), topology, 0, edit rng).chain
  expect chain.transitions[0] == [0.0, 1.0]
  expect (chain.initial + chain.transitions[1]).all(chance => chance > 0.0)
}

test "unless it's renumbered, a labeled mode starts from its labeled steps" (seed: u32) {
  var rng = random.new(seed)
  sequences = [sequence([0.0, 10.0], [(0, 2)]), sequence([0.0, 10.0, 20.0], [(2, 0)])]
  dataset = Dataset(normal(), sequences)
  modes = modes_from_runs(dataset, labeled_steps(dataset, 3), edit rng)
  expect modes[0].mean.is_near(20.0, 2.0) and modes[2].mean.is_near(0.0, 2.0)
}

test "most guesses put two modes in different regimes, even if one is rare" {
  var rng = random.new(1), apart = 0
  sequences = [simulated(edit rng, [0.0, 20.0], [[0.99, 0.01], [0.1, 0.9]], 1000)]
  dataset = Dataset(normal(), sequences)
  for _ in 0..100 {
    modes = guess(dataset, Topology { mode_count: 2 }, 0, edit rng).modes
    if (modes[0].mean - modes[1].mean).abs() > 5.0 { apart += 1 }
  }

  expect apart >= 80
}

test "modes that only their labels tell apart are guessed, though they'd collapse without" (
  seed: u32,
) {
  var rng = random.new(seed)
  labels: List<(Size, Size)> = [(0, 0), (1, 0), (2, 0), (3, 1), (4, 1), (5, 1)]
  sequences = [sequence([0.0, 0.0, 9.0, 0.0, 9.0, 9.0], labels)]
  dataset = Dataset(normal(min_deviation: 0.0), sequences)
  modes = guess(dataset, Topology { mode_count: 2 }, 0, edit rng).modes
  expect modes.all(mode => mode.deviation > 0.0)
}
