fn forbidding(mode_count: ModeCount, pairs: [(Mode, Mode)]) -> Topology {
  Topology { mode_count, forbidden: Set.of(pairs.map(((from, to)) => Transition { from, to })) }
}

test "chances are in proportion to the counts" {
  counts = Counts { initial: [1.0, 3.0], transitions: [[9.0, 1.0], [2.0, 2.0]] }
  chain = Chain.from_counts(Topology { mode_count: 2 }, counts)
  expect chain.initial == [0.25, 0.75]
  expect chain.transitions == [[0.9, 0.1], [0.5, 0.5]]
  expect chain.typical_stay(0) == 10.0 and chain.typical_stay(1) == 2.0
}

test "a forbidden transition gets nothing, even if it was counted" {
  counts = Counts { initial: [1.0, 1.0], transitions: [[9.0, 1.0], [2.0, 2.0]] }
  chain = Chain.from_counts(forbidding(2, [(0, 0), (1, 0)]), counts)
  expect chain.transitions == [[0.0, 1.0], [0.0, 1.0]]
  expect chain.typical_stay(0) == 1.0 and chain.typical_stay(1) is none
}

test "with no counts, all that's allowed is equally likely" {
  chain = Chain.even(forbidding(3, [(0, 1)]))
  expect chain.transitions[0] == [0.5, 0.0, 0.5]
}

test "a very rare exit still ends a stay" {
  counts = Counts { initial: [1.0, 1.0], transitions: [[1.0, 1e-20], [1.0, 1.0]] }
  expect Chain.from_counts(Topology { mode_count: 2 }, counts).typical_stay(0) == 1e20
}

test "only allowed transitions are parameters" {
  expect Topology { mode_count: 1 }.parameter_count() == 0
  expect Topology { mode_count: 3 }.parameter_count() == 8
  expect forbidding(3, [(0, 2), (2, 0), (0, 2), (0, 7)]).parameter_count() == 6
}

expect forbidding(2, [(1, 0), (1, 1)]).dead_end() == 1
expect forbidding(2, [(0, 0), (1, 1)]).dead_end() is none
