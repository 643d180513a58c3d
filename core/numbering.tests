import ./chain { Counts }
import ./samples { only_onward }

// The regimes follow one another in the order 3, 0, 2, 1.
fn counts_in_a_line() -> List<List<F64>> {
  var counts = Counts.zero(4).transitions
  for (from, to) in [(3, 0), (0, 2), (2, 1)] { counts[from][to] = 5.0 }
  counts
}

test "regimes are numbered in the order that's allowed" {
  var rng = random.new(each(0..10))
  topology = Topology { mode_count: 4, forbidden: Set.of(only_onward(4)) }
  expect arrange(topology, counts_in_a_line(), [0, 1, 2, 3], edit rng) == [3, 0, 2, 1]
}

test "a mode that isn't movable keeps its regime" (seed: u32) {
  var rng = random.new(seed)
  topology = Topology { mode_count: 4, forbidden: Set.of(only_onward(4)) }
  regimes = arrange(topology, counts_in_a_line(), [0, 2, 3], edit rng)
  expect regimes[1] == 1 and regimes.sorted() == [0, 1, 2, 3]
}
