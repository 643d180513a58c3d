import ./chain { Counts }
import ./samples { only_onward }

// The regimes follow one another in the order 3, 0, 2, 1, and no step is labeled.
fn in_a_line() -> Evidence {
  zeros = Counts.zero(4).transitions
  var evidence = Evidence { transitions: zeros, misses: zeros }
  for (from, to) in [(3, 0), (0, 2), (2, 1)] { evidence.transitions[from][to] = 5.0 }
  evidence
}

test "regimes are numbered in the order that's allowed" {
  var rng = random.new(each(0..10))
  topology = Topology { mode_count: 4, forbidden: Set.of(only_onward(4)) }
  expect arrange(topology, in_a_line(), edit rng) == [3, 0, 2, 1]
}

test "a mode gets the regime of its labeled steps, if they outnumber the transitions" (seed: u32) {
  var rng = random.new(seed), evidence = in_a_line()
  evidence.misses[1] = [16.0, 0.0, 16.0, 16.0]
  topology = Topology { mode_count: 4, forbidden: Set.of(only_onward(4)) }
  regimes = arrange(topology, evidence, edit rng)
  expect regimes[1] == 1 and regimes.sorted() == [0, 1, 2, 3]
}

test "one doubtful label doesn't upset the order that's allowed" {
  var rng = random.new(each(0..10)), evidence = in_a_line()
  evidence.misses[1] = [0.9, 0.1, 1.0, 1.0]
  topology = Topology { mode_count: 4, forbidden: Set.of(only_onward(4)) }
  expect arrange(topology, evidence, edit rng) == [3, 0, 2, 1]
}
