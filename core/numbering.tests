import ./chain { Counts, Transition }
import /tests/machines { only_onward }

// The regimes follow one another in the order 3, 0, 2, 1, and no step is labeled.
fn in_a_line() -> Evidence {
  zeros = Counts.zero(4).transitions
  var evidence = Evidence { transitions: zeros, misses: zeros }
  for (from, to) in [(3, 0), (0, 2), (2, 1)] { evidence.transitions[from][to] = 5.0 }
  evidence
}

test "regimes are numbered in the order that's allowed" {
  var rng = random.new(each(0..10))
  topology = Topology { mode_count: 4, forbidden: Set.of(only_onward(4)) }
  expect arrange(topology, in_a_line(), edit rng) == [3, 0, 2, 1]
}

test "a mode gets the regime of its labeled steps, if they outnumber the transitions" (seed: u32) {
  var rng = random.new(seed), evidence = in_a_line()
  evidence.misses[1] = [16.0, 0.0, 16.0, 16.0]
  topology = Topology { mode_count: 4, forbidden: Set.of(only_onward(4)) }
  regimes = arrange(topology, evidence, edit rng)
  expect regimes[1] == 1 and regimes.sorted() == [0, 1, 2, 3]
}

test "one doubtful label doesn't upset the order that's allowed" {
  var rng = random.new(each(0..10)), evidence = in_a_line()
  evidence.misses[1] = [0.9, 0.1, 1.0, 1.0]
  topology = Topology { mode_count: 4, forbidden: Set.of(only_onward(4)) }
  expect arrange(topology, evidence, edit rng) == [3, 0, 2, 1]
}

type Layout = next_only | may_skip_one | never_back | in_a_ring | back_and_forth

fn Layout.allows(self, from: Int, to: Int, count: Int) -> Bool {
  match self {
    :next_only => 0 <= to - from <= 1
    :may_skip_one => 0 <= to - from <= 2
    :never_back => from <= to
    :in_a_ring => (to - from).floor_mod(count) <= 1
    :back_and_forth => (to - from).abs() <= 1
  }
}

test "stages get an order that needs nothing forbidden, however they or the modes are numbered" {
  var rng = random.new(each(0..4))
  layout = each(Layout.all)
  count = each(5, 12, 20)
  var modes = List.filled_by(count, stage => Size(stage)), regimes = copy modes
  rng.shuffle(edit modes)
  rng.shuffle(edit regimes)

  zeros = Counts.zero(count).transitions
  var topology = Topology { mode_count: count }
  var evidence = Evidence { transitions: zeros, misses: zeros }
  for from in 0..count {
    for to in 0..count {
      if not layout.allows(from, to, count) {
        topology.forbidden.add(Transition { from: modes[from], to: modes[to] })
      } else if (to - from).abs() <= 1 {
        evidence.transitions[regimes[from]][regimes[to]] = F64(1 + rng.below(3))
      }
    }
  }

  found = arrange(topology, evidence, edit rng)
  expect found.sorted() == regimes.sorted()
  for move in topology.forbidden {
    expect evidence.transitions[found[move.from]][found[move.to]] == 0.0
  }
}
