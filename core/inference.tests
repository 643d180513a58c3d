import random
import ./all_paths { Exact, are_near }
import ./chain { Topology, Transition }
import ./samples { random_chain, random_score, transitions }

fn random_labels(steps: Size, modes: Size, edit rng: random.Rng) -> Labels {
  var labels = Labels()
  for step in 0..steps {
    if rng.chance(0.2) { labels[step] = rng.below(modes) }
  }

  labels
}

// Returns what weighing every path gives, or none if no path is possible.
fn expect_agreement(chain: Chain, scores: [List<F64>], labels: Labels) -> Exact? {
  modes = chain.initial.size
  var counts = Counts.zero(modes)
  exact = all_paths.weigh(chain.initial, chain.transitions, scores, labels) else {
    expect infer(chain, scores, labels, 0, edit counts) fails :impossible(_)
    return none
  }

  found = infer(chain, scores, labels, 0, edit counts)
  expect found.log_likelihood.is_near(exact.log_likelihood, 1e-9)
  expect are_near(found.probabilities, exact.probabilities)
  expect are_near(counts.transitions, exact.transitions)
  expect are_near([counts.initial], [exact.probabilities.first() else List.filled(modes, 0.0)])
  exact
}

test "inference agrees with weighing every path" {
  var rng = random.new(1), possible = 0
  for _ in 0..3000 {
    chain = random_chain(edit rng)
    modes = chain.initial.size
    scores = List.filled_by(rng.below(7), _ => List.filled_by(modes, _ => random_score(edit rng)))
    labels = random_labels(scores.size, modes, edit rng)
    if expect_agreement(chain, scores, labels) is not none { possible += 1 }
  }

  expect 2000 < possible < 2900
}

// One choice has nearly all of the chance, and each of the others has `rare` or none.
fn lopsided(modes: Size, rare: F64, edit rng: random.Rng) -> List<F64> {
  usual = rng.below(modes)
  List.filled_by(modes, mode => if mode == usual {
    1.0
  } else if rng.chance(0.8) {
    rare
  } else {
    0.0
  })
}

test "a start or a transition counts for just its chance, down to the smallest float" {
  var rng = random.new(1)
  rare = each(1e-3, 1e-20, 1e-60, 1e-110, 1e-199, 1e-201, 1e-300, 1e-310, F64.from_bits(1))
  var rare_starts = 0, rare_transitions = 0
  for _ in 0..300 {
    modes = 2 + rng.below(2)
    counts = Counts {
      initial: lopsided(modes, rare, edit rng),
      transitions: List.filled_by(modes, _ => lopsided(modes, rare, edit rng)),
    }

    // A step's scores can fall short of making up for a rare chance, match it or outweigh it.
    scores = List.filled_by(1 + rng.below(4), _ => {
      List.filled_by(modes, _ => F64(rng.below(3)) * rare.ln() + rng.normal())
    })

    chain = Chain.from_counts(Topology { mode_count: modes }, counts)
    exact =
      expect_agreement(chain, scores, random_labels(scores.size, modes, edit rng)) else continue
    for from in 0..modes {
      if counts.initial[from] == rare and exact.probabilities[0][from] > 0.1 { rare_starts += 1 }
      for to, count in exact.transitions[from] {
        if counts.transitions[from][to] == rare and count > 0.1 { rare_transitions += 1 }
      }
    }
  }

  expect rare_starts >= 50 and rare_transitions >= 50
}

// Weighs the paths that have the best possible score at the outlier, since the others count for
// nothing beside them. That score is left out, so that it can't round the rest away.
fn weigh_around(chain: Chain, scores: [List<F64>], labels: Labels, outlier: Int) -> Exact? {
  for level in scores[outlier].sorted().reversed() {
    var plain = copy scores
    plain[outlier] =
      scores[outlier].map(score => if score == level { 0.0 } else { -F64.infinity() })
    if all_paths.weigh(chain.initial, chain.transitions, plain, labels) is some(exact) {
      return Exact { ..exact, log_likelihood: exact.log_likelihood + level }
    }
  }

  none
}

test "one outlier blurs nothing, whichever modes it suits and however vast its scores are" {
  var rng = random.new(1), overruled = 0
  for _ in 0..3000 {
    chain = random_chain(edit rng)
    modes = chain.initial.size
    var scores =
      List.filled_by(1 + rng.below(6), _ => List.filled_by(modes, _ => random_score(edit rng)))
    labels = random_labels(scores.size, modes, edit rng)
    var counts = Counts.zero(modes)
    outlier = rng.below(scores.size)
    gap = 10.0.powi(6 + rng.below(40))
    scores[outlier] = List.filled_by(modes, _ => -gap * F64(rng.below(3)))
    exact = weigh_around(chain, scores, labels, outlier) else continue

    found = infer(chain, scores, labels, 0, edit counts)
    expect are_near(found.probabilities, exact.probabilities)
    expect are_near(counts.transitions, exact.transitions)
    rounding = 1e-9 + 1e-14 * exact.log_likelihood.abs()
    expect found.log_likelihood.is_near(exact.log_likelihood, rounding)

    suited = scores[outlier].find_max_by(score => score) else panic("there's always a mode")
    if exact.probabilities[outlier][suited] == 0.0 { overruled += 1 }
  }

  expect overruled >= 300
}

test "outliers that disagree leave the probabilities exact to about 30 digits of their scores" {
  var counts = Counts.zero(3)
  gap = 10.0.powi(each(6..=28))

  // Mode 2 can be neither entered nor left. Two outliers suit it, and a third overrules it.
  forbidden = Set.of(transitions([(0, 2), (1, 2), (2, 0), (2, 1)]))
  chain = Chain.even(Topology { mode_count: 3, forbidden })
  scores: List<List<F64>> = [
    [-gap, -gap, 0.0],
    [0.3.ln(), 0.7.ln(), 0.0],
    [-gap / 3.0, -gap / 3.0, 0.0],
    [0.0, 0.0, -2.0 * gap],
  ]
  found = infer(chain, scores, Map(), 0, edit counts)
  expect found.probabilities[1][0].is_near(0.3, 1e-15 + 1e-30 * gap)
  expect found.probabilities[1][1].is_near(0.7, 1e-15 + 1e-30 * gap)
}

fn one_way() -> Chain {
  Chain.even(Topology { mode_count: 2, forbidden: Set.of([Transition { from: 1, to: 0 }]) })
}

test "a late label revives a mode that had become too unlikely for a float" {
  var counts = Counts.zero(2)
  scores = List.filled(5000, [-50.0, 0.0].list())
  found = infer(one_way(), scores, Map.of_pairs([(4999, 0)]), 0, edit counts)
  expect found.probabilities.all(row => row == [1.0, 0.0])
  expect found.log_likelihood.is_near(5000.0 * (0.5.ln() - 50.0), 1e-6)
  expect are_near(counts.transitions, [[4999.0, 0.0], [0.0, 0.0]])
}

test "an outlier that all modes score alike says nothing about the mode" {
  var counts = Counts.zero(2)
  found = infer(one_way(), [[0.0, 0.0], [-1e30, -1e30]], Map(), 0, edit counts)
  expect are_near(found.probabilities, [[0.5, 0.5], [0.25, 0.75]])
}

test "an outlier says nothing if the only mode that suits it can't be reached" {
  var counts = Counts.zero(3)
  topology = Topology { mode_count: 3, forbidden: Set.of([Transition { from: 1, to: 0 }]) }
  chances: List<F64> = [0.0, 0.9, 0.1]
  chain =
    Chain.from_counts(topology, Counts { initial: chances, transitions: List.filled(3, chances) })
  scores = List.filled(2, [-1e20, -1e30, -1e30].list())
  found = infer(chain, scores, Map(), 0, edit counts)
  expect are_near(found.probabilities, [chances, chances])
}

test "labels that need a forbidden transition are refused" {
  var counts = Counts.zero(2)
  scores = List.filled(4, [0.0, 0.0].list())
  labels: Labels = Map.of_pairs([(0, 1), (2, 0)])
  expect infer(one_way(), scores, labels, 7, edit counts) fails :impossible(Position {
    sequence: 7,
    step: 2,
  })
}

test "scores that add up to infinity are refused" {
  var counts = Counts.zero(2)
  scores = List.filled(2, List.filled(2, each(1e308, -1e308)))
  expect infer(one_way(), scores, Map(), 0, edit counts) fails :overflow(_)
}

test "however wild the scores are, the counts are numbers that add up to the steps" {
  var rng = random.new(1), accepted = 0
  for _ in 0..3000 {
    chain = random_chain(edit rng)
    modes = chain.initial.size
    scores = List.filled_by(1 + rng.below(6), _ => {
      List.filled_by(modes, _ => F64(rng.below(3) - 1) * [1e3, 1e17, 1e150, 1e308][rng.below(4)])
    })

    var counts = Counts.zero(modes)
    _ = infer(chain, scores, random_labels(scores.size, modes, edit rng), 0, edit counts) catch _ {
      continue
    }

    all = counts.initial + counts.transitions.flat_map(row => row)
    expect all.all(count => count >= 0.0) and all.sum().is_near(F64(scores.size), 1e-9)
    accepted += 1
  }

  expect accepted >= 1500
}
