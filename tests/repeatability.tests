// Checks that an answer depends on just the request and the random numbers. test/large.sh checks
// that it doesn't depend on the number of cores.

import random
import regimes { Options }
import /core/samples { normal, sequence, transitions, two_regimes }

test "the same random numbers give the same fit, and others give other starts" {
  var rng = random.new(1), first = random.new(2), second = random.new(2)
  sequences = two_regimes(edit rng, [50, 50])
  found = regimes.fit(normal(), sequences, 2, edit first)
  expect regimes.fit(normal(), sequences, 2, edit second) == found
  expect regimes.fit(normal(), sequences, 2, edit second).starts != found.starts
}

test "a fit and a comparison each draw just one random number" {
  var fitted = random.new(1), compared = random.new(1), plain = random.new(1)
  sequences = [sequence([0.0, 1.0, 9.0])]
  _ = regimes.fit(normal(), sequences, 2, edit fitted)
  _ = regimes.compare(normal(), sequences, [1, 2], edit compared)
  _ = plain.next()
  second = plain.next()
  expect fitted.next() == second and compared.next() == second
}

test "the order of the labels and of the forbidden transitions changes nothing" (seed: u32) {
  var first = random.new(seed), second = random.new(seed)
  observations = [0.0, 1.0, 9.0, 8.0, 4.0, 5.0, 0.5]
  labels: List<(Size, Size)> = [(0, 0), (2, 1), (3, 1), (6, 0)]
  forbidden = transitions([(0, 2), (1, 0), (2, 1)])
  options = Options { starts: 3 }
  found = regimes.fit(normal(), [sequence(observations, labels)], 3, edit first, forbidden, options)
  reordered = [sequence(observations, labels.reversed())]
  expect regimes.fit(normal(), reordered, 3, edit second, forbidden.reversed() + forbidden, options)
    == found
}
