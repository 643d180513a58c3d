// Helpers for the tests in this folder.

import random
import regimes { Criterion, Model, Options, Sequence, Stopping, Watch }
import ./machines { score_poisson }
import /core/samples { two_regimes }

// The tests give their expected numbers to four places.
pub fn is_about(found: F64?, expected: F64) -> Bool {
  found is some(x) and x.is_near(expected, 1e-4)
}

pub fn are_about(found: [F64], expected: [F64]) -> Bool {
  found.size == expected.size and every at, x in found { is_about(x, expected[at]) }
}

// Returns a watch that has seen these faults. Any labels are for its first steps.
pub fn watching(model: Model<F64>, faults: [Int], labels: [Size] = []) -> Watch<Int, F64> {
  var watch = Watch(model, score_poisson)
  for step, count in faults { watch.observe(count, labels.get(step)) }
  watch
}

// These are the types of a test's generated steps.
pub type SmallMode = Int where 0 <= it <= 2
pub data DrawnStep<Observation: Owned> { observation: Observation, label: SmallMode? }

pub fn sequence_of<Observation: Owned + Copy>(
  steps: [DrawnStep<Observation>],
) -> Sequence<Observation> {
  var sequence = Sequence { observations: steps.map(step => step.observation) }
  for at, step in steps {
    if step.label is some(label) { sequence.labels[at] = label }
  }

  sequence
}

pub fn short_sequences(edit rng: random.Rng) -> List<Sequence<F64>> {
  two_regimes(edit rng, [9, 0, 6], [[0.7, 0.3], [0.3, 0.7]])
}

pub fn random_options(edit rng: random.Rng) -> Options {
  Options {
    starts: 1 + rng.below(6),
    stopping: Stopping { tolerance: 10.0.pow(-4.0 * rng.float()), max_iterations: rng.below(12) },
    criterion: Criterion.all[rng.below(2)],
    min_steps: 1 + rng.below(6),
  }
}
