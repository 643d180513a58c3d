// Helpers for the tests in this folder.

import regimes { Model, Sequence, Watch }
import ./machines { score_poisson }

// The tests give their expected numbers to four places.
pub fn is_about(found: F64?, expected: F64) -> Bool {
  found is some(x) and x.is_near(expected, 1e-4)
}

pub fn are_about(found: [F64], expected: [F64]) -> Bool {
  found.size == expected.size and every at, x in found { is_about(x, expected[at]) }
}

// Returns a watch that has seen these faults. Any labels are for its first steps.
pub fn watching(model: Model<F64>, faults: [Int], labels: [Size] = []) -> Watch<Int, F64> {
  var watch = Watch(model, score_poisson)
  for step, count in faults { watch.observe(count, labels.get(step)) }
  watch
}

// These are the types of a test's generated steps.
pub type SmallMode = Int where 0 <= it <= 2
pub data DrawnStep<Observation: Owned> { observation: Observation, label: SmallMode? }

pub fn sequence_of<Observation: Owned + Copy>(
  steps: [DrawnStep<Observation>],
) -> Sequence<Observation> {
  var sequence = Sequence { observations: steps.map(step => step.observation) }
  for at, step in steps {
    if step.label is some(label) { sequence.labels[at] = label }
  }

  sequence
}
