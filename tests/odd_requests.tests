// Tries the package as a user sees it, on tiny and odd requests. The observations are symbols, some
// of them missing, and a mode can rule a symbol out altogether.

import random
import regimes { Family, Options, Sequence, Stopping, Transition }
import ./helpers { DrawnStep, SmallMode, sequence_of }
import /core/all_paths { are_near }

type Symbol = rest | walk | run
type Step = DrawnStep<Symbol?>

fn score(chances: List<F64>, observation: Symbol?) -> F64 {
  if observation is some(symbol) { chances[Int(symbol)].ln() } else { 0.0 }
}

fn refit(observations: [Symbol?], weights: [F64]) -> List<F64>? {
  var counts = List.filled(3, 0.0)
  for at, observation in observations {
    if observation is some(symbol) { counts[Int(symbol)] += weights[at] }
  }

  total = counts.sum()
  counts.map(count => if total == 0.0 { 1.0 / 3.0 } else { count / total })
}

// Says whether every mode has a successor, and every sequence has a path through its labels.
fn can_be_met(sequences: [Sequence<Symbol?>], forbidden: [Transition]) -> Bool {
  allowed = List.filled_by(3, from => {
    List.filled_by(3, to => if forbidden.has(Transition { from, to }) { 0.0 } else { 1.0 })
  })

  allowed.all(row => row.has(1.0)) and sequences.all(sequence => {
    scores = List.filled(sequence.observations.size, List.filled(3, 0.0))
    all_paths.weigh([1.0; 3], allowed, scores, sequence.labels) is not none
  })
}

test "a request is fitted just when it can be met, and the fit keeps the rules" (
  runs: [[Step]],
  pairs: [(SmallMode, SmallMode)],
  seed: u32,
) {
  var rng = random.new(seed)
  family = Family { score, refit, parameter_count: 2 }
  sequences = runs.first_items(3).map(run => sequence_of(run.first_items(5)))
  forbidden = pairs.map(((from, to)) => Transition { from, to })
  options = Options { starts: 2, stopping: Stopping { max_iterations: 30 } }
  has_steps = sequences.any(sequence => not sequence.observations.is_empty())
  fit = regimes.fit(family, sequences, 3, edit rng, forbidden, options) catch _ {
    expect not (has_steps and can_be_met(sequences, forbidden))
    return
  }

  expect has_steps and can_be_met(sequences, forbidden)
  expect fit.failed_starts == []

  chain = fit.model.chain
  for move in forbidden { expect chain.transitions[move.from][move.to] == 0.0 }
  for row in chain.transitions + [chain.initial] { expect row.sum().is_near(1.0, 1e-12) }

  var log_likelihood = 0.0, gaps = 0
  for number, sequence in sequences {
    scores = sequence.observations.map(seen => fit.model.modes.map(mode => score(mode, seen)))
    exact = all_paths.weigh(chain.initial, chain.transitions, scores, sequence.labels)
      else panic("the fitted model rules out its own data")

    expect are_near(fit.probabilities[number], exact.probabilities)
    for step, label in sequence.labels { expect fit.probabilities[number][step][label] == 1.0 }
    log_likelihood += exact.log_likelihood
    gaps += max(scores.size - 1, 0)
  }

  expect fit.rating.log_likelihood.is_near(log_likelihood, 1e-9)
  expect fit.counts.transitions.sum(row => row.sum()).is_near(F64(gaps), 1e-9)

  likeliest = fit.probabilities.flat_map(rows => rows.map(row => regimes.likeliest_mode(row)))
  expect fit.rating.uses_every_mode == (Set.of(likeliest).size == 3)
}

test "the model for new sequences follows its rule, and refuses only what's forbidden" (
  runs: [[Step]],
  pairs: [(SmallMode, SmallMode)],
  seed: u32,
  max_iterations: u8,
) {
  var rng = random.new(seed)
  family = Family { score, refit, parameter_count: 2 }
  sequences = runs.first_items(3).map(run => sequence_of(run.first_items(5)))
  forbidden = pairs.first_items(3).map(((from, to)) => Transition { from, to })
  options = Options { starts: 2, stopping: Stopping { max_iterations } }

  // The test above checks which requests are refused.
  found = regimes.compare(family, sequences, [1, 2, 3], edit rng, forbidden, options) catch _ {
    return
  }

  all_starts = F64(sequences.count(sequence => not sequence.observations.is_empty()))
  for fit in found.fits {
    model = fit.model_for_new_sequences()
    expect model.modes == fit.model.modes
    modes = List.filled_by(model.modes.size, mode => Size(mode))
    for from in modes {
      start = (fit.counts.initial[from] + 1.0 / F64(modes.size)) / (all_starts + 1.0)
      expect model.chain.initial[from].is_near(start, 1e-12)

      counts = fit.counts.transitions[from]
      allowed = modes.filter(to => not forbidden.has(Transition { from, to }))
      for to in modes {
        // With both observations missing, only the chances can rule these labels out.
        move = [sequence_of([from, to].map(label => Step { observation: none, label }))]
        if allowed.has(to) {
          chance = (counts[to] + 1.0 / F64(allowed.size)) / (counts.sum() + 1.0)
          expect model.chain.transitions[from][to].is_near(chance, 1e-12)
          expect model.estimate(family, move).log_likelihood.is_near((start * chance).ln(), 1e-9)
        } else {
          expect model.chain.transitions[from][to] == 0.0
          expect model.estimate(family, move) fails :impossible(_)
        }
      }
    }
  }
}
