// Follows one sequence as it happens. This is the forward half of inference, one step at a time.

import ./chain { Chain, Mode, Transition }
import ./inference { is_certain }
import ./logarithms { Precise, exact_sum, log_arrival }
import ./looking_ahead { Horizon, are_chances, has_path, is_set, members }
import ./model { Model, check_scores }
import ./problem { Position, Problem }
import ./trail { Trail, best_into }
import ./waiting

// What a watch makes of one step, with no hindsight.
pub data Step {
  // `probabilities[mode]` is the chance of that mode, given the steps up to this one.
  probabilities: List<F64>,
  // This step's own part of the log-likelihood. A wild reading's is far below the usual.
  log_likelihood: F64,
}

pub type Watch<Observation, Parameters: Owned> {
  model: Model<Parameters>,
  score: fn(Parameters, Observation) -> F64,
  pub readonly steps: Size,
  // The natural logarithm of the likelihood of the observations and labels so far.
  pub readonly log_likelihood: F64,
  pub readonly latest: Step?,
  // The logarithm of each mode's chance at the next step. A chance can fall below the smallest
  // float, and its mode still turn out to be right.
  log_chances: List<Precise>,
  // The best trail to each mode at the next step, or none if no path leads there.
  trails: List<Trail?>,
}
  // All that a watch keeps has one item for each mode, however many steps it has taken.
  claim @log_chances.size == @model.modes.size and @trails.size == @model.modes.size
  claim if @latest is some(step) { step.probabilities.size == @model.modes.size }
  claim (@latest is none) == (@steps == 0)
  claim @log_likelihood.is_finite()

pub spec fn Watch.chain(self) -> Chain { @model.chain }

// Some path through the steps so far goes on to this mode.
pub spec fn Watch.may_be_next(self, mode: Int) -> Bool {
  0 <= mode < @trails.size and @trails[mode] is not none
}

// This is the earlier watch after one more step. The step keeps its label, and has no probability
// for a mode that no path led to. No path goes on from it by a forbidden transition.
pub spec fn Watch.follows(self, earlier: Watch<Observation, Parameters>, label: Mode?) -> Bool {
  size = earlier.model.modes.size
  identical(@model, earlier.model)
    and @steps == earlier.steps + 1
    and @latest is some(step)
    and (if label is some(mode) { is_certain(step.probabilities, mode) })
    and every mode, chance in step.probabilities { chance == 0.0 or earlier.may_be_next(mode) }
    and every to in 0..size {
      if @may_be_next(to) {
        any from in 0..size {
          earlier.may_be_next(from)
            and (label else from) == from
            and not @model.chain.topology.forbidden.has(Transition { from, to })
        }
      }
    }
}

// Starts a watch on one sequence. `score` is a function like a Family's.
pub fn Watch.new(
  take model: Model<Parameters>,
  take score: fn(Parameters, Observation) -> F64,
) -> Watch<Observation, Parameters> {
  claim identical(result.chain(), (old model).chain)
  claim result.steps == 0 and result.log_likelihood == 0.0
  claim every mode, chance in result.chain().initial { result.may_be_next(mode) == (chance > 0.0) }

  log_chances = model.chain.initial.map(chance => Precise { rounded: chance.ln() })
  trails: List<Trail?> =
    model.chain.initial.map(chance => if chance > 0.0 { Trail {} } else { none })
  Watch { model, score, steps: 0, log_likelihood: 0.0, latest: none, log_chances, trails }
}

// Takes the next step. If it's refused, the watch is unchanged.
pub fn Watch.observe(edit self, observation: Observation, label: Mode? = none) fails Problem {
  claim if succeeds { @follows(old self, label) } else { identical(self, old self) }

  @advance(@model.modes.map(mode => @score(mode, observation)), label)
}

// Takes a step that has no observation, and so scores 0 in every mode.
pub fn Watch.miss(edit self, label: Mode? = none) fails Problem {
  claim if succeeds { @follows(old self, label) } else { identical(self, old self) }

  @advance(List.filled(@model.modes.size, 0.0), label)
}

// Returns each mode's chance at exactly this many steps ahead. The next step is 1 ahead.
pub fn Watch.forecast(self, horizon: Horizon) -> List<F64> {
  claim result.size == @chain().transitions.size and are_chances(result)
  claim every to, chance in result {
    chance == 0.0 or any from in 0..result.size {
      @may_be_next(from) and has_path(@chain().transitions, from, to, horizon - 1)
    }
  }

  looking_ahead.forecast(@next_chances(), @model.chain.transitions, horizon)
}

// Returns the chance that at least one of the next `horizon` steps is in one of these modes.
pub fn Watch.risk(self, modes: [Int], horizon: Horizon) -> F64 fails Problem {
  spec transitions = @chain().transitions

  claim succeeds == is_set(modes, transitions.size)
  claim if succeeds { 0.0 <= result <= 1.0 }
  claim if succeeds and result != 0.0 {
    any from in 0..transitions.size {
      @may_be_next(from) and any to in modes {
        any steps in 0..horizon { has_path(transitions, from, to, steps) }
      }
    }
  }

  is_target = members(modes, @model.modes.size)
  looking_ahead.risk(@next_chances(), @model.chain.transitions, is_target, horizon)
}

// Returns the mean number of steps ahead of the first coming step that's in one of these modes.
// It's none if there's any chance that no such step comes, and infinity if it's too long for a
// float.
pub fn Watch.wait(self, modes: [Int]) -> F64? fails Problem {
  claim succeeds == is_set(modes, @chain().transitions.size)

  is_target = members(modes, @model.modes.size)

  // A mode whose logarithm has overflowed is still possible, and may be one that's never left.
  log_next = List.filled_by(@trails.size, mode => if @trails[mode] is none {
    -F64.infinity()
  } else {
    max(@log_chances[mode].rounded, F64.min_value())
  })

  waiting.wait(log_next, @model.chain.transitions, is_target)
}

fn Watch.next_chances(self) -> List<F64> {
  List.filled_by(@trails.size, mode => if @trails[mode] is none {
    0.0
  } else {
    @log_chances[mode].rounded.exp()
  })
}

fn Watch.advance(edit self, scores: [F64], label: Mode?) fails Problem {
  proved require scores.size == @model.modes.size

  claim if succeeds { @follows(old self, label) } else { identical(self, old self) }

  at = Position { sequence: 0, step: @steps }
  if label is some(mode) and mode >= @model.modes.size { fail :label_without_mode(at) }
  check_scores(scores, at)

  trails = List.filled_by(scores.size, mode => {
    if (label else mode) == mode { (try @trails[mode]).extended(scores[mode]) } else { none }
  })

  best = trails.filter_map(trail => trail).max() else fail :impossible(at)

  // A mode that's ruled out mustn't set the peak, or an outlier that suits it would blur the rest.
  allowed = List.filled_by(scores.size, mode => if trails[mode] is none {
    -F64.infinity()
  } else {
    scores[mode]
  })

  var found = weigh(allowed, @log_chances)

  // A step that says nothing counts for exactly 0, though the chances' sum is rounded.
  if label is none and scores.all(score => score == 0.0) { found.own_part = 0.0 }
  var log_likelihood = @log_likelihood + found.own_part
  if not log_likelihood.is_finite() {
    // Perhaps only a gap between two modes overflowed. Beside such scores, chances are nothing.
    totals = trails.map(trail => trail?.score else -F64.infinity())
    found = weigh(totals, List.filled(totals.size, Precise { rounded: 0.0 }))
    log_likelihood = found.own_part
    found.own_part -= @log_likelihood
  }

  // An estimate names the step by which all of the paths that are left had overflowed.
  if not log_likelihood.is_finite() {
    fail :overflow(Position { ..at, step: min(best.steps, @steps) })
  }

  probabilities = List.filled_by(trails.size, mode => {
    if trails[mode] is none {
      0.0
    } else if label == mode {
      1.0
    } else {
      found.row[mode].rounded.exp()
    }
  })

  @steps += 1
  @log_likelihood = log_likelihood
  @latest = Step { probabilities, log_likelihood: found.own_part }
  @log_chances = List.filled_by(trails.size, to => log_arrival(@model.chain, found.row, to))
  @trails = List.filled_by(trails.size, to => best_into(@model.chain, trails, to))
}

// The logarithms of a step's probabilities, and its part of the log-likelihood. They mean nothing
// if that isn't finite.
data Weighed { row: List<Precise>, own_part: F64 }

fn weigh(scores: [F64], log_chances: [Precise]) -> Weighed {
  // Every mode's score can be vast, so only the gaps between them are added to the chances.
  best_score = scores.max() else panic("there's always a mode")
  var row = List.filled_by(
    scores.size,
    mode => log_chances[mode].plus(exact_sum(scores[mode], -best_score)),
  )
  peak = row.max() else panic("there's always a mode")
  for edit each in row { each = each.minus(peak) }
  log_total = row.sum(each => each.rounded.exp()).ln()
  for edit each in row { each = each.plus(Precise { rounded: -log_total }) }
  Weighed { row, own_part: best_score + peak.rounded + log_total }
}
