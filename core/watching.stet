// Follows one sequence as it happens. This is the forward half of inference, one step at a time.

import ./chain { Chain, Mode, Transition }
import ./logarithms { Precise }
import ./looking_ahead { Horizon, are_chances, has_path, is_set, members }
import ./model { Model, check_scores }
import ./problem { Position, Problem }
import ./rows { is_certain }
import ./trail { Trail, best_into, extend_all, map_reachable }
import ./updating { Update, log_arrival }
import ./waiting

// What a watch makes of one step, with no hindsight.
pub data Step {
  // `probabilities[mode]` is the chance of that mode, given the steps up to this one.
  probabilities: List<F64>,
  // This step's own part of the log-likelihood. A wild reading's is far below the usual.
  log_likelihood: F64,
}

pub type Watch<Observation, Parameters: Owned> {
  model: Model<Parameters>,
  score: fn(Parameters, Observation) -> F64,
  pub readonly steps: Size,
  // The natural logarithm of the likelihood of the observations and labels so far.
  pub readonly log_likelihood: F64,
  pub readonly latest: Step?,
  // The logarithm of each mode's chance at the next step. A chance can fall below the smallest
  // float, and its mode still turn out to be right.
  log_chances: List<Precise>,
  // The best trail to each mode at the next step, or none if no path leads there.
  trails: List<Trail?>,
}
  // All that a watch keeps has one item for each mode, however many steps it has taken.
  claim @log_chances.size == @model.modes.size and @trails.size == @model.modes.size
  claim if @latest is some(step) { step.probabilities.size == @model.modes.size }
  claim (@latest is none) == (@steps == 0)
  claim @log_likelihood.is_finite()

pub spec fn Watch.chain(self) -> Chain { @model.chain }

// Some path through the steps so far goes on to this mode.
pub spec fn Watch.may_be_next(self, mode: Int) -> Bool {
  0 <= mode < @trails.size and @trails[mode] is not none
}

// This is the earlier watch after one more step. The step keeps its label, and has no probability
// for a mode that no path led to. No path goes on from it by a forbidden transition.
pub spec fn Watch.follows(self, earlier: Watch<Observation, Parameters>, label: Mode?) -> Bool {
  size = earlier.model.modes.size
  identical(@model, earlier.model)
    and @steps == earlier.steps + 1
    and @latest is some(step)
    and (if label is some(mode) { is_certain(step.probabilities, mode) })
    and every mode, chance in step.probabilities { chance == 0.0 or earlier.may_be_next(mode) }
    and every to in 0..size {
      if @may_be_next(to) {
        any from in 0..size {
          earlier.may_be_next(from)
            and (label else from) == from
            and not @model.chain.topology.forbidden.has(Transition { from, to })
        }
      }
    }
}

// Starts a watch on one sequence. `score` is a function like a Family's.
pub fn Watch.new(
  take model: Model<Parameters>,
  take score: fn(Parameters, Observation) -> F64,
) -> Watch<Observation, Parameters> {
  claim identical(result.chain(), (old model).chain)
  claim result.steps == 0 and result.log_likelihood == 0.0
  claim every mode, chance in result.chain().initial { result.may_be_next(mode) == (chance > 0.0) }

  log_chances = model.chain.initial.map(chance => Precise { rounded: chance.ln() })
  trails: List<Trail?> =
    model.chain.initial.map(chance => if chance > 0.0 { Trail {} } else { none })
  Watch { model, score, steps: 0, log_likelihood: 0.0, latest: none, log_chances, trails }
}

// Takes the next step. If it's refused, the watch is unchanged.
pub fn Watch.observe(edit self, observation: Observation, label: Mode? = none) fails Problem {
  claim if succeeds { @follows(old self, label) } else { identical(self, old self) }

  @advance(@model.modes.map(mode => @score(mode, observation)), label)
}

// Takes a step that has no observation, and so scores 0 in every mode.
pub fn Watch.miss(edit self, label: Mode? = none) fails Problem {
  claim if succeeds { @follows(old self, label) } else { identical(self, old self) }

  @advance(List.filled(@model.modes.size, 0.0), label)
}

// Returns each mode's chance at exactly this many steps ahead. The next step is 1 ahead.
pub fn Watch.forecast(self, horizon: Horizon) -> List<F64> {
  claim result.size == @chain().transitions.size and are_chances(result)
  claim every to, chance in result {
    chance == 0.0 or any from in 0..result.size {
      @may_be_next(from) and has_path(@chain().transitions, from, to, horizon - 1)
    }
  }

  looking_ahead.forecast(@next_chances(), @model.chain.transitions, horizon)
}

// Returns the chance that at least one of the next `horizon` steps is in one of these modes.
pub fn Watch.risk(self, modes: [Int], horizon: Horizon) -> F64 fails Problem {
  spec transitions = @chain().transitions

  claim succeeds == is_set(modes, transitions.size)
  claim if succeeds { 0.0 <= result <= 1.0 }
  claim if succeeds and result != 0.0 {
    any from in 0..transitions.size {
      @may_be_next(from) and any to in modes {
        any steps in 0..horizon { has_path(transitions, from, to, steps) }
      }
    }
  }

  is_target = members(modes, @model.modes.size)
  looking_ahead.risk(@next_chances(), @model.chain.transitions, is_target, horizon)
}

// Returns the mean number of steps ahead of the first coming step that's in one of these modes.
// It's none if there's any chance that no such step comes, and infinity if it's too long for a
// float.
pub fn Watch.wait(self, modes: [Int]) -> F64? fails Problem {
  claim succeeds == is_set(modes, @chain().transitions.size)

  is_target = members(modes, @model.modes.size)

  // A mode whose logarithm has overflowed is still possible, and may be one that's never left.
  log_next = map_reachable(@trails, otherwise: -F64.infinity(), mode => {
    max(@log_chances[mode].rounded, F64.min_value())
  })

  waiting.wait(log_next, @model.chain.transitions, is_target)
}

fn Watch.next_chances(self) -> List<F64> {
  map_reachable(@trails, otherwise: 0.0, mode => @log_chances[mode].rounded.exp())
}

// Only `record` changes the watch, and it comes after all that can fail.
fn Watch.advance(edit self, scores: [F64], label: Mode?) fails Problem {
  proved require scores.size == @model.modes.size

  claim if succeeds { @follows(old self, label) } else { identical(self, old self) }

  trails = @trails_through(scores, label)
  is_blank = label is none and scores.all(score => score == 0.0)
  update = updating.from_scores(@log_chances, scores, trails, is_blank, @log_likelihood)
    else updating.from_trails(trails, @log_likelihood)
    else fail @overflow(trails)

  @record(update, trails, label)
}

// Returns the trails through the next step, or refuses a step that's invalid or that ends them all.
fn Watch.trails_through(self, scores: [F64], label: Mode?) -> List<Trail?> fails Problem {
  at = Position { sequence: 0, step: @steps }
  if label is some(mode) and mode >= @model.modes.size { fail :label_without_mode(at) }
  check_scores(scores, at)

  trails = extend_all(@trails, scores, label)
  if trails.all(trail => trail is none) { fail :impossible(at) }
  trails
}

// Like an estimate, this names the step by which all of the paths that are left had overflowed.
fn Watch.overflow(self, trails: [Trail?]) -> Problem {
  best = trails.filter_map(trail => trail).max() else panic("a step with no trail is refused")
  :overflow(Position { sequence: 0, step: min(best.steps, @steps) })
}

// Stores a step that's been accepted, and what it leads to at the next.
fn Watch.record(edit self, update: Update, trails: [Trail?], label: Mode?) {
  proved require trails.size == @model.modes.size and update.log_likelihood.is_finite()

  row = update.log_probabilities
  probabilities = map_reachable(trails, otherwise: 0.0, mode => {
    if label == mode { 1.0 } else { row[mode].rounded.exp() }
  })

  @steps += 1
  @log_likelihood = update.log_likelihood
  @latest = Step { probabilities, log_likelihood: update.own_part }
  @log_chances = List.filled_by(trails.size, to => log_arrival(@model.chain, row, to))
  @trails = List.filled_by(trails.size, to => best_into(@model.chain, trails, to))
}
