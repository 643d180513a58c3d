// The reasons why a call may be refused, whether it fits, estimates, watches, looks ahead or sets a
// stay.

import ./chain { Mode, Transition }

// Both numbers count from 0.
pub data Position { sequence: Size, step: Size }

pub type Problem =
  | label_without_step(Position)
  | label_without_mode(Position)
  | bad_score(Position)
  | impossible(Position)
  | overflow(Position)
  | refit_declined(Mode)
  | no_steps
  | transition_without_mode(Transition)
  | dead_end(Mode)
  | empty_set
  | set_without_mode(Int)
  | stay_without_mode(Int)
  | only_one_mode
  | bad_stay
  | leaving_forbidden(Mode)
  | staying_forbidden(Mode)

Position is Shown {
  fn text(self) -> Text { "step {@step} of sequence {@sequence}" }
}

Problem is Shown {
  fn text(self) -> Text {
    match self {
      :label_without_step(at) => "there's a label for {at}, which is past its end"
      :label_without_mode(at) => "there are too few modes for the label on {at}"
      :bad_score(at) => "a mode's score is NaN or positive infinity for {at}"
      :impossible(at) => "the scores, labels and transitions leave no possible mode for {at}"
      :overflow(at) => "the log-likelihood is too large for a float at {at}"
      :refit_declined(mode) => "the refit function found no parameters for mode {mode}"
      :no_steps => "the sequences have no observations"
      :transition_without_mode(Transition { from, to }) =>
        "there are too few modes to forbid the transition from {from} to {to}"
      :dead_end(mode) => "every transition from mode {mode} is forbidden, even to itself"
      :empty_set => "the set of modes is empty"
      :set_without_mode(mode) => "the set has mode {mode}, which the model lacks"
      :stay_without_mode(mode) => "the stay is for mode {mode}, which the model lacks"
      :only_one_mode => "the model has only one mode, so a stay in it can't end"
      :bad_stay => "a stay has to be a finite number of steps, and at least 1"
      :leaving_forbidden(mode) => "leaving mode {mode} is forbidden, so a stay in it can't end"
      :staying_forbidden(mode) => "staying in mode {mode} is forbidden, so its stay can only be 1"
    }
  }
}
