// The reasons why there may be no model.

import ./chain { Mode }

// Both numbers count from 0.
pub data Position { sequence: Size, step: Size }

pub type Problem =
  | label_without_step(Position)
  | label_without_mode(Position)
  | bad_score(Position)
  | impossible(Position)
  | overflow(Position)
  | refit_declined(Mode)

Position is Shown {
  fn text(self) -> Text { "step {@step} of sequence {@sequence}" }
}

Problem is Shown {
  fn text(self) -> Text {
    match self {
      :label_without_step(at) => "there's a label for {at}, which is past its end"
      :label_without_mode(at) => "there are too few modes for the label on {at}"
      :bad_score(at) => "a mode's score is NaN or positive infinity for {at}"
      :impossible(at) => "the scores, labels and transitions leave no possible mode for {at}"
      :overflow(at) => "the log-likelihood is too large for a float at {at}"
      :refit_declined(mode) => "the refit function found no parameters for mode {mode}"
    }
  }
}
