// The reasons why there may be no model.

// Both numbers count from 0.
pub data Position { sequence: Size, step: Size }

pub type Problem = impossible(Position) | overflow(Position)

Position is Shown {
  fn text(self) -> Text { "step {@step} of sequence {@sequence}" }
}

Problem is Shown {
  fn text(self) -> Text {
    match self {
      :impossible(at) => "the scores, labels and transitions leave no possible mode for {at}"
      :overflow(at) => "the log-likelihood is too large for a float at {at}"
    }
  }
}
