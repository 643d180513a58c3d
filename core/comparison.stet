// The fits for several numbers of modes, side by side.

import unicode
import ./chain { ModeCount }
import ./fitting { Fit }
import ./problem { Problem }
import ./rating { recommend }

// Each number of modes that was asked for is in one of these lists, which run from fewest to most.
pub data Comparison<Parameters: Owned> { fits: List<Fit<Parameters>>, unfitted: List<Unfitted> }

pub data Unfitted { mode_count: ModeCount, problem: Problem }

// Returns the fit with the best penalized likelihood among those that use every mode, or none if no
// fit does. The one with fewer modes wins a tie.
pub fn Comparison.recommended(self) -> read Fit<Parameters>? {
  claim (result is none) == every fit in @fits { not fit.rating.uses_every_mode }
  claim if result is some(best) {
    best.rating.uses_every_mode and any fit in @fits { identical(fit, best) }
  }

  claim every other in @fits {
    if other.rating.uses_every_mode and result is some(best) {
      best.rating.penalized_likelihood >= other.rating.penalized_likelihood
    }
  }

  @fits[try recommend(@fits.map(fit => fit.rating))]
}

Comparison<Parameters: Owned> is Shown {
  fn text(self) -> Text {
    best = @recommended()?.model.modes.size
    var rows: List<List<Text>> = [["modes", "parameters", "log-likelihood", "penalized", "notes"]]
    for fit in @fits {
      rows.push(cells(fit, is_recommended: fit.model.modes.size == best))
    }

    grid = unicode.format_table(rows, [:right, :right, :right, :right])
    var lines: List<Text> = [grid.trim_end()]
    for each in @unfitted {
      lines.push("No fit with {each.mode_count.with_noun("mode", "modes")}: {each.problem}")
    }

    lines.join("\n")
  }
}

fn cells<Parameters: Owned>(fit: Fit<Parameters>, is_recommended: Bool) -> List<Text> {
  var notes = List<Text>()
  if is_recommended { notes.push("recommended") }
  if not fit.rating.uses_every_mode { notes.push("has an unused mode") }
  if not fit.is_converged { notes.push("didn't converge") }
  if not fit.failed_starts.is_empty() {
    notes.push("{fit.failed_starts.size.with_noun("start", "starts")} failed")
  }

  [
    "{fit.model.modes.size}",
    "{fit.rating.parameter_count}",
    fit.rating.log_likelihood.to_fixed(1),
    fit.rating.penalized_likelihood.to_fixed(1),
    notes.join(", "),
  ]
}
