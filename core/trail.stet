// Keeps track of which modes a watch can still reach, however unlikely they are. A chance can't
// say that, since scores near the lowest float can overflow even its logarithm.

import ./chain { Chain, Mode }
import ./logarithms { is_possible }

// One path through the steps so far. `score` is the sum of its scores, and `steps` is how many it
// took before that overflowed, which is nearly always all of them.
pub data Trail { steps: Size = 0, score: F64 = 0.0 }

Trail is Ordered

// Returns the trail after one more step, or none if its mode can't produce that step.
fn Trail.extended(self, score: F64) -> Trail? {
  if not is_possible(score) { return none }
  total = @score + score
  Trail { steps: if total > -F64.infinity() { @steps + 1 } else { @steps }, score: total }
}

// Takes each mode's trail through a step. It ends if the step's score or label rules the mode out.
pub fn extend_all(trails: [Trail?], scores: [F64], label: Mode?) -> List<Trail?> {
  List.filled_by(trails.size, mode => {
    if (label else mode) == mode { (try trails[mode]).extended(scores[mode]) } else { none }
  })
}

// Lists a value for each mode that has a trail, and `otherwise` for each that has none.
pub fn map_reachable(trails: [Trail?], otherwise: F64, value: fn(Mode) -> F64) -> List<F64> {
  List.filled_by(trails.size, mode => if trails[mode] is none { otherwise } else { value(mode) })
}

// Given the best trail to each mode at one step, returns the best that can go on to this mode.
pub fn best_into(chain: Chain, trails: [Trail?], to: Mode) -> Trail? {
  require trails.size == chain.transitions.size, to < trails.size

  claim (result is not none)
    == any from, trail in trails { trail is not none and chain.transitions[from][to] > 0.0 }

  var best: Trail? = none
  for from, each in trails {
    if each is some(trail) and chain.transitions[from][to] > 0.0 {
      best = max(trail, best else trail)
    }
  }

  best
}
