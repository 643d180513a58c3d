// Says what a chain is likely to do, given each mode's chance at the next step. Nothing here
// subtracts one chance from another, so rare things keep their leading digits.

import ./problem { Problem }

// A number of steps ahead. The next step is 1 ahead.
pub type Horizon = Size where it >= 1

// Returns each mode's chance at the horizon. It leaps by powers of two, so a billion steps take 30
// rounds.
internal fn forecast(next: [F64], transitions: [List<F64>], horizon: Horizon) -> List<F64> {
  var chances = normalized(next), leap = copy transitions, left = horizon - 1
  while left > 0 {
    if left % 2 == 1 { chances = moved(chances, leap) }
    left /= 2
    if left > 0 { leap = leap.map(row => moved(row, leap)) }
  }

  chances
}

// Says of each mode whether it's in a set.
internal fn members(set: [Int], mode_count: Size) -> List<Bool> fails Problem {
  if set.is_empty() { fail :empty_set }
  if set.first_where(mode => not (0 <= mode < mode_count)) is some(mode) {
    fail :set_without_mode(mode)
  }

  List.filled_by(mode_count, mode => set.has(mode))
}

// Returns the chance of a step in a target mode by the horizon. That's the chance of being in one
// at the horizon, if they could never be left.
internal fn risk(
  next: [F64],
  transitions: [List<F64>],
  is_target: [Bool],
  horizon: Horizon,
) -> F64 {
  size = next.size
  trapping = List.filled_by(size, from => if is_target[from] {
    List.filled_by(size, to => if to == from { 1.0 } else { 0.0 })
  } else {
    transitions[from]
  })

  // The targets' chances could add up to just over 1, but their share of the total can't.
  var inside = 0.0, outside = 0.0
  for mode, chance in forecast(next, trapping, horizon) {
    if is_target[mode] { inside += chance } else { outside += chance }
  }

  inside / (inside + outside)
}

// Returns the chances after one leap. They're made to add up to 1 each time, or each doubling of a
// leap would double the rounding.
fn moved(chances: [F64], leap: [List<F64>]) -> List<F64> {
  normalized(List.filled_by(chances.size, to => {
    List.filled_by(chances.size, from => chances[from] * leap[from][to]).sum()
  }))
}

fn normalized(weights: [F64]) -> List<F64> {
  total = weights.sum()
  weights.map(weight => weight / total)
}
