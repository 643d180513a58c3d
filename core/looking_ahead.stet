// Says what a chain is likely to do, given each mode's chance at the next step. Nothing here
// subtracts one chance from another, so rare things keep their leading digits.

// A number of steps ahead. The next step is 1 ahead.
pub type Horizon = Size where it >= 1

// Returns each mode's chance at the horizon. It leaps by powers of two, so a billion steps take 30
// rounds.
internal fn forecast(next: [F64], transitions: [List<F64>], horizon: Horizon) -> List<F64> {
  var chances = normalized(next), leap = copy transitions, left = horizon - 1
  while left > 0 {
    if left % 2 == 1 { chances = moved(chances, leap) }
    left /= 2
    if left > 0 { leap = leap.map(row => moved(row, leap)) }
  }

  chances
}

// Returns the chances after one leap. They're made to add up to 1 each time, or each doubling of a
// leap would double the rounding.
fn moved(chances: [F64], leap: [List<F64>]) -> List<F64> {
  normalized(List.filled_by(chances.size, to => {
    List.filled_by(chances.size, from => chances[from] * leap[from][to]).sum()
  }))
}

fn normalized(weights: [F64]) -> List<F64> {
  total = weights.sum()
  weights.map(weight => weight / total)
}
