// Says what a chain is likely to do, given each mode's chance at the next step. Nothing here
// subtracts one chance from another, so rare things keep their leading digits.

import ./problem { Problem }
import ./rows { is_square }

// A number of steps ahead. The next step is 1 ahead.
pub type Horizon = Size where it >= 1

// Returns each mode's chance at the horizon. It leaps by powers of two, so a billion steps take 30
// rounds.
internal fn forecast(next: [F64], transitions: [List<F64>], horizon: Horizon) -> List<F64> {
  proved require is_square(transitions, next.size)
  require transitions.all(row => row.all(chance => 0.0 <= chance <= 1.0))

  claim result.size == next.size and are_chances(result)
  claim needs_path(result, next, transitions, horizon - 1)

  var chances = normalized(next), leap = copy transitions, left = horizon - 1
  spec var done = 0
  spec var length = 1
  while left > 0 {
    invariant left >= 0 and done >= 0 and length >= 1 and done + left * length == horizon - 1
    invariant needs_path(chances, next, transitions, done)
    invariant if left > 0 { is_leap(leap, transitions, length) }

    if left % 2 == 1 {
      proof paths_join(transitions, done, length)
      chances = moved(chances, leap)
      spec done += length
    }

    left /= 2
    proof paths_join(transitions, length, length)
    if left > 0 { leap = leap.map(row => moved(row, leap)) }
    spec length *= 2
  }

  chances
}

// Says of each mode whether it's in a set.
internal fn members(set: [Int], mode_count: Size) -> List<Bool> fails Problem {
  claim succeeds == is_set(set, mode_count)
  claim if succeeds {
    result.size == mode_count and every mode, is_in in result { is_in == set.has(mode) }
  }

  if set.is_empty() { fail :empty_set }
  if set.first_where(mode => not (0 <= mode < mode_count)) is some(mode) {
    fail :set_without_mode(mode)
  }

  List.filled_by(mode_count, mode => set.has(mode))
}

// Returns the chance of a step in a target mode by the horizon. That's the chance of being in one
// at the horizon, if they could never be left.
internal fn risk(
  next: [F64],
  transitions: [List<F64>],
  is_target: [Bool],
  horizon: Horizon,
) -> F64 {
  proved require is_square(transitions, next.size) and is_target.size == next.size

  claim 0.0 <= result <= 1.0
  claim result == 0.0 or any from, start in next {
    start != 0.0 and can_visit(transitions, from, is_target, horizon - 1)
  }

  size = next.size
  trapping = List.filled_by(size, from => if is_target[from] {
    List.filled_by(size, to => if to == from { 1.0 } else { 0.0 })
  } else {
    transitions[from]
  })

  // The targets' chances could add up to just over 1, but their share of the total can't.
  chances = forecast(next, trapping, horizon)
  var inside = 0.0, outside = 0.0
  for mode, chance in chances {
    invariant inside == 0.0 or any at in 0..mode { is_target[at] and chances[at] != 0.0 }

    if is_target[mode] { inside += chance } else { outside += chance }
  }

  proof trapping_adds_no_visit(transitions, trapping, is_target, horizon - 1)
  normalized([inside, outside])[0]
}

// Returns the chances after one leap. They're made to add up to 1 each time, or each doubling of a
// leap would double the rounding.
fn moved(chances: [F64], leap: [List<F64>]) -> List<F64> {
  proved require is_square(leap, chances.size)
  proved require are_chances(chances) and every row in leap { are_chances(row) }

  claim result.size == chances.size and are_chances(result)
  claim every to, chance in result {
    chance == 0.0 or any from in 0..chances.size { chances[from] != 0.0 and leap[from][to] != 0.0 }
  }

  normalized(List.filled_by(chances.size, to => arriving(chances, leap, to)))
}

fn arriving(chances: [F64], leap: [List<F64>], to: Size) -> F64 {
  proved require is_square(leap, chances.size) and to < chances.size
  proved require are_chances(chances) and every row in leap { are_chances(row) }

  claim result == 0.0
    or any from in 0..chances.size { chances[from] != 0.0 and leap[from][to] != 0.0 }

  var total = 0.0
  for from, chance in chances { total += chance * leap[from][to] }
  total
}

fn normalized(weights: [F64]) -> List<F64> {
  require weights.all(weight => weight >= 0.0), 0.0 < weights.sum() < F64.infinity()

  claim result.size == weights.size and are_chances(result)
  claim every at, chance in result {
    if weights[at] == 0.0 { chance == 0.0 }
  }

  total = weights.sum()
  proof parts_fit(weights)
  weights.map(weight => share_of(weight, total))
}

fn share_of(part: F64, total: F64) -> F64 {
  proved require 0.0 <= part <= total and 0.0 < total < F64.infinity()

  claim 0.0 <= result <= 1.0
  claim if part == 0.0 { result == 0.0 }

  part / total
}

pub spec fn is_set(modes: [Int], mode_count: Int) -> Bool {
  modes.size > 0 and every mode in modes { 0 <= mode < mode_count }
}

pub spec fn are_chances(numbers: [F64]) -> Bool {
  every number in numbers { 0.0 <= number <= 1.0 }
}

// Exactly this many transitions lead from one mode to the other, and none has a chance of 0.
pub spec fn has_path(transitions: [List<F64>], from: Int, to: Int, steps: Int) -> Bool {
  if steps <= 0 { return from == to }
  any via, row in transitions {
    0 <= to < row.size and row[to] != 0.0 and has_path(transitions, from, via, steps - 1)
  }
}

// A mode's chance is 0 unless a path of this many steps leads to it from one that may be next.
pub spec fn needs_path(chances: [F64], next: [F64], transitions: [List<F64>], steps: Int) -> Bool {
  every to, chance in chances {
    chance == 0.0
      or any from, start in next { start != 0.0 and has_path(transitions, from, to, steps) }
  }
}

spec fn is_leap(leap: [List<F64>], transitions: [List<F64>], steps: Int) -> Bool {
  is_square(leap, transitions.size) and every from, row in leap {
    are_chances(row)
      and every to, chance in row { chance == 0.0 or has_path(transitions, from, to, steps) }
  }
}

proof fn paths_join(transitions: [List<F64>], first: Int, second: Int) {
  require first >= 0, second >= 0

  claim every from in 0..transitions.size {
    every via in 0..transitions.size {
      every to in 0..transitions.size {
        if has_path(transitions, from, via, first) and has_path(transitions, via, to, second) {
          has_path(transitions, from, to, first + second)
        }
      }
    }
  }

  if second > 0 { paths_join(transitions, first, second - 1) }
}

// A path of at most this many transitions leads from the mode to a target.
pub spec fn can_visit(transitions: [List<F64>], from: Int, is_target: [Bool], steps: Int) -> Bool {
  any length in 0..=steps {
    any to, is_in in is_target { is_in and has_path(transitions, from, to, length) }
  }
}

proof fn trapping_adds_no_visit(
  transitions: [List<F64>],
  trapping: [List<F64>],
  is_target: [Bool],
  steps: Int,
) {
  require steps >= 0, is_square(transitions, is_target.size), is_square(trapping, is_target.size)
  require every from, is_in in is_target { is_in or identical(trapping[from], transitions[from]) }

  claim every from in 0..is_target.size {
    every to in 0..is_target.size {
      if has_path(trapping, from, to, steps) {
        has_path(transitions, from, to, steps) and not is_target[to]
          or can_visit(transitions, from, is_target, steps)
      }
    }
  }

  if steps > 0 {
    trapping_adds_no_visit(transitions, trapping, is_target, steps - 1)
  }
}

proof fn parts_fit(parts: [F64]) {
  require every part in parts { part >= 0.0 }

  claim parts.sum() >= 0.0 and every part in parts { part <= parts.sum() }

  if parts.size > 0 { parts_fit(parts[..parts.size - 1]) }
}
