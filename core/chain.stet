// The Markov chain of a model: which mode a sequence starts in, and the chances of switching.

import ./problem { Problem }

// Modes are numbered from 0.
pub type Mode = Size
pub type ModeCount = Size where it >= 1

pub data Transition { from: Mode, to: Mode }

// The modes, and which of them may follow which.
pub data Topology { mode_count: ModeCount, forbidden: Set<Transition> = Set() }

pub fn Topology.allows(self, from: Mode, to: Mode) -> Bool {
  not @forbidden.has(Transition { from, to })
}

// Counts the modes that may follow this one, which can include itself.
fn Topology.successor_count(self, from: Mode) -> Int {
  claim result == @allowed_from(from)

  List.filled_by(@mode_count, to => @allows(from, to)).count(is_allowed => is_allowed)
}

// Finds a mode that can be neither kept nor left, so that its chances couldn't add up to 1.
pub fn Topology.dead_end(self) -> Mode? {
  for mode in 0..@mode_count {
    if @successor_count(mode) == 0 { return mode }
  }

  none
}

// Counts the chances that a fit is free to choose. The last of each row follows from the others.
pub fn Topology.parameter_count(self) -> Int {
  claim result == @free_chances()

  var count = @mode_count - 1
  for mode in 0..@mode_count {
    invariant count == @mode_count - 1 + range_list(0, mode).sum(from => @allowed_from(from)) - mode

    count += @successor_count(mode) - 1
  }

  count
}

// The starting chances and the allowed transitions, less one for each set that adds up to 1.
pub spec fn Topology.free_chances(self) -> Int {
  allowed = range_list(0, @mode_count).sum(from => @allowed_from(from))
  @mode_count + allowed - (1 + @mode_count)
}

spec fn Topology.allowed_from(self, from: Mode) -> Int {
  range_list(0, @mode_count).count(to => not @forbidden.has(Transition { from, to }))
}

// How often sequences are expected to have started in each mode, and to have made each transition.
pub data Counts { initial: List<F64>, transitions: List<List<F64>> }

pub fn Counts.zero(mode_count: Size) -> Counts {
  zeros = List.filled(mode_count, 0.0)
  Counts { initial: zeros, transitions: List.filled(mode_count, zeros) }
}

// Adds up the expected transitions from this mode to all the others.
internal fn Counts.departures(self, mode: Mode) -> F64 { sum_of_exits(@transitions, mode) }

// Adds up a mode's row of counts or chances, but for staying. Subtracting that from the row's total
// would round a very rare exit away.
fn sum_of_exits(transitions: [List<F64>], mode: Mode) -> F64 {
  row = transitions[mode]
  row[..mode].sum() + row[mode + 1..].sum()
}

pub type Chain {
  pub readonly topology: Topology,
  // `initial[mode]` is the chance that a sequence starts in that mode.
  pub readonly initial: List<F64>,
  // `transitions[from][to]` is the chance that a step in `from` is followed by one in `to`.
  pub readonly transitions: List<List<F64>>,
}
  claim @initial.size == @topology.mode_count
  claim @transitions.size == @topology.mode_count
  claim every row in @transitions { row.size == @topology.mode_count }
  claim every from, row in @transitions {
    every to, chance in row {
      if @topology.forbidden.has(Transition { from, to }) { chance == 0.0 }
    }
  }

// These transitions have a chance of exactly 0. Every other one, and every start, has more.
pub spec fn Chain.rules_out_only(self, forbidden: Set<Transition>) -> Bool {
  @initial.size == @transitions.size
    and every chance in @initial { chance > 0.0 }
    and every from, row in @transitions {
      every to, chance in row {
        if forbidden.has(Transition { from, to }) { chance == 0.0 } else { chance > 0.0 }
      }
    }
}

// Returns the chain that makes the counts likeliest.
internal fn Chain.from_counts(take topology: Topology, counts: Counts) -> Chain {
  claim identical(result.topology, old topology)

  Chain.shared_by(topology, counts, shares)
}

// Returns the chain in which all that's allowed is equally likely.
internal fn Chain.even(topology: Topology) -> Chain {
  Chain.from_counts(topology, Counts.zero(topology.mode_count))
}

// Returns the chain that the counts would give if one more sequence had started, and one more
// transition had been made from each mode. Each is shared evenly among what's allowed.
internal fn Chain.smoothed(take topology: Topology, counts: Counts) -> Chain {
  claim identical(result.topology, old topology)
  claim result.rules_out_only(result.topology.forbidden)

  Chain.shared_by(topology, counts, smoothed_shares)
}

// `share` makes each row of chances from its counts, and from which of its choices are allowed.
fn Chain.shared_by(
  take topology: Topology,
  counts: Counts,
  share: fn([F64], [Bool]) -> List<F64>,
) -> Chain {
  size = topology.mode_count
  initial = share(counts.initial[..size], List.filled(size, true))
  transitions = List.filled_by(size, from => {
    share(counts.transitions[from], List.filled_by(size, to => topology.allows(from, to)))
  })

  Chain { topology, initial, transitions }
}

fn smoothed_shares(counts: [F64], is_allowed: [Bool]) -> List<F64> {
  require counts.size == is_allowed.size

  // Counts add up to no more than the number of steps, so no data comes near this bound. It shows
  // that a share can't round to 0.
  require counts.all(count => count >= 0.0), 0.0 <= counts.sum() <= 1e18

  claim result.size == is_allowed.size
  claim every at, share in result {
    if is_allowed[at] { share > 0.0 } else { share == 0.0 }
  }

  extra = 1.0 / F64(is_allowed.count(each => each))
  total = counts.sum() + 1.0
  List.filled_by(counts.size, at => if is_allowed[at] { (counts[at] + extra) / total } else { 0.0 })
}

// Divides a probability of 1 among the allowed choices, by their counts, or evenly if they have
// none.
fn shares(counts: [F64], is_allowed: [Bool]) -> List<F64> {
  require counts.size == is_allowed.size

  claim result.size == is_allowed.size
  claim every at, share in result { is_allowed[at] or share == 0.0 }

  total = List.filled_by(counts.size, at => if is_allowed[at] { counts[at] } else { 0.0 }).sum()
  even_share = 1.0 / F64(is_allowed.count(each => each))
  List.filled_by(counts.size, at => {
    if not is_allowed[at] { 0.0 } else if total == 0.0 { even_share } else { counts[at] / total }
  })
}

// Returns the mean number of steps that a stay in this mode lasts. It's none if the mode is never
// left, or the stay is too long for a float.
pub fn Chain.typical_stay(self, mode: Mode) -> F64? {
  require mode < @transitions.size

  stay = 1.0 / sum_of_exits(@transitions, mode)
  if stay.is_finite() { stay } else { none }
}

// A stay needs a way to end, and one of more than a step needs a way to go on.
pub spec fn Topology.allows_stay(self, mode: Int, steps: F64) -> Bool {
  0 <= mode < @mode_count
    and steps.is_finite()
    and steps >= 1.0
    and (steps == 1.0 or not @forbidden.has(Transition { from: mode, to: mode }))
    and any to in 0..@mode_count {
      to != mode and not @forbidden.has(Transition { from: mode, to })
    }
}

// All but the chances from this mode are exactly as they are in the other chain.
pub spec fn Chain.differs_only_from(self, mode: Int, other: Chain) -> Bool {
  identical(@topology, other.topology)
    and identical(@initial, other.initial)
    and every from, row in @transitions { from == mode or identical(row, other.transitions[from]) }
}

// Returns the chain in which this mode has a typical stay of this many steps.
internal fn Chain.with_stay(self, mode: Int, steps: F64) -> Chain fails Problem {
  claim succeeds == @topology.allows_stay(mode, steps)
  claim if succeeds { result.differs_only_from(mode, self) }
  claim if succeeds { (result.transitions[mode][mode] == 0.0) == (steps == 1.0) }

  size = @topology.mode_count
  if not (0 <= mode < size) { fail :stay_without_mode(mode) }
  if size == 1 { fail :only_one_mode }
  if not (1.0 <= steps < F64.infinity()) { fail :bad_stay }

  is_exit = List.filled_by(size, to => to != mode and @topology.allows(mode, to))
  if not is_exit.has(true) { fail :leaving_forbidden(mode) }
  if steps > 1.0 and not @topology.allows(mode, mode) { fail :staying_forbidden(mode) }

  var transitions = copy @transitions
  transitions[mode] = shares(@transitions[mode], is_exit).map(share => exit_chance(share, steps))

  // Subtracting the chance of leaving from 1 would lose digits for a stay of just over 1.
  transitions[mode][mode] = (steps - 1.0) / steps
  Chain { ..copy self, transitions }
}

// Adding the smallest float rounds up a chance that's below about 1e-307, and changes no other.
// Rounding down could make a switch impossible, or a stay of the largest float endless.
fn exit_chance(share: F64, steps: F64) -> F64 {
  if share > 0.0 { share / steps + 5e-324 } else { 0.0 }
}
