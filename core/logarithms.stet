// Arithmetic on the logarithms of chances.

// A sum of chances that's smaller than this may be missing terms that underflowed, so it has to be
// worked out in logarithms.
internal const smallest_safe_sum = 1e-200

// Says whether a score, or any other logarithm of a chance, is of one that's above 0.
internal fn is_possible(score: F64) -> Bool { score > -F64.infinity() }

// Returns the logarithm of the sum of two numbers, given theirs.
pub fn log_add(a: F64, b: F64) -> F64 {
  high = max(a, b)
  if high.is_finite() { high + (min(a, b) - high).exp().log1p() } else { high }
}

// A logarithm, with what rounding it to a float left out. Two modes that both fall millions behind
// a third would otherwise lose a little of the difference between them at every step.
pub data Precise { rounded: F64, rest: F64 = 0.0 }

Precise is Ordered

// Returns the logarithm of a chance. Above about 1e-4, rounding it loses next to nothing.
pub fn Precise.ln(chance: F64) -> Precise {
  rounded = chance.ln()
  Precise { rounded, rest: if 0.0 < chance < 1e-4 { chance / rounded.exp() - 1.0 } else { 0.0 } }
}

pub fn Precise.exp(self) -> F64 {
  chance = @rounded.exp()
  chance + chance * @rest
}

pub fn Precise.plus(self, other: Precise) -> Precise {
  sum = exact_sum(@rounded, other.rounded)
  exact_sum(sum.rounded, sum.rest + (@rest + other.rest))
}

pub fn Precise.minus(self, other: Precise) -> Precise {
  @plus(Precise { rounded: -other.rounded, rest: -other.rest })
}

pub fn exact_sum(a: F64, b: F64) -> Precise {
  rounded = a + b
  if not rounded.is_finite() { return Precise { rounded } }
  Precise { rounded, rest: if a.abs() >= b.abs() { b - (rounded - a) } else { a - (rounded - b) } }
}
