// Terms that claims use for rows of numbers, which have one number for each mode.

// There's a row for each mode too, as in a table of transitions.
pub spec fn is_square(rows: [List<F64>], size: Int) -> Bool {
  rows.size == size and every row in rows { row.size == size }
}

// All of the probability is on the label.
pub spec fn is_certain(row: [F64], label: Int) -> Bool {
  0 <= label < row.size and every mode, chance in row {
    chance == if mode == label { 1.0 } else { 0.0 }
  }
}
