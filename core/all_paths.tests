// A plain model of inference, which weighs every path through the modes, one at a time.

pub data Exact { log_likelihood: F64, probabilities: List<List<F64>>, transitions: List<List<F64>> }

// Returns none if no path is possible.
pub fn weigh(
  initial: [F64],
  chances: [List<F64>],
  scores: [List<F64>],
  labels: Map<Size, Size>,
) -> Exact? {
  modes = initial.size
  paths = List
    .filled_by(modes.pow(scores.size), number => {
      List.filled_by(scores.size, step => number / modes.pow(step) % modes)
    })
    .filter(path => labels.all((step, label) => path[step] == label))

  logs = paths.map(path => {
    var total = 0.0
    for step, mode in path {
      chance = if step == 0 { initial[mode] } else { chances[path[step - 1]][mode] }
      total += chance.ln() + scores[step][mode]
    }

    total
  })

  peak = try logs.max()
  if not peak.is_finite() { return none }
  log_likelihood = peak + logs.sum(log => (log - peak).exp()).ln()

  zeros = List.filled(modes, 0.0)
  var probabilities = List.filled(scores.size, zeros), transitions = List.filled(modes, zeros)
  for number, path in paths {
    chance = (logs[number] - log_likelihood).exp()
    for step, mode in path {
      probabilities[step][mode] += chance
      if step > 0 { transitions[path[step - 1]][mode] += chance }
    }
  }

  Exact { log_likelihood, probabilities, transitions }
}

pub fn are_near(a: [List<F64>], b: [List<F64>]) -> Bool {
  if a.map(row => row.size) != b.map(row => row.size) { return false }
  for i, row in a {
    for j, x in row {
      if not x.is_near(b[i][j], 1e-9) { return false }
    }
  }

  true
}
