import ./model { Family }
import ./samples { Range, log, ranges, six_numbers }

fn score_coin(heads: F64, toss: Int) -> F64 {
  (if toss == 1 { heads } else { 1.0 - heads }).ln()
}

fn refit_coin(tosses: [Int], weights: [F64]) -> F64? {
  List.filled_by(tosses.size, at => F64(tosses[at]) * weights[at]).sum() / weights.sum()
}

test "a part's mode rules out other steps only where a trace of them would spoil it" {
  sequences = [log([0, 0, 1])]
  coin = Family { score: score_coin, refit: refit_coin, parameter_count: 1 }
  expect fit_part(Dataset(coin, sequences), [0, 1]) is some(fit) and 0.0 < fit.parameters < 1e-9
  expect fit_part(Dataset(ranges(), sequences), [0, 1])?.parameters == Range { low: 0, high: 0 }
}

test "a stray goes to the part that it stretches least" (seed: u32) {
  var rng = random.new(seed)
  sequences = [log([3, 103, 1, 101, 106, 6, 4])]
  expect completed(Dataset(ranges(), sequences), [[0], [1]], edit rng) == [[0, 2, 5, 6], [1, 3, 4]]
}

test "parts can't be completed if none can stretch to a stray" {
  var rng = random.new(1)
  sequences = [log([3, 103, 50])]
  family = six_numbers(is_strict: each(true, false))
  expect completed(Dataset(family, sequences), [[0], [1]], edit rng) is none
}

test "no transition is counted from one sequence to the next" {
  expect count_moves([[0, 1], [2]], [true, false, true])
    == Counts { initial: [1.0, 1.0], transitions: [[1.0, 0.0], [0.0, 0.0]] }
}

test "a blip goes to the stay before it, or after it at the start of a sequence" {
  path: List<Int> = [1, 0, 0, 0, 0, 0, 1, 0, 0, 1, 1, 1, 1, 1, 2]
  begins = List.filled_by(path.size, step => step == 0)
  expect path_of(without_blips(parts_of(path, [[], [], []]), begins))
    == [0, 0, 0, 0, 0, 0, 0, 0, 0, 1, 1, 1, 1, 1, 2]
}
