import ./samples { log }
import /tests/machines { poisson }

fn worth(is_picked: [Bool], gains: [F64], begins_sequence: [Bool], switch_cost: F64) -> F64 {
  var total = 0.0
  for step, gain in gains {
    if is_picked[step] { total += gain }
    if not begins_sequence[step] and is_picked[step] != is_picked[step - 1] { total -= switch_cost }
  }

  total
}

test "no other choice of steps is worth more than the best stretches" (seed: u32) {
  var rng = random.new(seed)
  size = rng.below(8)
  gains = List.filled_by(size, _ => if rng.chance(0.1) { -F64.infinity() } else { rng.normal() })
  begins = List.filled_by(size, step => step == 0 or rng.chance(0.2))
  cost = 2.0 * rng.float()
  best = worth(best_stretches(gains, begins, cost), gains, begins, cost)
  for choice in 0..2.pow(size) {
    is_picked = List.filled_by(size, step => (choice >> step) % 2 == 1)
    expect worth(is_picked, gains, begins, cost) <= best + 1e-12
  }
}

test "a division has the parts that were asked for, and each step is in just one" (
  runs: [[u8]],
  seed: u32,
) {
  var rng = random.new(seed)
  sequences =
    (runs.first_items(3) + [[0, 200]]).map(run => log(run.first_items(9).map(x => Int(x))))
  dataset = Dataset(poisson(), sequences)
  count = 2 + rng.below(4)
  if divide(dataset, count, edit rng) is some(parts) {
    expect parts.size == count and not parts.any(part => part.is_empty())
    expect parts.flat_map(part => part).sorted()
      == List.filled_by(dataset.observations.size, step => step)
  }
}

test "steps that are all alike aren't divided" {
  var rng = random.new(1)
  sequences = [log(List.filled(50, 3))]
  expect divide(Dataset(poisson(), sequences), 2, edit rng) is none
}

test "a part that the scores don't call for is a later stay of the largest" {
  var rng = random.new(1)
  sequences = [log([1, 1, 1, 1, 90, 90, 1, 1])]
  parts = divide(Dataset(poisson(), sequences), 3, edit rng) else panic("there's no division")
  expect parts.sorted() == [[0, 1, 2, 3], [4, 5], [6, 7]]
}
