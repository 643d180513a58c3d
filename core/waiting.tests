import random
import ./chain { Chain }
import ./samples { random_targets, uneven_chain }

fn wait_from(next: [F64], transitions: [List<F64>], is_target: [Bool]) -> F64? {
  wait(next.map(chance => chance.ln()), transitions, is_target)
}

// Finds the modes that a path can get to before it has been in a target.
fn reached(starts: [Bool], chain: Chain, is_target: [Bool]) -> List<Bool> {
  var found = copy starts
  for _ in 0..starts.size {
    for from, row in chain.transitions {
      for to, chance in row {
        if found[from] and not is_target[from] and chance > 0.0 { found[to] = true }
      }
    }
  }

  found
}

test "there's no wait just when a path can get to a mode that leads to no target" {
  var rng = random.new(1), endless = 0
  for _ in 0..2000 {
    chain = uneven_chain(edit rng, 1 + rng.below(6), 1e-320)
    modes = List.filled_by(chain.initial.size, mode => mode)
    is_target = random_targets(modes.size, edit rng)
    is_reached = reached(chain.initial.map(chance => chance > 0.0), chain, is_target)
    may_never_end = modes.any(mode => {
      onward = reached(modes.map(each => each == mode), chain, is_target)
      is_reached[mode] and not modes.any(to => onward[to] and is_target[to])
    })

    found = wait_from(chain.initial, chain.transitions, is_target)
    expect (found is none) == may_never_end
    if found is some(steps) { expect steps >= 1.0 } else { endless += 1 }
  }

  expect 200 < endless < 1000
}

// A plain model, which adds up the chance of still waiting at each step, and so counts the steps
// before the one that's waited for. It gives up on long waits.
fn steps_before(chain: Chain, is_target: [Bool]) -> F64? {
  var waiting = copy chain.initial, total = 0.0
  for _ in 0..1000 {
    if waiting.sum() < 1e-20 { return total }
    var after = List.filled(waiting.size, 0.0)
    for from, row in chain.transitions {
      if is_target[from] { continue }
      total += waiting[from]
      for to, chance in row { after[to] += waiting[from] * chance }
    }

    waiting = after
  }

  none
}

test "a wait agrees with going one step at a time, and grows in step as switches get rarer" {
  var rng = random.new(1), compared = 0
  for _ in 0..300 {
    chain = uneven_chain(edit rng, 2 + rng.below(5), 0.1)
    is_target = random_targets(chain.initial.size, edit rng)
    exact = steps_before(chain, is_target) else continue
    compared += 1

    // Slowing every switch stretches all of the wait but the step that ends it.
    for pace in [1.0, 1e-9, 1e-20, 1e-300] {
      slowed = List.filled_by(is_target.size, from => {
        var row = chain.transitions[from].map(chance => chance * pace)
        row[from] += 1.0 - pace
        row
      })

      expected = 1.0 + exact / pace
      expect wait_from(chain.initial, slowed, is_target) is some(steps)
        and steps.is_near(expected, 1e-10 * expected)
    }
  }

  expect compared >= 150
}

test "a wait is infinity only if it's too long for a float" {
  rows: List<List<F64>> = [[1.0, 1e-310], [0.0, 1.0]]
  expect wait_from([1.0, 0.0], rows, [false, true]) == F64.infinity()
  expect wait_from([1e-10, 1.0], rows, [false, true]) is some(steps) and steps.is_near(1e300, 1e290)
}
