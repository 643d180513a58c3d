// Learns a pump's modes from its power draw and its knocks, as measured each minute of 12 shifts.

import math { tau }
import random
import regimes { Family, Fit, Mode, Sequence, Transition }

// The labels give the modes their numbers, and mode 1 is ordinary pumping.
const idle = 0
const straining = 2

data Reading { kilowatts: F64, knocks: Int }

// In each mode, the power is normally distributed, and the knocks have a Poisson distribution.
data Behavior { kilowatts: F64, deviation: F64, knock_rate: F64 }

fn score(mode: Behavior, reading: Reading) -> F64 {
  distance = (reading.kilowatts - mode.kilowatts) / mode.deviation
  power_score = -0.5 * distance * distance - (mode.deviation * tau.sqrt()).ln()
  knocks = F64(reading.knocks)
  power_score + knocks * mode.knock_rate.ln() - mode.knock_rate - (knocks + 1.0).ln_gamma()
}

fn refit(readings: [Reading], weights: [F64]) -> Behavior? {
  kilowatts = average(readings, weights, reading => reading.kilowatts)
  variance = average(readings, weights, reading => (reading.kilowatts - kilowatts).powi(2))
  knock_rate = average(readings, weights, reading => F64(reading.knocks))

  // The meter is only good to 0.05 kW. With no floor, a mode could shrink onto a single reading and
  // score infinitely well. The rate's floor keeps its logarithm finite.
  Behavior { kilowatts, deviation: max(variance.sqrt(), 0.05), knock_rate: max(knock_rate, 1e-9) }
}

fn average(readings: [Reading], weights: [F64], value: fn(Reading) -> F64) -> F64 {
  math.sum_of_pairs(readings, weights, (reading, weight) => weight * value(reading)) / weights.sum()
}

fn main() {
  var rng = random.new(7)
  shifts = List.filled_by(12, _ => simulate_shift(edit rng))
  sequences = shifts.map(shift => shift.sequence)

  // The pump has to be pumping before it can strain, and it recovers before it stops.
  forbidden = [Transition { from: idle, to: straining }, Transition { from: straining, to: idle }]
  family = Family { score, refit, parameter_count: 3 }
  comparison = regimes.compare(family, sequences, [2, 3, 4, 5], edit rng, forbidden)
  Console.print("{comparison}\n")

  fit = comparison.recommended() else {
    Console.print("No fit used all of its modes.")
    return
  }

  print_modes(fit)
  Console.print("\nThe first shift, minute by minute:")
  Console.print("true   {digits(shifts[0].modes)}")
  Console.print("found  {digits(fit.probabilities[0].map(row => regimes.likeliest_mode(row)))}")
}

fn print_modes(fit: Fit<Behavior>) {
  stays = fit.typical_stays()
  for number, mode in fit.model.modes {
    stay = if stays[number] is some(minutes) {
      "{minutes.to_fixed(1)} minutes"
    } else {
      "for an unknown time"
    }

    chances = fit.model.chain.transitions[number].map(chance => chance.to_fixed(3)).join(" ")
    Console.print(
      "Mode {number}: {mode.kilowatts.to_fixed(1)} kW, {mode.knock_rate.to_fixed(1)} knocks"
    )
    Console.print("  stays {stay}, and the chances of each next mode are {chances}")
  }
}

fn digits(modes: [Mode]) -> Text { modes.map(mode => "{mode}").join("") }

// The rest stands in for real measurements.
data Shift { sequence: Sequence<Reading>, modes: List<Mode> }

const true_behaviors = [
  Behavior { kilowatts: 1.0, deviation: 0.4, knock_rate: 0.1 },
  Behavior { kilowatts: 4.0, deviation: 0.9, knock_rate: 0.5 },
  Behavior { kilowatts: 5.0, deviation: 1.2, knock_rate: 3.0 },
]

const true_chances = [[0.9, 0.1, 0.0], [0.04, 0.9, 0.06], [0.0, 0.2, 0.8]]

fn simulate_shift(edit rng: random.Rng) -> Shift {
  var observations = List<Reading>(), modes = List<Mode>(), mode: Mode = idle
  for _ in 0..80 {
    observations.push(simulate_reading(true_behaviors[mode], edit rng))
    modes.push(mode)
    mode = rng.weighted(true_chances[mode]) else panic("every row has a chance")
  }

  // An engineer looks at the pump twice in a shift, and writes down what it's doing.
  var sequence = Sequence { observations }
  for minute in [20, 60] { sequence.labels[minute] = modes[minute] }
  Shift { sequence, modes }
}

fn simulate_reading(mode: Behavior, edit rng: random.Rng) -> Reading {
  knocks = List.filled_by(60, _ => rng.chance(mode.knock_rate / 60.0)).count(is_knock => is_knock)
  Reading { kilowatts: mode.kilowatts + mode.deviation * rng.normal(), knocks }
}
