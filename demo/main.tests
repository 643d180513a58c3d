import system { FakeStdout }

test "the demo finds the pump's three modes" {
  set_time_limit(120s)
  var stdout = FakeStdout.new()
  code = with Console = edit stdout { main() }
  expect code == 0
  printed = stdout.out.utf8_lossy()
  expect printed.lines().filter(line => line.starts_with("Mode"))
    == ["Mode 0: 1.0 kW, 0.1 knocks", "Mode 1: 3.9 kW, 0.5 knocks", "Mode 2: 5.0 kW, 3.0 knocks"]
}

test "a mode that's never seen to end isn't said to last for good" {
  var rng = random.new(1), stdout = FakeStdout.new()
  steady = Sequence { observations: List.filled(3, Reading { kilowatts: 1.0, knocks: 0 }) }
  fit = regimes.fit(Family { score, refit, parameter_count: 3 }, [steady], 1, edit rng)
  with Console = edit stdout { print_modes(fit) }
  expect stdout.out.utf8_lossy().contains("stays for an unknown time,")
}
