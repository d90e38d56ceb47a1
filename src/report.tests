import ./samples { fixed_pump }

test "a printed speed is rounded up, and stays in the pump's range" {
  pump = Pump { ..fixed_pump("A"), min_speed: 62.5, max_speed: 97.336 }
  expect [62.5, 80.00000001, 80.001, 97.336].map(speed => speed_text(pump, speed))
    == ["62.50", "80.00", "80.01", "97.336"]
}
