test "durations are short, and are never rounded up" {
  expect [0s, 999999us, 1s, 59999ms, 1m, 3599s, 1h, 100h].map(length => duration(length))
    == ["0ms", "999ms", "1.0s", "59.9s", "1m00s", "59m59s", "1h00m", "100h00m"]
}

test "there's no share of nothing" { expect percent(1, 3) == "33.3%" and percent(0, 0) == "-" }
