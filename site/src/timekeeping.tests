test "a slice is sized to last a tenth of a second, or half of what it takes to draw" {
  expect next_effort(4_000_000, 400ms, 20ms) == 1_000_000
  expect next_effort(4_000_000, 80ms, 20ms) == 5_000_000
  expect next_effort(4_000_000, 400ms, 600ms) == 3_000_000
  expect next_effort(4_000_000, 0s, 5s) == 8_000_000
  expect next_effort(4_000_000, 1m, -1h) == least_effort
}
