test "a soak is rounded down to whole seconds, and is 0 if the date has gone back" {
  (elapsed, soak) = each((0s, 0), (1s - 1us, 0), (1s, 1), (5_999ms, 5), (-1us, 0), (-72h, 0))
  set_at = Moment.from_ms(1_800_000_000_900)
  expect soak_seconds(set_at, set_at + elapsed) == soak
}
