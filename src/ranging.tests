import ./helpers { at }

test "a range is half of the way that sound goes, leaving out the trap's delay" {
  expect measure(at(0, 0), 1250ms).distance == 750 * metre
}
