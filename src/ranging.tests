import ./helpers { at }

test "a range is half of the way that sound goes, leaving out the trap's delay" {
  expect measure(at(0, 0), 1250ms).distance == 750 * metre
}

test "a range of 500 m to a trap 300 m down puts it about 400 m away on the chart" {
  ring = Range { from: at(0, 0), distance: 500 * metre }.ring(300 * metre)
  expect ring.holds(at(398, 0)) and ring.holds(at(0, -402))
  expect not ring.holds(at(397, 0)) and not ring.holds(at(0, -403))
}
