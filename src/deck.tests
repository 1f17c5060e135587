import ./helpers { at }

test "the boat holds its course between reports, and is unknown after 30 seconds" {
  start = Clock.monotonic()
  var deck = Deck {}
  expect deck.boat(start) fails :boat_unknown

  deck.report_boat(
    Boat { position: at(100, 0), velocity: Velocity { east: -200, north: 400 } },
    start,
  )
  expect deck.boat(start + 500ms).position == at(99, 2)
  expect deck.boat(start + 30s).position == at(40, 120)
  expect deck.boat(start + 30s + 1us) fails :boat_unknown
}
