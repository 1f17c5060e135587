import ./helpers { at }

test "in slack water, a buoy comes straight up" {
  fix = Circle { centre: at(10, 20), radius: 3 * metre }
  expect forecast(fix, 4550, Velocity { east: 0, north: 0 })
    == Surfacing { area: fix, rise_time: 45.5s }
}

test "a buoy drifts downstream as it rises, and a fifth of that is in doubt" {
  fix = Circle { centre: at(10, 20), radius: 3 * metre }
  expect forecast(fix, 100 * metre, Velocity { east: -30, north: 40 })
    == Surfacing { area: Circle { centre: at(-20, 60), radius: 13 * metre }, rise_time: 100s }
}

// It drifts 25.5 cm, and a fifth of that is a little over 5 cm.
test "the doubt is rounded up" {
  fix = Circle { centre: at(0, 0), radius: 0 }
  expect forecast(fix, 1 * metre, Velocity { east: 25, north: 5 }).area.radius == 6
}
