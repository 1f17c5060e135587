test "a circle holds its edge, and nothing beyond" {
  circle = Circle { centre: Point { east: 10, north: -20 }, radius: 500 }
  expect circle.holds(Point { east: -290, north: 380 })
  expect not circle.holds(Point { east: -291, north: 380 })
  expect not circle.holds(Point { east: -290, north: 381 })
}
