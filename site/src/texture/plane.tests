// Its pixels are 0 and 1000 in the top row, and 2000 and 3000 in the bottom one.
fn quarters() -> Plane {
  Plane.shaded(2, point => point.x / half * 1000 + point.y / half * 2000)
}

expect quarters().pixel(1, 0) == 1000 and quarters().pixel(0, 1) == 2000
expect quarters().at(Point { x: -1, y: one }) == 1000
expect Plane.flat(77).smooth_at(Point { x: -5, y: 123456 }) == 77

test "a smooth reading is exact at a pixel's middle, and mixed between pixels" {
  expect quarters().smooth_at(Point { x: one * 3 / 4, y: one / 4 }) == 1000
  expect quarters().smooth_at(Point { x: one * 3 / 8, y: one / 4 }) == 250
  expect quarters().smooth_at(Point { x: one / 4, y: half }) == 1000
}

test "a smooth reading at an edge takes in the opposite edge" {
  expect quarters().smooth_at(Point { x: 0, y: one / 4 }) == 500
  expect quarters().smooth_at(Point { x: 0, y: 0 }) == 1500
}
