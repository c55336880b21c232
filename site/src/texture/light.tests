// Lights mid gray, halfway up a slope that rises to the right.
fn lit(light: Light) -> Level {
  light.level(Plane.flat(half), Plane.shaded(16, point => point.x), Point { x: half, y: half })
}

test "a slope is bright when it faces the light, and dark when it faces away" {
  expect lit(Light { angle: 180, shadow: 0 }) > half
  expect lit(Light { angle: 0, shadow: 0 }) < half
  expect lit(Light { angle: 90, shadow: 0 }) == half
}

// That point is in the ninth pixel, whose height is 17/32.
expect lit(Light { depth: 0, shadow: 100 }) == half * 17 / 32
