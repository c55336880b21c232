import ./fixed { half, one, scatter }
import ./space { Point }

expect average([900, 0, 0, 0, 0], 1000) == [300, 300, 0, 0, 300]
expect average([0, 0, 0, 0, 800], 1500) == [200, 100, 100, 200, 200]

fn speckles() -> Plane { Plane.shaded(16, point => scatter(1, point.x, point.y)) }

fn rolled(plane: Plane, columns: u8, rows: u8) -> Plane {
  (x, y) = (Int(columns) * one / 16, Int(rows) * one / 16)
  Plane.shaded(16, point => plane.at(Point { x: point.x + x, y: point.y + y }))
}

expect Blur { across: 0, down: 0 }.apply(speckles()) == speckles()

test "a blur treats the edges like anywhere else" (blur: Blur, columns: u8, rows: u8) {
  expect blur.apply(rolled(speckles(), columns, rows))
    == rolled(blur.apply(speckles()), columns, rows)
}

test "blurring down leaves upright stripes alone, and blurring across doesn't" {
  upright = Plane.shaded(16, point => if point.x < half { 0 } else { one })
  expect Blur { across: 0, down: 100 }.apply(upright) == upright
  expect Blur { across: 100, down: 0 }.apply(upright).pixel(0, 0) > one / 4
}
