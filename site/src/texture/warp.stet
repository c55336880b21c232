import json { Json }
import ./fixed { Degrees, Level, Percent, half, one }
import ./plane { Plane, planes_repeat }
import ./space { Point, are_near_twins, is_near, turn }

// A push is along one line. A swirl also pushes sideways, by another part of the same mask.
pub type Style = push | swirl

pub data Warp is Json { amount: Percent = 25, angle: Degrees = 0, style: Style = :swirl }

pub fn Warp.level(self, source: Plane, guide: Plane, point: Point) -> Level {
  proved require is_near(point)
  claim never panics

  source.smooth_at(@origin(point, guide.at(point), guide.smooth_at(elsewhere(point))))
}

fn elsewhere(point: Point) -> Point { point.moved(one * 3 / 8, one * 5 / 8) }

// Where the picture is pushed to `point` from, given the mask there and elsewhere.
fn Warp.origin(self, point: Point, here: Level, other: Level) -> Point {
  sideways = if @style == :swirl { other - half } else { 0 }
  (x, y) = turn((here - half) * @amount / 200, sideways * @amount / 200, @angle)
  point.moved(-x, -y)
}

pub proof fn repeats(warp: Warp, source: Plane, guide: Plane, a: Point, b: Point) {
  require are_near_twins(a, b)
  claim warp.level(source, guide, a) == warp.level(source, guide, b)

  planes_repeat(guide, a, b)
  planes_repeat(guide, elsewhere(a), elsewhere(b))
  (here, other) = (guide.at(a), guide.smooth_at(elsewhere(a)))
  planes_repeat(source, warp.origin(a, here, other), warp.origin(b, here, other))
}

test "white pushes the picture along the angle, and mid gray leaves it where it is" {
  ramp = Plane.shaded(8, point => point.x)
  point = Point { x: one * 9 / 16, y: one / 16 }
  push = Warp { amount: 100, style: :push }
  expect push.level(ramp, Plane.flat(half), point) == one * 9 / 16
  expect push.level(ramp, Plane.flat(one), point) == one * 5 / 16
  expect Warp { ..push, angle: 90 }.level(ramp, Plane.flat(one), point) == one * 9 / 16
  expect Warp { amount: 100, angle: 90 }.level(ramp, Plane.flat(one), point) == one * 13 / 16
}
