// Lights a picture from one side, as if a mask were its height.
import json { Json }
import ./fixed { Degrees, Level, Percent, from_percent, half, one, saturate, times }
import ./plane { Plane, planes_repeat }
import ./space { Point, are_near_twins, is_near, length, turn }

// `shadow` darkens the hollows, whichever way they face.
pub data Light is Json { angle: Degrees = 235, depth: Percent = 35, shadow: Percent = 20 }

// Slopes are measured over this distance and not over a pixel, so that all sizes look alike.
const reach = one / 512

pub fn Light.level(self, surface: Plane, height: Plane, point: Point) -> Level {
  proved require is_near(point)
  claim never panics

  across = rise(height, point, reach, 0)
  down = rise(height, point, 0, reach)
  @apply(surface.at(point), height.at(point), across, down)
}

type Rise = Int where -one <= it <= one

fn rise(height: Plane, point: Point, x: Level, y: Level) -> Rise {
  height.smooth_at(point.moved(x, y)) - height.smooth_at(point.moved(-x, -y))
}

fn Light.apply(self, surface: Level, height: Level, across: Rise, down: Rise) -> Level {
  (toward, sideways) = turn(across * @depth / 4, down * @depth / 4, 360 - @angle)

  // This is 0 for flat ground, and positive for ground that falls away toward the light.
  facing = -toward * one / length(length(toward, sideways), one)
  shaded = times(surface, one - times(one - height, from_percent(@shadow)))
  saturate(shaded + shaded * facing * 2 / (3 * one) + max(facing, 0) / 8)
}

pub proof fn repeats(light: Light, surface: Plane, height: Plane, a: Point, b: Point) {
  require are_near_twins(a, b)
  claim light.level(surface, height, a) == light.level(surface, height, b)

  planes_repeat(surface, a, b)
  planes_repeat(height, a, b)
  planes_repeat(height, a.moved(reach, 0), b.moved(reach, 0))
  planes_repeat(height, a.moved(-reach, 0), b.moved(-reach, 0))
  planes_repeat(height, a.moved(0, reach), b.moved(0, reach))
  planes_repeat(height, a.moved(0, -reach), b.moved(0, -reach))
}
