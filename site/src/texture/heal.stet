// Hides a seam at a tile's edges, by fading there into the middle of the tile.
import json { Json }
import ./fixed { Level, ease, from_percent, half, mix, one, peak, ramp }
import ./plane { Plane }
import ./space { Coordinate, Point }

pub type Width = Int where 20 <= it <= 90

pub data Heal is Json { width: Width = 50 }

pub fn Heal.level(self, source: Plane, point: Point) -> Level {
  (x, y) = (point.x.floor_mod(one), point.y.floor_mod(one))
  mix(@healed_across(source, x, y + half), @healed_across(source, x, y), @share_kept(y))
}

fn Heal.healed_across(self, source: Plane, x: Level, y: Coordinate) -> Level {
  mix(source.at(Point { x: x + half, y }), source.at(Point { x, y }), @share_kept(x))
}

fn Heal.share_kept(self, position: Level) -> Level {
  // The picture's own seam is at the edges, and the moved copy's is in the middle. Neither shows.
  claim if position == 0 or position == one { result == 0 }
  claim if (position - half).abs() < one / 20 { result == one }

  ease(ramp(peak(position), 0, from_percent(@width)))
}

test "a healed gradient ends as it begins, and keeps its middle" {
  gradient = Plane.shaded(64, point => (point.x + point.y) / 2)
  healed = Plane.shaded(64, point => Heal {}.level(gradient, point))
  expect (healed.pixel(0, 20) - healed.pixel(63, 20)).abs() < one / 64
  expect (healed.pixel(20, 0) - healed.pixel(20, 63)).abs() < one / 64
  expect healed.pixel(20, 40) == gradient.pixel(20, 40)
}
