// Hides a seam at a tile's edges, by fading there into the middle of the tile.
import json { Json }
import ./fixed { Level, ease, from_percent, half, mix, one, peak, ramp }
import ./plane { Plane }
import ./space { Coordinate, Point }

pub type Width = Int where 20 <= it <= 90

pub data Heal is Json { width: Width = 50 }

pub fn Heal.level(self, source: Plane, point: Point) -> Level {
  (x, y) = (point.x.floor_mod(one), point.y.floor_mod(one))
  mix(@healed_across(source, x, y + half), @healed_across(source, x, y), @share_kept(y))
}

fn Heal.healed_across(self, source: Plane, x: Level, y: Coordinate) -> Level {
  mix(source.at(Point { x: x + half, y }), source.at(Point { x, y }), @share_kept(x))
}

fn Heal.share_kept(self, position: Level) -> Level {
  // The picture's own seam is at the edges, and the moved copy's is in the middle. Neither shows.
  claim if position == 0 or position == one { result == 0 }
  claim if min(position, one - position) <= one / 512 { result <= one / 256 }
  claim if (position - half).abs() < one / 20 { result == one }

  ease(ramp(peak(position), 0, from_percent(@width)))
}

// Whatever the source's own edges are like, the strip along a healed edge is a copy of the strip
// along the middle, where there's no seam. That's so to within one shade in 256, as far in as the
// middle of a thumbnail's outer pixels.
pub proof fn edges_are_like_the_middle(heal: Heal, source: Plane, near: Int, along: Level) {
  require -one / 512 <= near <= one / 512
  claim are_alike(
    heal.level(source, Point { x: near, y: along }),
    heal.level(source, Point { x: near + half, y: along }),
  )
  claim are_alike(
    heal.level(source, Point { x: along, y: near }),
    heal.level(source, Point { x: along, y: near + half }),
  )

  (edge, middle) = (near.floor_mod(one), near + half)
  place = along.floor_mod(one)

  // At the left and right, both of the rows that are mixed are like their middles.
  mixes_are_alike(
    heal.healed_across(source, edge, place + half),
    heal.healed_across(source, edge, place),
    heal.healed_across(source, middle, place + half),
    heal.healed_across(source, middle, place),
    heal.share_kept(place),
  )

  // At the top and bottom, the row that's faded in is the middle one.
  prove heal.healed_across(source, place, edge + half) == heal.healed_across(source, place, middle)
}

proof fn mixes_are_alike(a: Level, b: Level, c: Level, d: Level, amount: Level) {
  require are_alike(a, c) and are_alike(b, d)
  claim are_alike(mix(a, b, amount), mix(c, d, amount))
}

spec fn are_alike(a: Level, b: Level) -> Bool { (a - b).abs() <= one / 256 }

test "a healed gradient ends as it begins, and keeps its middle" {
  gradient = Plane.shaded(64, point => (point.x + point.y) / 2)
  healed = Plane.shaded(64, point => Heal {}.level(gradient, point))
  expect (healed.pixel(0, 20) - healed.pixel(63, 20)).abs() < one / 64
  expect (healed.pixel(20, 0) - healed.pixel(20, 63)).abs() < one / 64
  expect healed.pixel(20, 40) == gradient.pixel(20, 40)
}
