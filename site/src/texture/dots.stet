import json { Json }
import ./fixed { Level, Percent, ease, from_percent, half, one, peak, ramp }
import ./space { Count, Point, are_twins, length, locate }

pub type Shape = circle | square | diamond | ring

// A grid of shapes. If it's staggered, there's another shape in each gap between four.
pub data Dots is Json {
  count: Count = 4,
  shape: Shape = :circle,
  size: Percent = 55,
  softness: Percent = 10,
  is_staggered: Bool = false,
}

pub fn Dots.level(self, point: Point) -> Level {
  (x, y) = (peak(locate(point.x, @count).part), peak(locate(point.y, @count).part))
  middle = @dot(one - x, one - y)
  if @is_staggered { max(middle, @dot(x, y)) } else { middle }
}

// Here `x` and `y` are measured from the dot's center, in half cells.
fn Dots.dot(self, x: Level, y: Level) -> Level {
  radius = from_percent(@size)
  reach = match @shape {
    :circle => length(x, y)
    :square => max(x, y)
    :diamond => x + y
    :ring => (5 * length(x, y) - 4 * radius).abs()
  }

  one - ease(ramp(reach, radius * (100 - @softness) / 100, radius))
}

pub proof fn repeats(dots: Dots, a: Point, b: Point) {
  require are_twins(a, b)
  claim dots.level(a) == dots.level(b)
}

// Each edge is a mirror, so the pixels on its two sides are the same.
pub proof fn edges_meet(dots: Dots, x: Level, y: Level) {
  claim dots.level(Point { x: -x, y }) == dots.level(Point { x, y })
  claim dots.level(Point { x, y: -y }) == dots.level(Point { x, y })
}
