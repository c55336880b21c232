import ./fixed { Level, half, mix, one }
import ./space { Point, Spot, are_one_place, are_twins, locate }

// The number of pixels along a side.
pub type Side = Int where 1 <= it <= 4096

type PackedLevel = u16 where it <= one

// A square of levels, which is a gray mask or one channel of a color picture. Reading past an edge
// comes back in at the opposite one.
pub type Plane { pub readonly side: Side, levels: List<PackedLevel> }
  claim @levels.size == @side * @side

pub fn Plane.flat(level: Level) -> Plane { Plane { side: 1, levels: [u16(level)] } }

// Asks `shade` for the level at the middle of each pixel.
pub fn Plane.shaded(side: Side, shade: fn(Point) -> Level) -> Plane {
  var levels: List<PackedLevel> = List.filled(side * side, 0)
  for row in 0..side {
    y = (row * one + half) / side
    for column in 0..side {
      levels[row * side + column] = u16(shade(Point { x: (column * one + half) / side, y }))
    }
  }

  Plane { side, levels }
}

pub fn Plane.pixel(self, column: Int, row: Int) -> Level { @levels[row * @side + column] }

// A pixel, counting along each row in turn.
pub spec fn Plane.nth(self, at: Int) -> Level { @levels[at] }

// Changes each row and stands it up as a column. Doing so twice changes the rows and then the
// columns, and leaves the plane the right way round.
pub fn Plane.rows_to_columns(self, change: fn([Level]) -> List<Level>) -> Plane {
  var levels: List<PackedLevel> = List.filled(@side * @side, 0)
  for row in 0..@side {
    changed = change(List.filled_by(@side, column => @pixel(column, row)))
    for column, level in changed { levels[column * @side + row] = u16(level) }
  }

  Plane { side: @side, levels }
}

// The level of the pixel that a point is in.
pub fn Plane.at(self, point: Point) -> Level {
  @pixel(locate(point.x, @side).cell, locate(point.y, @side).cell)
}

// The level at a point, mixed from the four nearest pixels.
pub fn Plane.smooth_at(self, point: Point) -> Level {
  @mixed_at(locate(point.x - half / @side, @side), locate(point.y - half / @side, @side))
}

fn Plane.mixed_at(self, across: Spot, down: Spot) -> Level {
  proved require across.cell < @side and down.cell < @side
  claim never panics

  (right, below) = (across.neighbor(1, @side), down.neighbor(1, @side))
  top = mix(@pixel(across.cell, down.cell), @pixel(right, down.cell), across.part)
  bottom = mix(@pixel(across.cell, below), @pixel(right, below), across.part)
  mix(top, bottom, down.part)
}

pub proof fn planes_repeat(plane: Plane, a: Point, b: Point) {
  require are_twins(a, b)
  claim plane.at(a) == plane.at(b)
  claim plane.smooth_at(a) == plane.smooth_at(b)
}

// A smooth reading doesn't jump from one pixel to the next, even at the tile's edges.
pub proof fn pixels_meet(plane: Plane, a: Spot, b: Spot, other: Spot) {
  require are_one_place(a, b, plane.side) and other.cell < plane.side
  claim plane.mixed_at(a, other) == plane.mixed_at(b, other)
  claim plane.mixed_at(other, a) == plane.mixed_at(other, b)
}
