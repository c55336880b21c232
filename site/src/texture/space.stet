// Every box describes an endless picture. Its tile is the square of that from (0, 0) to (one, one).
import ./fixed { Degrees, Level, cosine, one, sine }

pub type Coordinate = Int where -(1 << 30) <= it <= 1 << 30
pub data Point { x: Coordinate, y: Coordinate }

// How many equal cells a tile's side is cut into.
pub type Divisions = Int where 1 <= it <= 1 << 16

// How many columns or rows a pattern has.
pub type Count = Int where 1 <= it <= 128

// Which cell of its tile a coordinate is in, and how far into that cell it is.
pub data Spot { cell: Size, part: Level }

// The edges at which a tile fails to meet its neighbors.
pub type Seams = left_and_right | top_and_bottom | all_four

// Whether two points are at the same place in their tiles. If a picture is always the same at two
// such points, copies of its tile make up the endless picture exactly.
pub spec fn are_twins(a: Point, b: Point) -> Bool {
  (a.x - b.x) % one == 0 and (a.y - b.y) % one == 0
}

// Twins within a thousand tiles of the origin, which leaves room to scale and push them.
pub spec fn are_near_twins(a: Point, b: Point) -> Bool {
  are_twins(a, b) and is_near(a) and is_near(b)
}

pub spec fn is_near(point: Point) -> Bool {
  -1000 * one <= point.x <= 1000 * one and -1000 * one <= point.y <= 1000 * one
}

pub fn Point.moved(self, x: Int, y: Int) -> Point { Point { x: @x + x, y: @y + y } }

pub table seams_unless(fits_across: Bool, fits_down: Bool) -> Seams? {
  true  | true  => none
  false | true  => :left_and_right
  true  | false => :top_and_bottom
  false | false => :all_four
}

pub fn locate(coordinate: Int, cells: Divisions) -> Spot {
  claim 0 <= result.cell < cells

  // The cells run on evenly from one tile into the next.
  claim result.cell * one + result.part == (coordinate * cells).floor_mod(cells * one)
  claim result.part < one

  scaled = coordinate.floor_mod(one) * cells
  Spot { cell: scaled / one, part: scaled % one }
}

pub proof fn spots_repeat(a: Int, b: Int, cells: Divisions) {
  require (a - b) % one == 0
  claim locate(a, cells) == locate(b, cells)
}

// The cell that's `step` cells on, where the first one comes again after the last.
pub fn Spot.neighbor(self, step: Int, cells: Divisions) -> Int { (@cell + step).floor_mod(cells) }

// Whether two spots are one place. A cell's far side is the next one's near side, and at a tile's
// edge the last cell's far side is the first one's near side. A picture that isn't the same from
// both sides has a seam there, though it may well be the same in every tile.
pub spec fn are_one_place(a: Spot, b: Spot, cells: Divisions) -> Bool {
  next = if a.cell == cells - 1 { 0 } else { a.cell + 1 }
  a.cell < cells and (a == b or (a.part == one and b.cell == next and b.part == 0))
}

// Turns an offset clockwise, as it's seen on the screen.
pub fn turn(x: Coordinate, y: Coordinate, angle: Degrees) -> (Int, Int) {
  claim result.0.abs() <= x.abs() + y.abs() and result.1.abs() <= x.abs() + y.abs()
  claim if angle == 0 or angle == 360 { result == (x, y) }
  claim if angle == 90 { result == (-y, x) }
  claim if angle == 180 { result == (-x, -y) }
  claim if angle == 270 { result == (y, -x) }

  (cos, sin) = (cosine(angle), sine(angle))
  ((x * cos - y * sin).floor_div(one), (x * sin + y * cos).floor_div(one))
}

// This is the only use of floats in a texture. Their square root is exact in every browser.
pub fn length(x: Coordinate, y: Coordinate) -> Coordinate {
  claim never panics
  claim result >= 0
  claim if y == one { result > 0 }

  F64(x * x + y * y).sqrt().to_int_clamped(0, 1 << 30)
}

expect turn(5, 2, 90) == (-2, 5)
expect length(-3000, 4000) == 5000
expect locate(one * 5 / 8, 4) == Spot { cell: 2, part: one / 2 }
expect locate(-one / 8, 4) == Spot { cell: 3, part: one / 2 }
expect [-1, 0, 1, 4].map(step => locate(0, 4).neighbor(step, 4)) == [3, 0, 1, 0]
