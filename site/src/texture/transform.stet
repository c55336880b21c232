import json { Json }
import ./fixed { Degrees, Level, Percent, from_percent, one }
import ./plane { Plane, planes_repeat }
import ./space { Coordinate, Point, Seams, are_near_twins, are_twins, is_near, seams_unless, turn }

// How many tenths of the picture fit along a side.
pub type Tenths = Int where 1 <= it <= 80

pub data Transform is Json {
  tenths_across: Tenths = 10,
  tenths_down: Tenths = 10,
  angle: Degrees = 0,
  shift_across: Percent = 0,
  shift_down: Percent = 0,
}

pub fn Transform.level(self, source: Plane, point: Point) -> Level {
  proved require is_near(point)
  claim never panics

  source.smooth_at(@origin(point))
}

// The point of the source that ends up at `point`.
fn Transform.origin(self, point: Point) -> Point {
  across = stretch(point.x, @shift_across, @tenths_across)
  down = stretch(point.y, @shift_down, @tenths_down)
  (x, y) = turn(across, down, 360 - @angle)
  Point { x, y }
}

fn stretch(coordinate: Coordinate, shift: Percent, tenths: Tenths) -> Int {
  ((coordinate - from_percent(shift)) * tenths).floor_div(10)
}

pub fn Transform.is_upright(self) -> Bool { @angle % 90 == 0 }

pub fn Transform.seams(self) -> Seams? {
  if not @is_upright() { return :all_four }
  seams_unless(@tenths_across % 10 == 0, @tenths_down % 10 == 0)
}

pub fn Transform.mended(self) -> Transform {
  Transform {
    ..self,
    tenths_across: max((@tenths_across + 5).round_down(10), 10),
    tenths_down: max((@tenths_down + 5).round_down(10), 10),
    angle: (@angle + 45).round_down(90),
  }
}

pub proof fn repeats(transform: Transform, source: Plane, a: Point, b: Point) {
  require transform.seams() is none and are_near_twins(a, b)
  claim transform.level(source, a) == transform.level(source, b)

  keeps_twins(transform, a, b)
  planes_repeat(source, transform.origin(a), transform.origin(b))
}

proof fn keeps_twins(transform: Transform, a: Point, b: Point) {
  require transform.seams() is none and are_near_twins(a, b)
  claim are_twins(transform.origin(a), transform.origin(b))

  stretches_by_whole_tiles(a.x, b.x, transform.shift_across, transform.tenths_across)
  stretches_by_whole_tiles(a.y, b.y, transform.shift_down, transform.tenths_down)
}

proof fn stretches_by_whole_tiles(a: Coordinate, b: Coordinate, shift: Percent, tenths: Tenths) {
  require (a - b) % one == 0 and tenths % 10 == 0
  claim (stretch(a, shift, tenths) - stretch(b, shift, tenths)) % one == 0
}
