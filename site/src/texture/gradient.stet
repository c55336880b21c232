import json { Json }
import ./fixed { Level, one, peak, saturate }
import ./space { Point, Seams, are_twins, seams_unless }

pub type Direction = across | down

// A fade from black to white. A mirrored one fades back again, and so ends as it began.
pub data Gradient is Json { direction: Direction = :across, is_mirrored: Bool = false }

pub fn Gradient.level(self, point: Point) -> Level {
  along = if @direction == :across { point.x } else { point.y }
  if @is_mirrored { peak(along.floor_mod(one)) } else { saturate(along) }
}

pub fn Gradient.seams(self) -> Seams? {
  seams_unless(@is_mirrored or @direction != :across, @is_mirrored or @direction != :down)
}

pub fn Gradient.mended(self) -> Gradient { Gradient { ..self, is_mirrored: true } }

pub proof fn repeats(gradient: Gradient, a: Point, b: Point) {
  require gradient.seams() is none and are_twins(a, b)
  claim gradient.level(a) == gradient.level(b)
}

// Each edge is a mirror, so the pixels on its two sides are the same.
pub proof fn edges_meet(gradient: Gradient, x: Level, y: Level) {
  require gradient.seams() is none
  claim gradient.level(Point { x: -x, y }) == gradient.level(Point { x, y })
  claim gradient.level(Point { x, y: -y }) == gradient.level(Point { x, y })
}

expect Gradient {}.level(Point { x: 100, y: 900 }) == 100
expect Gradient { direction: :down, is_mirrored: true }.level(Point { x: 1, y: one - 50 }) == 100
expect Gradient { direction: :down }.seams() == some(:top_and_bottom)
