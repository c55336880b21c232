// All that a box can do, with its settings.
import json { Json }
import ./blend { Blend }
import ./blur { Blur }
import ./bricks { Bricks }
import ./cells { Cells }
import ./colorize { Colorize }
import ./dots { Dots }
import ./gradient { Gradient }
import ./heal { Heal }
import ./kind { Kind }
import ./light { Light }
import ./noise { Noise }
import ./space { Seams }
import ./stripes { Stripes }
import ./tone { Bands, Levels, Threshold }
import ./transform { Transform }
import ./warp { Warp }
import ./weave { Weave }

pub type Op =
  | noise(Noise)
  | cells(Cells)
  | stripes(Stripes)
  | bricks(Bricks)
  | weave(Weave)
  | dots(Dots)
  | gradient(Gradient)
  | blur(Blur)
  | warp(Warp)
  | transform(Transform)
  | heal(Heal)
  | threshold(Threshold)
  | levels(Levels)
  | bands(Bands)
  | colorize(Colorize)
  | blend(Blend)
  | light(Light)
  | grayscale
  | output

pub Op is Json { tag = :member("kind") }

pub fn Op.new(kind: Kind) -> Op {
  claim result.kind() == kind

  match kind {
    :noise => :noise(Noise {})
    :cells => :cells(Cells {})
    :stripes => :stripes(Stripes {})
    :bricks => :bricks(Bricks {})
    :weave => :weave(Weave {})
    :dots => :dots(Dots {})
    :gradient => :gradient(Gradient {})
    :blur => :blur(Blur {})
    :warp => :warp(Warp {})
    :transform => :transform(Transform {})
    :heal => :heal(Heal {})
    :threshold => :threshold(Threshold {})
    :levels => :levels(Levels {})
    :bands => :bands(Bands {})
    :colorize => :colorize(Colorize {})
    :blend => :blend(Blend {})
    :light => :light(Light {})
    :grayscale => :grayscale
    :output => :output
  }
}

pub fn Op.kind(self) -> Kind {
  match self {
    :noise(_) => :noise
    :cells(_) => :cells
    :stripes(_) => :stripes
    :bricks(_) => :bricks
    :weave(_) => :weave
    :dots(_) => :dots
    :gradient(_) => :gradient
    :blur(_) => :blur
    :warp(_) => :warp
    :transform(_) => :transform
    :heal(_) => :heal
    :threshold(_) => :threshold
    :levels(_) => :levels
    :bands(_) => :bands
    :colorize(_) => :colorize
    :blend(_) => :blend
    :light(_) => :light
    :grayscale => :grayscale
    :output => :output
  }
}

// Whether the seed makes any difference.
pub fn Op.is_random(self) -> Bool {
  match self {
    :noise(_) | :cells(_) => true
    :bricks(it) => it.style == :patches
    else => false
  }
}

// The seams that this leaves even when all of its inputs repeat cleanly.
pub fn Op.seams(self) -> Seams? {
  match self {
    :noise(it) => it.seams()
    :stripes(it) => it.seams()
    :bricks(it) => it.seams()
    :weave(it) => it.seams()
    :gradient(it) => it.seams()
    :transform(it) => it.seams()
    else => none
  }
}

// The nearest settings that leave no seam.
pub fn Op.mended(self) -> Op {
  claim result.seams() is none and result.kind() == @kind()
  claim keeps_the_look(self, result)
  claim if @seams() is none { result == self }

  match self {
    :noise(it) => :noise(it.mended())
    :stripes(it) => :stripes(it.mended())
    :bricks(it) => :bricks(it.mended())
    :weave(it) => :weave(it.mended())
    :gradient(it) => :gradient(it.mended())
    :transform(it) => :transform(it.mended())
    else => self
  }
}

// Only the settings that can leave a seam have moved, none has gone far, and there's still a
// pattern. Stripes are the only kind whose counts can be zero.
spec fn keeps_the_look(before: Op, after: Op) -> Bool {
  match (before, after) {
    (:noise(a), :noise(b)) => b == Noise { ..a, slant: b.slant } and (b.slant - a.slant).abs() <= 50
    (:stripes(a), :stripes(b)) => b.profile == a.profile
      and (b.tenths_across - a.tenths_across).abs() < 10
      and (b.tenths_down - a.tenths_down).abs() < 10
      and ((b.tenths_across, b.tenths_down) != (0, 0) or b == a)
    (:bricks(a), :bricks(b)) => b == Bricks { ..a, rows: b.rows } and (b.rows - a.rows).abs() <= 1
    (:weave(a), :weave(b)) =>
      b == Weave { ..a, threads: b.threads } and (b.threads - a.threads).abs() < a.pattern.period
    (:gradient(a), :gradient(b)) => b.direction == a.direction
    (:transform(a), :transform(b)) => (b.shift_across, b.shift_down)
        == (a.shift_across, a.shift_down)
      and (b.tenths_across - a.tenths_across).abs() < 10
      and (b.tenths_down - a.tenths_down).abs() < 10
      and (b.angle - a.angle).abs() <= 45
    else => after == before
  }
}
