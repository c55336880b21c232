// All that a box can do, with its settings.
import json { Json }
import ./blend { Blend }
import ./blur { Blur }
import ./bricks { Bricks }
import ./cells { Cells }
import ./colorize { Colorize }
import ./dots { Dots }
import ./gradient { Gradient }
import ./heal { Heal }
import ./kind { Kind }
import ./light { Light }
import ./noise { Noise }
import ./space { Seams }
import ./stripes { Stripes }
import ./tone { Bands, Levels, Threshold }
import ./transform { Transform }
import ./warp { Warp }
import ./weave { Weave }

pub type Op =
  | noise(Noise)
  | cells(Cells)
  | stripes(Stripes)
  | bricks(Bricks)
  | weave(Weave)
  | dots(Dots)
  | gradient(Gradient)
  | blur(Blur)
  | warp(Warp)
  | transform(Transform)
  | heal(Heal)
  | threshold(Threshold)
  | levels(Levels)
  | bands(Bands)
  | colorize(Colorize)
  | blend(Blend)
  | light(Light)
  | grayscale
  | output

pub Op is Json { tag = :member("kind") }

pub fn Op.new(kind: Kind) -> Op {
  claim result.kind() == kind

  match kind {
    :noise => :noise(Noise {})
    :cells => :cells(Cells {})
    :stripes => :stripes(Stripes {})
    :bricks => :bricks(Bricks {})
    :weave => :weave(Weave {})
    :dots => :dots(Dots {})
    :gradient => :gradient(Gradient {})
    :blur => :blur(Blur {})
    :warp => :warp(Warp {})
    :transform => :transform(Transform {})
    :heal => :heal(Heal {})
    :threshold => :threshold(Threshold {})
    :levels => :levels(Levels {})
    :bands => :bands(Bands {})
    :colorize => :colorize(Colorize {})
    :blend => :blend(Blend {})
    :light => :light(Light {})
    :grayscale => :grayscale
    :output => :output
  }
}

pub fn Op.kind(self) -> Kind {
  match self {
    :noise(_) => :noise
    :cells(_) => :cells
    :stripes(_) => :stripes
    :bricks(_) => :bricks
    :weave(_) => :weave
    :dots(_) => :dots
    :gradient(_) => :gradient
    :blur(_) => :blur
    :warp(_) => :warp
    :transform(_) => :transform
    :heal(_) => :heal
    :threshold(_) => :threshold
    :levels(_) => :levels
    :bands(_) => :bands
    :colorize(_) => :colorize
    :blend(_) => :blend
    :light(_) => :light
    :grayscale => :grayscale
    :output => :output
  }
}

// Whether the seed makes any difference.
pub fn Op.is_random(self) -> Bool {
  match self {
    :noise(_) | :cells(_) => true
    :bricks(it) => it.style == :patches
    else => false
  }
}

// The seams that this leaves even when all of its inputs repeat cleanly.
pub fn Op.seams(self) -> Seams? {
  match self {
    :stripes(it) => it.seams()
    :bricks(it) => it.seams()
    :weave(it) => it.seams()
    :gradient(it) => it.seams()
    :transform(it) => it.seams()
    else => none
  }
}

// The nearest settings that leave no seam.
pub fn Op.mended(self) -> Op {
  claim result.seams() is none and result.kind() == @kind()

  match self {
    :stripes(it) => :stripes(it.mended())
    :bricks(it) => :bricks(it.mended())
    :weave(it) => :weave(it.mended())
    :gradient(it) => :gradient(it.mended())
    :transform(it) => :transform(it.mended())
    else => self
  }
}
