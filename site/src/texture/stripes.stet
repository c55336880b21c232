// Stripes, counted along each side of the tile. Counting along both makes them slant.
import json { Json }
import ./fixed { Level, ease, half, one, peak, ramp }
import ./space { Point, Seams, are_twins, seams_unless }

pub type Tenths = Int where -640 <= it <= 640
pub type Profile = wave | zigzag | saw | bars

pub data Stripes is Json {
  tenths_across: Tenths = 40,
  tenths_down: Tenths = 0,
  profile: Profile = :wave,
}

pub fn Stripes.level(self, point: Point) -> Level {
  phase = (point.x * @tenths_across + point.y * @tenths_down).floor_mod(10 * one) / 10
  match @profile {
    :wave => ease(peak(phase))
    :zigzag => peak(phase)
    // The drop is kept off the tile's edge, where it would be taken for a seam.
    :saw => (phase + half) % one
    :bars => ramp(peak(phase), half - one / 32, half + one / 32)
  }
}

pub fn Stripes.seams(self) -> Seams? {
  seams_unless(@tenths_across % 10 == 0, @tenths_down % 10 == 0)
}

pub fn Stripes.mended(self) -> Stripes {
  var across = (@tenths_across + 5).round_down(10), down = (@tenths_down + 5).round_down(10)

  // If both counts would round to nothing, the larger becomes one stripe.
  if across == 0 and down == 0 {
    if @tenths_across.abs() >= @tenths_down.abs() {
      across = 10 * @tenths_across.clamp(-1, 1)
    } else {
      down = 10 * @tenths_down.clamp(-1, 1)
    }
  }

  Stripes { ..self, tenths_across: across, tenths_down: down }
}

pub proof fn repeats(stripes: Stripes, a: Point, b: Point) {
  require stripes.seams() is none and are_twins(a, b)
  claim stripes.level(a) == stripes.level(b)
}
