// Changes to a mask that treat each pixel by itself.
import json { Json }
import ./fixed { Level, Percent, ease, from_percent, half, one, ramp }

pub data Threshold is Json { cutoff: Percent = 50, softness: Percent = 4 }

pub fn Threshold.apply(self, level: Level) -> Level {
  claim if @softness == 0 {
    result == (if level >= from_percent(@cutoff) { one } else { 0 })
  }

  (cutoff, margin) = (from_percent(@cutoff), from_percent(@softness) / 2)
  ease(ramp(level, cutoff - margin, cutoff + margin))
}

pub data Levels is Json { black: Percent = 25, white: Percent = 75, is_inverted: Bool = false }

pub fn Levels.apply(self, level: Level) -> Level {
  stretched = ramp(level, from_percent(@black), from_percent(@white))
  if @is_inverted { one - stretched } else { stretched }
}

pub type BandCount = Int where 1 <= it <= 32
pub type Lean = Int where 5 <= it <= 95

// Turns a slope into contour lines, like the rings in wood. `lean` is where each band is brightest.
pub data Bands is Json { count: BandCount = 6, lean: Lean = 50 }

pub fn Bands.apply(self, level: Level) -> Level {
  (phase, crest) = (level * @count % one, from_percent(@lean))
  ease(min(ramp(phase, 0, crest), one - ramp(phase, crest, one)))
}

expect Threshold { cutoff: 50, softness: 50 }.apply(half) == half
expect Threshold { cutoff: 50, softness: 50 }.apply(one / 4) == 0
expect Levels {}.apply(one * 3 / 8) == one / 4
expect Levels { is_inverted: true }.apply(one * 3 / 8) == one * 3 / 4
expect [0, 3, 4, 7].map(n => Bands { count: 2, lean: 75 }.apply(n * one / 8)) == [0, one, 0, one]
