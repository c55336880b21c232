import json { Json }
import ./fixed { Level, Percent, from_percent, half, mix, one, saturate, times }

pub type Mode = mix | multiply | screen | overlay | add | subtract | darken | lighten | difference

pub data Blend is Json { mode: Mode = :mix, amount: Percent = 50 }

pub fn Blend.apply(self, base: Level, top: Level, mask: Level) -> Level {
  claim if mask == 0 or @amount == 0 { result == base }

  mix(base, @mode.combine(base, top), times(mask, from_percent(@amount)))
}

fn Mode.combine(self, base: Level, top: Level) -> Level {
  saturate(match self {
    :mix => top
    :multiply => times(base, top)
    :screen => one - times(one - base, one - top)
    :overlay if base < half => 2 * times(base, top)
    :overlay => one - 2 * times(one - base, one - top)
    :add => base + top
    :subtract => base - top
    :darken => min(base, top)
    :lighten => max(base, top)
    :difference => (base - top).abs()
  })
}

test "each mode combines a quarter with a half" {
  eighths = Mode.all.map(mode => mode.combine(one / 4, half) * 8 / one)
  expect eighths == [4, 1, 5, 2, 6, 0, 2, 4, 2]
}

expect Mode.overlay.combine(one * 3 / 4, one / 4) == one * 5 / 8
expect Blend { amount: 50 }.apply(0, one, half) == one / 4
