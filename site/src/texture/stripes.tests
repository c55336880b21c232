fn eighths(stripes: Stripes, y: Int) -> List<Level> {
  List.filled_by(4, i => stripes.level(Point { x: i * one / 8, y }))
}

test "each profile has its shape" {
  two = Stripes { tenths_across: 20 }
  expect eighths(Stripes { ..two, profile: :zigzag }, 0) == [0, half, one, half]
  expect eighths(Stripes { ..two, profile: :saw }, 0) == [half, one * 3 / 4, 0, one / 4]
  expect eighths(Stripes { tenths_across: 10, profile: :bars }, 0) == [0, 0, half, one]
}

test "stripes that are counted both ways slant" {
  slanted = Stripes { tenths_across: 20, tenths_down: -10, profile: :zigzag }
  expect eighths(slanted, one / 4) == [half, 0, half, one]
}

test "part of a stripe leaves a seam, which the nearest whole number mends" {
  expect Stripes { tenths_across: 45 }.seams() == some(:left_and_right)
  expect Stripes { tenths_down: -3 }.seams() == some(:top_and_bottom)
  uneven = Stripes { tenths_across: 47, tenths_down: -23 }
  expect uneven.mended() == Stripes { tenths_across: 50, tenths_down: -20 }
}

test "less than half a stripe is mended to one stripe, and not to none" {
  expect Stripes { tenths_across: 4 }.mended() == Stripes { tenths_across: 10 }
  expect Stripes { tenths_across: 1, tenths_down: -5 }.mended()
    == Stripes { tenths_across: 0, tenths_down: -10 }
}
