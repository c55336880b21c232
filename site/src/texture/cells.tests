// With no jitter, the four sites are at a quarter and three quarters of the way across and down.
fn level_in_squares(style: Style, x: Int) -> Level {
  Cells { columns: 2, rows: 2, jitter: 0, style }.level(1, Point { x, y: one / 4 })
}

test "borders are black between two cells and white at a site" {
  expect [one / 4, one * 3 / 8, half].map(x => level_in_squares(:borders, x)) == [one, half, 0]
}

test "distance is measured in cells from the nearest site" {
  expect [one / 4, one * 5 / 8, one].map(x => level_in_squares(:distance, x)) == [0, one / 4, half]
}

test "a patch has one shade, which its neighbor doesn't share" {
  expect level_in_squares(:patches, 10) == level_in_squares(:patches, half - 10)
  expect level_in_squares(:patches, half - 10) != level_in_squares(:patches, half + 10)
}

// The second nearest site can be two squares away. If it's missed, the grid's lines show.
test "borders don't jump at the tile's edge" {
  cells = Cells { jitter: 100 }
  seed = each(1..=8)
  for y in 0..one by 64 {
    jump = cells.level(seed, Point { x: one - 1, y }) - cells.level(seed, Point { x: 0, y })
    expect jump.abs() < one / 100
  }
}
