// With no jitter, the four sites are at a quarter and three quarters of the way across and down.
fn level_in_squares(style: Style, x: Int) -> Level {
  Cells { columns: 2, rows: 2, jitter: 0, style }.level(1, Point { x, y: one / 4 })
}

test "borders are black between two cells and white at a site" {
  expect [one / 4, one * 3 / 8, half].map(x => level_in_squares(:borders, x)) == [one, half, 0]
}

test "distance is measured in cells from the nearest site" {
  expect [one / 4, one * 5 / 8, one].map(x => level_in_squares(:distance, x)) == [0, one / 4, half]
}

test "a patch has one shade, which its neighbor doesn't share" {
  expect level_in_squares(:patches, 10) == level_in_squares(:patches, half - 10)
  expect level_in_squares(:patches, half - 10) != level_in_squares(:patches, half + 10)
}

// The second nearest site can be two squares away. If it's missed, the grid's lines show.
test "borders don't jump at the tile's edge" {
  cells = Cells { jitter: 100 }
  seed = each(1..=8)
  for y in 0..one by 64 {
    jump = cells.level(seed, Point { x: one - 1, y }) - cells.level(seed, Point { x: 0, y })
    expect jump.abs() < one / 100
  }
}

// Tries every site of the tile, in each of the tiles round about, and gives them nearest first.
fn sites_by_distance(cells: Cells, seed: Seed, x: Int, y: Int) -> List<Site> {
  var sites = List<Site>()
  for across in -3..cells.columns + 3 {
    for down in -3..cells.rows + 3 {
      (column, row) = (across.floor_mod(cells.columns), down.floor_mod(cells.rows))
      sites.push(Site {
        column,
        row,
        x: across * one + cells.jittered(scatter(seed * 8, column, row)) - x * cells.columns,
        y: down * one + cells.jittered(scatter(seed * 8 + 1, column, row)) - y * cells.rows,
      })
    }
  }

  sites.sorted_by(site => site.x * site.x + site.y * site.y)
}

type Few = Int where 1 <= it <= 6

test "the search finds the sites that trying them all does, on both sides of each edge" (
  columns: Few,
  rows: Few,
  jitter: Percent,
  seed: Seed,
) {
  cells = Cells { columns, rows, jitter }
  (across, down) = (scatter(seed, 1, 2), scatter(seed, 3, 4))
  for (x, y) in [(across, down), (0, down), (one - 1, down), (across, 0), (across, one - 1)] {
    (point, sites) = (Point { x, y }, sites_by_distance(cells, seed, x, y))
    (near, far) = (sites[0].squared_distance().isqrt(), sites[1].squared_distance().isqrt())
    expect Cells { ..cells, style: :distance }.level(seed, point) == min(near, one)
    expect cells.level(seed, point) == (far - near) * one / max(far + near, 1)

    // A point that's right on a border may go to either side.
    tied = sites.filter(site => site.squared_distance() == sites[0].squared_distance())
    shade = Cells { ..cells, style: :patches }.level(seed, point)
    expect tied.any(site => shade == scatter(seed * 8 + 2, site.column, site.row))
  }
}
