// Voronoi cells, for stones, scales and cracks. Each square of a grid has one site in it, and every
// point belongs to the site that's nearest.
import json { Json }
import ./fixed { Level, Percent, Seed, half, one, saturate, scatter }
import ./space { Count, Point, Spot, are_one_place, are_twins, length, locate }

pub type Style = borders | distance | patches

pub data Cells is Json {
  columns: Count = 5,
  rows: Count = 5,
  jitter: Percent = 85,
  style: Style = :borders,
}

// A site's square, and where the site is when seen from the point that's being shaded.
data Site { column: Int, row: Int, x: Int, y: Int }

// The two nearest sites are always within two squares. Trying the closer squares first lets most of
// the others be skipped.
const squares: List<(Int, Int)> =
  List.filled_by(25, i => (i % 5 - 2, i / 5 - 2)).sorted_by(((x, y)) => x * x + y * y)

pub fn Cells.level(self, seed: Seed, point: Point) -> Level {
  claim never panics

  @level_at(seed, locate(point.x, @columns), locate(point.y, @rows))
}

fn Cells.level_at(self, seed: Seed, across: Spot, down: Spot) -> Level {
  var nearest = Site { column: 0, row: 0, x: 4 * one, y: 0 }
  var second = nearest
  for (step_x, step_y) in squares {
    (gap_x, gap_y) = (gap(across, step_x), gap(down, step_y))
    if gap_x * gap_x + gap_y * gap_y >= second.squared_distance() { continue }
    site = @site(seed, across, down, step_x, step_y)
    if site.squared_distance() < nearest.squared_distance() {
      second = nearest
      nearest = site
    } else if site.squared_distance() < second.squared_distance() {
      second = site
    }
  }

  (near, far) = (length(nearest.x, nearest.y), length(second.x, second.y))
  match @style {
    :borders => saturate((far - near) * one / max(far + near, 1))
    :distance => saturate(near)
    :patches => scatter(seed * 8 + 2, nearest.column, nearest.row)
  }
}

fn Cells.site(self, seed: Seed, across: Spot, down: Spot, step_x: Int, step_y: Int) -> Site {
  proved require -2 <= step_x <= 2 and -2 <= step_y <= 2
  claim never panics

  (column, row) = (across.neighbor(step_x, @columns), down.neighbor(step_y, @rows))
  Site {
    column,
    row,
    x: step_x * one + @jittered(scatter(seed * 8, column, row)) - across.part,
    y: step_y * one + @jittered(scatter(seed * 8 + 1, column, row)) - down.part,
  }
}

fn Cells.jittered(self, chance: Level) -> Int { half + (chance - half) * @jitter / 100 }

fn Site.squared_distance(self) -> Int { @x * @x + @y * @y }

// How far it is to the near side of the square that's `step` squares away.
fn gap(spot: Spot, step: Int) -> Int {
  max(max(step * one - spot.part, spot.part - (step + 1) * one), 0)
}

pub proof fn repeats(cells: Cells, seed: Seed, a: Point, b: Point) {
  require are_twins(a, b)
  claim cells.level(seed, a) == cells.level(seed, b)
}

// Both sides of a line of the grid agree on where each site is and which it is, even at the tile's
// edges.
pub proof fn sites_agree(
  cells: Cells,
  seed: Seed,
  a: Spot,
  b: Spot,
  other: Spot,
  step: Int,
  aside: Int,
) {
  require a != b and -1 <= step <= 2 and -2 <= aside <= 2
  claim if are_one_place(a, b, cells.columns) {
    cells.site(seed, a, other, step, aside) == cells.site(seed, b, other, step - 1, aside)
  }

  claim if are_one_place(a, b, cells.rows) {
    cells.site(seed, other, a, aside, step) == cells.site(seed, other, b, aside, step - 1)
  }
}
