import test_tabs { BrowserTab, css, wait }
import ../graph/edits { finish, put }
import ../graph/graph { Graph }
import ../graph/recipe { Recipe }
import ../steps {
  drag, enter, open_example, open_recipe, saved_recipe, select, thumbnail, work_done,
}
import ../texture/bricks { Bricks }
import ../texture/dots { Dots }
import ../texture/op { Op }
import ../texture/weave { Weave }

with test_tabs

test "the page redraws only what's downstream of an edit" {
  tab = open_example("Houndstooth")
  select(tab, 8)

  // Blend 8 feeds Light 9, which feeds the final tile.
  enter(tab, "Amount, exactly", "60")
  expect work_done(tab) == "Redrew 3 of 10 boxes"
  drag(tab, "#box-8", "#board")
  expect work_done(tab) == "Redrew 0 of 10 boxes"

  // Only Noise 6 is random, and it feeds Blend 8.
  enter(tab, "Seed", "99")
  expect work_done(tab) == "Redrew 4 of 10 boxes"
}

test "after edits that come faster than the workers, every picture shows the last one" {
  set_time_limit(120s)
  tab = open_example("Walnut")
  select(tab, 5)
  pause = each(0ms, 90ms, 265ms)
  for color in ["#ff0000", "#0000ff"] {
    for number in 1..=3 {
      tab.type("Color {number}", color)
      wait(pause)
    }
  }

  // The preview shows the draft at first, and then the sharp picture.
  for delay in [50ms, 1s] {
    wait(delay)
    previewed = tab.color_at(css(".grid canvas"), 50.0, 50.0)
    expect previewed == thumbnail(tab, 0) and (previewed.r, previewed.b) == (0, 255)
  }
}

// Opens a pattern that's wired straight to the final tile, and shows its settings.
fn open_pattern(op: Op) -> BrowserTab {
  var graph = Graph()
  finish(edit graph, put(edit graph, op))
  tab = open_recipe(Recipe { name: "Pattern", seed: 1, graph })
  select(tab, 1)
  tab
}

// The red of a pixel in the last of the preview's four tiles, counting along each row in turn.
fn previewed_red(tab: BrowserTab, pixel: Int) -> Int {
  grid = css(".grid canvas")
  scale = tab.bounding_box(grid).width / F64(2 * sharp_side)
  (column, row) = (F64(sharp_side + pixel % sharp_side), F64(sharp_side + pixel / sharp_side))
  tab.color_at(grid, (column + 0.5) * scale, (row + 0.5) * scale).r
}

test "the preview shows an edit that's too fine for the thumbnails" {
  tab = open_pattern(:bricks(Bricks { columns: 32, rows: 32, gap: 14, bevel: 0 }))

  // A brick is 16 pixels square, and its joint grows from one pixel to three.
  beside_joint = 8 * sharp_side + 2
  expect previewed_red(tab, beside_joint) == 255
  enter(tab, "Gap, exactly", "34")
  expect work_done(tab) == "Redrew 1 of 2 boxes"
  expect previewed_red(tab, beside_joint) == 0
}

fn fresh_reds(tab: BrowserTab) -> List<u8> {
  saved = saved_recipe(tab)
  rgba = painter.paint_once(saved.graph.nodes, saved.seed, sharp_side).rgba
  List.filled_by(rgba.size / 4, pixel => rgba[4 * pixel])
}

// Fine patterns with hard lines change at one size and not at another.
test "as a setting is raised by small steps, the preview is always what a save would give" {
  set_time_limit(240s)
  (op, setting) = each(
    (Op.bricks(Bricks { columns: 32, rows: 32, bevel: 0 }), "Gap"),
    (Op.dots(Dots { count: 32, shape: :square, softness: 0 }), "Size"),
    (Op.weave(Weave { threads: 32, style: :direction }), "Gap"),
  )
  tab = open_pattern(op)
  var before = fresh_reds(tab), changes = 0
  for amount in 0..60 by 10 {
    enter(tab, "{setting}, exactly", "{amount}")
    after = fresh_reds(tab)
    for pixel, red in after {
      if red == before[pixel] { continue }
      expect previewed_red(tab, pixel) == red
      changes += 1
      break
    }

    before = after
  }

  expect changes >= 4
}
