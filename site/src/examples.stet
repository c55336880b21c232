// The recipes that come with the page.
import ./graph/graph { Graph }
import ./graph/node { Id, Node, RecipeSeed, final_id }
import ./graph/recipe { Recipe }
import ./layout { column_spacing }
import ./texture/blend { Blend }
import ./texture/blur { Blur }
import ./texture/bricks { Bricks }
import ./texture/cells { Cells }
import ./texture/colorize { Color, Colorize, Stop }
import ./texture/dots { Dots }
import ./texture/fixed { Percent }
import ./texture/light { Light }
import ./texture/noise { Noise }
import ./texture/op { Op }
import ./texture/stripes { Stripes }
import ./texture/tile { Medium }
import ./texture/tone { Bands, Threshold }
import ./texture/warp { Warp }
import ./texture/weave { Weave }

pub const examples: List<Recipe> = [
  cobblestones(), walnut(), houndstooth(), marble(), old_wall(), leopard(), glazed_tiles(),
  bad_seam(),
]

pub const blank: Recipe =
  recipe("New texture", 1, [at(0, 0, 1, Op(:noise)), at(4, 0, final_id, :output)])

fn cobblestones() -> Recipe {
  recipe("Cobblestones", 7, [
    at(0, 0, 1, :cells(Cells { style: :patches })),
    at(0, 2, 2, :noise(Noise { columns: 5, rows: 5, layers: 3 })),
    at(0, 4, 3, :cells(Cells {})),
    at(1, 1, 4, :warp(Warp { amount: 16 }), [1, 2]),
    at(1, 3, 5, :warp(Warp { amount: 16 }), [3, 2]),
    at(2, 1, 6, colors([(0, 0x6f7680), (35, 0x9a968c), (70, 0xb9a58a), (100, 0x9c7a62)]), [4]),
    at(2, 3, 7, :threshold(Threshold { cutoff: 14, softness: 36 }), [5]),
    at(2, 5, 8, :noise(Noise { columns: 12, rows: 12, layers: 5, roughness: 65 })),
    at(3, 4, 9, :blend(Blend { mode: :multiply, amount: 45 }), [7, 8]),
    at(4, 2, 10, :light(Light { depth: 35, shadow: 70 }), [6, 9]),
    at(5, 2, final_id, :output, [10], medium: :color),
  ])
}

fn walnut() -> Recipe {
  recipe("Walnut", 12, [
    at(0, 0, 1, :noise(Noise { columns: 3, rows: 1, layers: 3, roughness: 22 })),
    at(1, 0, 2, :bands(Bands { count: 20, lean: 80 }), [1]),
    at(1, 2, 3, :noise(Noise { columns: 70, rows: 3, layers: 3, roughness: 80 })),
    at(2, 1, 4, :blend(Blend { amount: 72 }), [2, 3]),
    at(3, 1, 5, colors([(20, 0x2e190e), (48, 0x74452a), (80, 0xb98352)]), [4]),
    at(4, 1, final_id, :output, [5], medium: :color),
  ])
}

fn houndstooth() -> Recipe {
  recipe("Houndstooth", 3, [
    at(0, 0, 1, :stripes(Stripes { tenths_across: 0, tenths_down: 30, profile: :bars })),
    at(0, 2, 2, :stripes(Stripes { tenths_across: 30, profile: :bars })),
    at(0, 4, 3, :weave(Weave { threads: 24, pattern: :twill, gap: 0, style: :direction })),
    at(1, 1, 4, :blend(Blend { amount: 100 }), [1, 2, 3]),
    at(1, 3, 5, :weave(Weave { threads: 24, pattern: :twill, gap: 0 })),
    at(1, 5, 6, :noise(Noise { columns: 64, rows: 64, layers: 2, roughness: 80 })),
    at(2, 1, 7, colors([(0, 0x28405e), (100, 0xf6ecd8)]), [4]),
    at(2, 4, 8, :blend(Blend { amount: 22 }), [5, 6]),
    at(3, 2, 9, :light(Light { depth: 8, shadow: 45 }), [7, 8]),
    at(4, 2, final_id, :output, [9], medium: :color),
  ])
}

fn marble() -> Recipe {
  recipe("Green marble", 21, [
    at(0, 0, 1, :stripes(Stripes { tenths_across: 20, tenths_down: 10, profile: :zigzag })),
    at(0, 2, 2, :noise(Noise { columns: 3, rows: 3, layers: 6, roughness: 58 })),
    at(1, 1, 3, :warp(Warp { amount: 100 }), [1, 2]),
    at(2, 2, 4, :warp(Warp { amount: 70, angle: 120 }), [3, 2]),
    at(3, 1, 5, colors([(0, 0xf2ead0), (7, 0x6fa08a), (30, 0x1f5647), (100, 0x0a2622)]), [4]),
    at(4, 1, final_id, :output, [5], medium: :color),
  ])
}

fn old_wall() -> Recipe {
  recipe("Old wall", 5, [
    at(0, 0, 1, :bricks(Bricks { rows: 8, gap: 14, style: :patches })),
    at(0, 2, 2, :noise(Noise { columns: 12, rows: 12, layers: 5, roughness: 70 })),
    at(0, 4, 3, :bricks(Bricks { rows: 8, gap: 8, bevel: 22 })),
    at(1, 0, 4, colors([(0, 0xd8cdb8), (1, 0x7e3526), (55, 0xb5553a), (100, 0xd4875a)]), [1]),
    at(1, 4, 5, :blend(Blend { amount: 60 }), [3, 2]),
    at(2, 0, 6, :light(Light { depth: 25, shadow: 40 }), [4, 5]),
    at(3, 2, 7, :warp(Warp { amount: 5 }), [6, 2], medium: :color),
    at(4, 2, final_id, :output, [7], medium: :color),
  ])
}

fn leopard() -> Recipe {
  recipe("Leopard", 9, [
    at(0, 0, 1, :cells(Cells { jitter: 55, style: :distance })),
    at(0, 2, 2, :noise(Noise { columns: 16, rows: 16, layers: 2, roughness: 30 })),
    at(1, 1, 3, :blend(Blend { amount: 30 }), [1, 2]),
    at(
      2,
      0,
      4,
      colors([(26, 0xb36a24), (31, 0x1f140d), (39, 0x1f140d), (43, 0xd9a35a), (75, 0xf2d6a2)]),
      [3],
    ),
    at(2, 2, 5, :noise(Noise { columns: 128, rows: 20, layers: 1 })),
    at(3, 1, 6, :warp(Warp { amount: 7, angle: 80, style: :push }), [4, 5], medium: :color),
    at(4, 1, final_id, :output, [6], medium: :color),
  ])
}

fn glazed_tiles() -> Recipe {
  recipe("Glazed tiles", 4, [
    at(0, 0, 1, :dots(Dots {
      count: 2,
      shape: :ring,
      size: 100,
      softness: 100,
      is_staggered: true,
    })),
    at(0, 2, 2, :dots(Dots {
      count: 2,
      shape: :diamond,
      size: 45,
      softness: 100,
      is_staggered: true,
    })),
    at(1, 1, 3, :blend(Blend { mode: :lighten, amount: 100 }), [1, 2]),
    at(1, 3, 4, :bricks(Bricks { columns: 2, rows: 2, stagger: 0, gap: 2, bevel: 2 })),
    at(
      2,
      1,
      5,
      colors([(12, 0xf5efe0), (20, 0x1b4a8f), (70, 0x3f8fc4), (86, 0xf5efe0), (97, 0xe8a733)]),
      [3],
    ),
    at(2, 3, 6, :blur(Blur { across: 5, down: 5 }), [4]),
    at(3, 2, 7, :light(Light { depth: 20, shadow: 45 }), [5, 6]),
    at(4, 2, final_id, :output, [7], medium: :color),
  ])
}

// This one is wrong on purpose, to show the check for seams.
fn bad_seam() -> Recipe {
  recipe("Dunes with a seam", 2, [
    at(0, 0, 1, :stripes(Stripes { tenths_across: 15, tenths_down: 60 })),
    at(0, 2, 2, :noise(Noise { columns: 3, rows: 3, layers: 2 })),
    at(1, 1, 3, :warp(Warp { amount: 40, angle: 90, style: :push }), [1, 2]),
    at(2, 0, 4, colors([(0, 0xc98d4e), (100, 0xecc48a)]), [3]),
    at(3, 1, 5, :light(Light { depth: 20, angle: 270 }), [4, 3]),
    at(4, 1, final_id, :output, [5], medium: :color),
  ])
}

fn recipe(name: Str, seed: RecipeSeed, nodes: List<Node>) -> Recipe {
  Recipe { name, seed, graph: Graph.of(nodes) catch _ { panic("an example is wired wrongly") } }
}

// Places a node on a grid, in which a box and the gap below it take two rows.
fn at(column: Int, row: Int, id: Id, op: Op, from: [Id] = [], medium: Medium = :gray) -> Node {
  Node {
    id,
    op,
    inputs: [from.get(0), from.get(1), from.get(2)],
    medium,
    x: column * column_spacing,
    y: row * 96,
  }
}

fn colors(stops: [(Percent, Color)]) -> Op {
  :colorize(Colorize { stops: stops.map(((place, color)) => Stop { at: place, color }) })
}
