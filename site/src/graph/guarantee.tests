// Draws graphs at random, and measures the pixels of each tile that's called guaranteed or healed.
import random
import ../texture/blend { Blend }
import ../texture/bricks { Bricks }
import ../texture/cells { Cells }
import ../texture/dots { Dots }
import ../texture/fixed { one }
import ../texture/gradient { Gradient }
import ../texture/kind { Kind }
import ../texture/light { Light }
import ../texture/noise { Noise }
import ../texture/op { Op }
import ../texture/plane { Plane }
import ../texture/stripes { Stripes }
import ../texture/tone { Bands, Levels, Threshold }
import ../texture/transform { Transform }
import ../texture/warp { Warp }
import ../texture/weave { Weave }
import ./cache { Cache }
import ./edits { put }
import ./graph { Graph }
import ./node { Id, RecipeSeed, final_id }
import ./seams { verdicts }

// These settings are broad and soft, so that only a seam can make a hard line.
const patterns: List<Op> = [
  :noise(Noise { columns: 2, rows: 3, layers: 2 }),
  :cells(Cells { columns: 3, rows: 2, style: :distance }),
  :stripes(Stripes { tenths_across: 10, tenths_down: -10 }),
  :stripes(Stripes { tenths_across: 15, tenths_down: 4 }),
  :bricks(Bricks { columns: 1, rows: 2, gap: 0, bevel: 100 }),
  :weave(Weave { threads: 2, gap: 0 }),
  :dots(Dots { count: 1, size: 100, softness: 100, is_staggered: true }),
  :gradient(Gradient {}),
  :gradient(Gradient { direction: :down }),
  :gradient(Gradient { is_mirrored: true }),
]

const filters: List<Op> = [
  Op(:heal),
  Op(:heal),
  Op(:heal),
  Op(:blur),
  Op(:colorize),
  :grayscale,
  :warp(Warp { amount: 20, angle: 30 }),
  :transform(Transform { angle: 90, shift_across: 30, shift_down: 20 }),
  :transform(Transform { angle: 30 }),
  :transform(Transform { tenths_down: 5 }),
  :threshold(Threshold { softness: 100 }),
  :levels(Levels { black: 5, white: 95, is_inverted: true }),
  :bands(Bands { count: 1 }),
  :blend(Blend { mode: :multiply, amount: 80 }),
  :light(Light { depth: 1 }),
]

expect Kind.all.all(kind => kind == :output or (patterns + filters).any(op => op.kind() == kind))

// Three patterns and a color picture, and then three rounds of filters that are wired to anything
// from before.
fn random_graph(seed: RecipeSeed, sources: [Op] = patterns) -> Graph {
  var rng = random.new(seed), graph = Graph()
  for _ in 0..3 { _ = put(edit graph, sources[rng.below(sources.size)]) }
  _ = put(edit graph, Op(:colorize), [1])
  for _ in 0..3 {
    givers = graph.nodes.map(node => node.id).filter(id => id != final_id)
    for _ in 0..3 {
      op = filters[rng.below(filters.size)]
      inputs = op.kind().sockets().map(_ => givers[rng.below(givers.size)])

      // A wire of the wrong medium leaves its socket empty.
      _ = put(edit graph, op, inputs) catch :wrong_medium { continue }
    }
  }

  graph
}

// Counts the rows in which two neighbors differ far more than the pixels round about do. The last
// pixel's neighbor is the first.
fn rows_with_a_cliff(plane: Plane, height: Int) -> Int {
  side = plane.side
  List.filled_by(side, row => row).count(row => {
    steps =
      List.filled_by(side, i => (plane.pixel(i, row) - plane.pixel((i + 1) % side, row)).abs())
    side.any_below(i => {
      [-3, -2, 2, 3].all(apart => steps[i] > 4 * steps[(i + apart).floor_mod(side)] + height)
    })
  })
}

// This looks all over the tile, since a warp may have moved a seam off the edge.
fn shows_a_seam(plane: Plane, height: Int) -> Bool {
  turned = plane.rows_to_columns(row => row)
  max(rows_with_a_cliff(plane, height), rows_with_a_cliff(turned, height)) > plane.side / 8
}

// A steep slope can pass for a cliff. It flattens when it's drawn larger, and a seam doesn't.
// But a seam's drop may then be shared between two pixels, so the second look asks for only half.
fn nodes_with_seams(graph: Graph, seed: RecipeSeed) -> List<Id> {
  var suspects = graph.nodes.map(node => node.id)
  for (side, height) in [(96, one / 8), (192, one / 16)] {
    if suspects.is_empty() { break }
    var cache = Cache()
    _ = cache.update(graph, seed, side)
    suspects.retain(id => {
      tile = cache.tile(id) else panic("every node has a tile")
      shows_a_seam(tile.green.value, height)
    })
  }

  suspects
}

data Finding { node: Text, has_warning: Bool, shows_a_seam: Bool }

fn findings(seed: RecipeSeed, sources: [Op] = patterns) -> List<Finding> {
  graph = random_graph(seed, sources: sources)
  found = verdicts(graph)
  with_seams = nodes_with_seams(graph, seed)
  graph.nodes.map(node => {
    Finding {
      node: node.name(),
      has_warning: found.get(node.id) is some(:seamed(_)),
      shows_a_seam: with_seams.has(node.id),
    }
  })
}

test "no tile that's called guaranteed or healed shows a seam" (seed: RecipeSeed) {
  set_time_limit(120s)
  expect findings(seed).filter(it => it.shows_a_seam and not it.has_warning) == []
}

test "many of those tiles are guaranteed or healed, and a seam is found in most of the others" {
  all = List.filled_by(10, seed => seed).flat_map(seed => findings(seed))
  others = all.filter(it => it.has_warning)
  expect all.size / 8 < others.size < all.size / 2
  expect others.count(it => it.shows_a_seam) > others.size / 2
}

// These have a list of their own, since the seeds below need the other to stay as it is.
test "in graphs of slanted noise, seams are found, but only in tiles that have a warning" {
  set_time_limit(120s)
  sources =
    [-100, -60, 35, 100].map(slant => Op.noise(Noise { columns: 2, rows: 3, slant, layers: 2 }))
  all = List.filled_by(12, seed => seed).flat_map(seed => findings(seed, sources: sources))
  expect all.filter(it => it.shows_a_seam and not it.has_warning) == []
  warned = all.count(it => it.has_warning)
  expect warned < all.size * 3 / 4 and all.count(it => it.shows_a_seam) > warned / 2
}

// In the first graph, Threshold 12 steepens bands that have been warped by themselves. The last
// three have a warning, but their largest step also halves each time that their size is doubled.
test "a steep slope isn't taken for a seam" {
  (seed, id) = each((993216, 12), (719725, 12), (102, 8), (893, 12), (943, 12))
  expect not nodes_with_seams(random_graph(seed), seed).has(id)
}

test "a faint seam is found, even where it falls between two pixels" {
  (seed, id) = each((252, 12), (330, 9), (504, 13))
  expect nodes_with_seams(random_graph(seed), seed).has(id)
}
