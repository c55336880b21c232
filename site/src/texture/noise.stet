// Perlin's noise, in layers that each have twice as many cells as the one before.
import json { Json }
import ./fixed { Level, Percent, Seed, ease, half, one, saturate, scatter }
import ./space {
  Count, Divisions, Point, Seams, Spot, are_one_place, are_twins, locate, seams_unless,
}

pub type Layers = Int where 1 <= it <= 6
pub type Style = clouds | billows | ridges

// How far right the bottom edge slides, as a percent of the tile's width.
pub type Slant = Int where -100 <= it <= 100

pub data Noise is Json {
  columns: Count = 4,
  rows: Count = 4,
  slant: Slant = 0,
  layers: Layers = 4,
  roughness: Percent = 50,
  style: Style = :clouds,
}

// Sixteen directions round a circle, as cosines out of 64. A direction's sine is four places on.
const slopes: [Int] = [63, 53, 36, 12, -12, -36, -53, -63, -63, -53, -36, -12, 12, 36, 53, 63]

pub fn Noise.level(self, seed: Seed, point: Point) -> Level {
  slide = (point.y * @slant).floor_div(100)
  @level_in_tile(seed, (point.x - slide).floor_mod(one), point.y.floor_mod(one))
}

// The bottom edge only meets the top if it has slid by a whole tile, or not at all.
pub fn Noise.seams(self) -> Seams? { seams_unless(true, @slant % 100 == 0) }

// Halfway between upright and a full slant, it keeps its lean.
pub fn Noise.mended(self) -> Noise {
  Noise { ..self, slant: if @slant.abs() < 50 { 0 } else { 100 * @slant.clamp(-1, 1) } }
}

fn Noise.level_in_tile(self, seed: Seed, x: Level, y: Level) -> Level {
  var total = 0, weights = 0, weight = 1024
  for layer in 0..@layers {
    // The layers are staggered, or their cells' corners would line up and show as a grid.
    stagger = layer * 7919
    swing = swing_at(seed * 8 + layer, x + stagger, y + stagger, @columns << layer, @rows << layer)
    total += weight * @style.shape(swing)
    weights += weight
    weight = weight * @roughness / 100
  }

  total / weights
}

fn Style.shape(self, swing: Int) -> Level {
  match self {
    :clouds => saturate(half + swing)
    :billows => saturate(2 * swing.abs())
    :ridges => saturate(one - 2 * swing.abs())
  }
}

// One layer, which swings smoothly to either side of zero.
fn swing_at(seed: Int, x: Int, y: Int, columns: Divisions, rows: Divisions) -> Int {
  swing_in_cell(seed, locate(x, columns), locate(y, rows), columns, rows)
}

fn swing_in_cell(seed: Int, left: Spot, top: Spot, columns: Divisions, rows: Divisions) -> Int {
  claim never panics

  (right, bottom) = (left.neighbor(1, columns), top.neighbor(1, rows))
  upper = between(
    slope(scatter(seed, left.cell, top.cell), left.part, top.part),
    slope(scatter(seed, right, top.cell), left.part - one, top.part),
    left,
  )
  lower = between(
    slope(scatter(seed, left.cell, bottom), left.part, top.part - one),
    slope(scatter(seed, right, bottom), left.part - one, top.part - one),
    left,
  )
  between(upper, lower, top)
}

// The height at (x, y) of a slope through a corner, whose direction is left to chance.
fn slope(chance: Level, x: Int, y: Int) -> Int {
  (slopes[chance % 16] * x + slopes[(chance + 4) % 16] * y) / 64
}

fn between(from: Int, to: Int, spot: Spot) -> Int { from + (to - from) * ease(spot.part) / one }

pub proof fn repeats(noise: Noise, seed: Seed, a: Point, b: Point) {
  require noise.seams() is none and are_twins(a, b)
  claim noise.level(seed, a) == noise.level(seed, b)
}

// A slant makes no new choices. Each line of the upright noise slides right, by the slant's share
// of how far down it is.
pub proof fn is_the_same_noise_leaning(noise: Noise, seed: Seed, from: Point, to: Point) {
  require to.y == from.y and to.x == from.x + (from.y * noise.slant).floor_div(100)
  claim noise.level(seed, to) == Noise { ..noise, slant: 0 }.level(seed, from)
}

// At any slant, what leaves one side comes back in at the other.
pub proof fn wraps_sideways(noise: Noise, seed: Seed, a: Point, b: Point) {
  require are_twins(a, b) and a.y == b.y
  claim noise.level(seed, a) == noise.level(seed, b)
}

// A layer doesn't jump from one cell to the next, either across or down, even at the tile's edges.
pub proof fn cells_meet(
  seed: Int,
  a: Spot,
  b: Spot,
  cells: Divisions,
  other: Spot,
  others: Divisions,
) {
  require are_one_place(a, b, cells)
  claim swing_in_cell(seed, a, other, cells, others) == swing_in_cell(seed, b, other, cells, others)
  claim swing_in_cell(seed, other, a, others, cells) == swing_in_cell(seed, other, b, others, cells)
}
