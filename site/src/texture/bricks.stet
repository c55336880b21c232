import json { Json }
import ./fixed { Level, Percent, Seed, ease, from_percent, one, peak, ramp, scatter }
import ./space { Count, Point, Seams, Spot, are_twins, locate, seams_unless, spots_repeat }

pub type Style = height | patches

// The gap and the bevel are shares of a brick's shorter side.
pub data Bricks is Json {
  columns: Count = 3,
  rows: Count = 6,
  stagger: Percent = 50,
  gap: Percent = 10,
  bevel: Percent = 20,
  style: Style = :height,
}

pub fn Bricks.level(self, seed: Seed, point: Point) -> Level {
  // A single row has no other to be staggered against, so its joints run on from tile to tile.
  is_odd_row = @rows > 1 and (point.y * @rows).floor_mod(2 * one) >= one
  shift = if is_odd_row { from_percent(@stagger) / @columns } else { 0 }
  @level_at(seed, locate(point.x + shift, @columns), locate(point.y, @rows))
}

fn Bricks.level_at(self, seed: Seed, across: Spot, down: Spot) -> Level {
  most = max(@columns, @rows)
  inset = min(peak(across.part) * most / @columns, peak(down.part) * most / @rows)
  edge = from_percent(@gap)
  match @style {
    :height => ease(ramp(inset, edge, edge + from_percent(@bevel)))
    :patches => if inset < edge { 0 } else { scatter(seed, across.cell, down.cell) }
  }
}

// With an odd number of rows from 3 up, two that aren't staggered meet at the edge. To be cautious,
// that counts even when the stagger is a whole brick.
pub fn Bricks.seams(self) -> Seams? {
  seams_unless(true, @rows == 1 or @rows % 2 == 0 or @stagger == 0)
}

pub fn Bricks.mended(self) -> Bricks {
  if @seams() is none { self } else { Bricks { ..self, rows: @rows.round_up(2) } }
}

pub proof fn repeats(bricks: Bricks, seed: Seed, a: Point, b: Point) {
  require bricks.seams() is none and are_twins(a, b)
  claim bricks.level(seed, a) == bricks.level(seed, b)

  // Twins are at the same spot of the same brick, whether or not their row is shifted.
  shift = from_percent(bricks.stagger) / bricks.columns
  spots_repeat(a.x + shift, b.x + shift, bricks.columns)
  spots_repeat(a.x, b.x, bricks.columns)
  spots_repeat(a.y, b.y, bricks.rows)

  // A whole tile down is a whole number of pairs of rows down.
  if bricks.rows % 2 == 0 {
    pairs = (a.y - b.y) / one * (bricks.rows / 2)
    prove a.y * bricks.rows == b.y * bricks.rows + 2 * one * pairs
    prove (a.y * bricks.rows).floor_mod(2 * one) == (b.y * bricks.rows).floor_mod(2 * one)
  }
}
