// Tries each kind of box for a seam, knowing nothing of how it's drawn.
import ./bricks { Bricks }
import ./cells { Cells }
import ./dots { Dots }
import ./draw { Inputs, Sources, draw, shade }
import ./fixed { Level, Seed, half, one, scatter }
import ./kind { Kind }
import ./noise { Noise, Style }
import ./op { Op }
import ./plane { Plane }
import ./space { Point, turn }
import ./stripes { Stripes }
import ./tile { Tile }
import ./weave { Weave }

// These are the nearest settings that draw no hard lines, since one of those may fairly lie along
// an edge. Any jump that's left is a seam.
pub fn softened(op: Op) -> Op {
  match op {
    :cells(it) if it.style == :patches => :cells(Cells { ..it, style: :distance })
    :stripes(it) if it.profile == :saw => :stripes(Stripes { ..it, profile: :zigzag })
    :bricks(it) => :bricks(Bricks { ..it, style: :height, bevel: max(it.bevel, 20) })
    :weave(it) => :weave(Weave { ..it, style: :height, gap: min(it.gap, 80) })
    :dots(it) => :dots(Dots { ..it, size: max(it.size, 20), softness: max(it.softness, 20) })
    else => op
  }
}

// Reads a pattern in the finest steps that there are, along a line that crosses an edge. It jumps
// if the step over the edge is well beyond those on either side.
fn jumps_at_edge(op: Op, seed: Seed, point_at: fn(Int) -> Point) -> Bool {
  gray = Frozen.of(Plane.flat(half))
  sources = Sources { channel: :red, first: gray, second: gray, third: gray }
  levels = List.filled_by(16, i => shade(op, seed, sources, point_at((i - 8).floor_mod(one))))
  var steps = List.filled_by(15, i => (levels[i + 1] - levels[i]).abs())
  over_edge = steps.remove(7)
  steps.all(step => over_edge > 2 * step + one / 256)
}

fn has_seam(op: Op, seed: Seed, offset: Level) -> Bool {
  7.any_below(line => {
    along = (offset + line * one / 7) % one
    jumps_at_edge(op, seed, x => Point { x, y: along })
      or jumps_at_edge(op, seed, y => Point { x: along, y })
  })
}

type Ops = List<Op> where it.size <= 12

test "a pattern that's said to leave no seam doesn't jump at any edge" (
  ops: Ops,
  seed: Seed,
  offset: Level,
) {
  for op in Kind.all.map(kind => Op(kind)) + ops {
    if op.kind().sockets().is_empty() { expect not has_seam(softened(op.mended()), seed, offset) }
  }
}

test "that measure finds a real seam" {
  expect has_seam(Op(:gradient), 1, 0)
  expect has_seam(:stripes(Stripes { tenths_down: 1 }), 1, 0)
  expect has_seam(:weave(Weave { threads: 7, pattern: :twill }), 1, 2000)
}

test "Noise is said to leave a seam at just those slants at which it jumps at an edge" {
  noise = Noise { style: each(Style.all) }
  for slant in -100..=100 {
    op = Op.noise(Noise { ..noise, slant })
    expect (op.seams() is not none) == has_seam(op, 1, 0)
  }
}

const side = 16

// Colored speckles, of which this is the square that starts so many pixels across and down.
fn speckles(seed: Int, columns: Int, rows: Int) -> Tile {
  Tile(:color, channel => Plane.shaded(side, point => {
    (column, row) = (point.x * side / one + columns, point.y * side / one + rows)
    scatter(3 * seed + Int(channel), column.floor_mod(side), row.floor_mod(side))
  }))
}

fn drawn_from(op: Op, columns: Int, rows: Int) -> Plane {
  inputs = Inputs {
    first: speckles(1, columns, rows),
    second: speckles(2, columns, rows),
    third: speckles(3, columns, rows),
  }

  draw(op, :gray, 0, side, inputs).red.into_owned()
}

// How far a box's inputs have to move for its picture to move by a pixel across and three down.
fn shift_of_inputs(op: Op) -> (Int, Int) {
  :transform(it) = op else return (1, 3)
  turn(it.tenths_across / 10, 3 * it.tenths_down / 10, 360 - it.angle)
}

// If moving its inputs just moves its picture, a box can't tell where the edges are.
test "every box with an input, but for Heal edges, treats the edges like anywhere else" (ops: Ops) {
  for unmended in if ops.is_empty() { Kind.all.map(kind => Op(kind)) } else { ops } {
    op = unmended.mended()
    if op.kind().sockets().is_empty() or op is :heal(_) { continue }
    (columns, rows) = shift_of_inputs(op)
    unmoved = drawn_from(op, 0, 0)
    expect drawn_from(op, columns, rows)
      == Plane.shaded(side, point => unmoved.at(point.moved(one / side, 3 * one / side)))
  }
}
