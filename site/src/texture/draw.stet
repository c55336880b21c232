// Works out one box's tile from its settings and its inputs, and from nothing else.
import ./bricks
import ./cells
import ./colorize { Channel }
import ./dots
import ./fixed { Level, Seed, half, one }
import ./gradient
import ./light
import ./noise
import ./op { Op }
import ./plane { Plane, Side, planes_repeat }
import ./space { Point, are_near_twins, is_near }
import ./stripes
import ./tile { Medium, Tile }
import ./transform
import ./warp
import ./weave

// What's at each of a box's sockets.
pub data Inputs { first: Tile? = none, second: Tile? = none, third: Tile? = none }

// The planes from which one channel is worked out.
pub data Sources {
  channel: Channel,
  first: Frozen<Plane>,
  second: Frozen<Plane>,
  third: Frozen<Plane>,
}

pub fn draw(op: Op, medium: Medium, seed: Seed, side: Side, inputs: Inputs) -> Tile {
  claim never panics
  claim terminates
  claim result.red.side == side

  Tile(medium, channel => {
    sources = sources_for(op, channel, inputs)
    Plane.shaded(side, point => shade(op, seed, sources, point))
  })
}

// A box that works on either medium treats each channel alike, so gray inputs give a gray tile.
pub fn medium_needed(op: Op, inputs: Inputs) -> Medium {
  has_color = is_colored(inputs.first) or is_colored(inputs.second) or is_colored(inputs.third)
  op.kind().gives else if has_color { :color } else { :gray }
}

fn is_colored(input: Tile?) -> Bool {
  input is some(tile) and (tile.green != tile.red or tile.blue != tile.red)
}

// An empty socket reads as mid gray, except for a blend's mask, which lets everything through.
fn sources_for(op: Op, channel: Channel, inputs: Inputs) -> Sources {
  var sources = Sources {
    channel,
    first: plane_or(inputs.first, channel, half),
    second: plane_or(inputs.second, channel, half),
    third: plane_or(inputs.third, channel, one),
  }

  if op is :blur(blur) { sources.first = Frozen.of(blur.apply(sources.first.value)) }
  if op is :grayscale {
    sources.first = plane_or(inputs.first, :red, half)
    sources.second = plane_or(inputs.first, :green, half)
    sources.third = plane_or(inputs.first, :blue, half)
  }

  sources
}

fn plane_or(tile: Tile?, channel: Channel, level: Level) -> Frozen<Plane> {
  tile?.plane(channel) else Frozen.of(Plane.flat(level))
}

// The level of a box's endless picture, at any point.
pub fn shade(op: Op, seed: Seed, sources: Sources, point: Point) -> Level {
  proved require is_near(point)
  claim never panics

  first = sources.first.value
  second = sources.second.value
  third = sources.third.value
  match op {
    :noise(it) => it.level(seed, point)
    :cells(it) => it.level(seed, point)
    :stripes(it) => it.level(point)
    :bricks(it) => it.level(seed, point)
    :weave(it) => it.level(point)
    :dots(it) => it.level(point)
    :gradient(it) => it.level(point)
    :warp(it) => it.level(first, second, point)
    :transform(it) => it.level(first, point)
    :heal(it) => it.level(first, point)
    :threshold(it) => it.apply(first.at(point))
    :levels(it) => it.apply(first.at(point))
    :bands(it) => it.apply(first.at(point))
    :colorize(it) => it.apply(sources.channel, first.at(point))
    :blend(it) => it.apply(first.at(point), second.at(point), third.at(point))
    :light(it) => it.level(first, second, point)
    :grayscale => (54 * first.at(point) + 183 * second.at(point) + 19 * third.at(point)) / 256
    :blur(_) | :output => first.at(point)
  }
}

// If a box's settings leave no seam, its endless picture is the same in every tile. That's only
// half of the guarantee, since it's true of any box that wraps its coordinates. The other half is
// that nothing jumps where they wrap, and each box has its own proof or test of that.
pub proof fn repeats_unless_it_has_seams(op: Op, seed: Seed, sources: Sources, a: Point, b: Point) {
  require op.seams() is none and are_near_twins(a, b)
  claim shade(op, seed, sources, a) == shade(op, seed, sources, b)

  planes_repeat(sources.first.value, a, b)
  planes_repeat(sources.second.value, a, b)
  planes_repeat(sources.third.value, a, b)
  match op {
    :noise(it) => noise.repeats(it, seed, a, b)
    :cells(it) => cells.repeats(it, seed, a, b)
    :stripes(it) => stripes.repeats(it, a, b)
    :bricks(it) => bricks.repeats(it, seed, a, b)
    :weave(it) => weave.repeats(it, a, b)
    :dots(it) => dots.repeats(it, a, b)
    :gradient(it) => gradient.repeats(it, a, b)
    :warp(it) => warp.repeats(it, sources.first.value, sources.second.value, a, b)
    :transform(it) => transform.repeats(it, sources.first.value, a, b)
    :light(it) => light.repeats(it, sources.first.value, sources.second.value, a, b)
    else => {}
  }
}
