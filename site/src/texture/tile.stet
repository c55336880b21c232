import ./colorize { Channel }
import ./fixed { to_byte }
import ./plane { Plane }

// What a wire carries: a gray mask or a color picture.
pub type Medium = gray | color

// What a box puts out. Its planes are shared, so a copy costs nothing.
pub type Tile {
  pub readonly red: Frozen<Plane>,
  pub readonly green: Frozen<Plane>,
  pub readonly blue: Frozen<Plane>,
}
  claim @green.side == @red.side and @blue.side == @red.side

// A gray tile has one plane, which stands for all three channels.
pub fn Tile.new(medium: Medium, plane: fn(Channel) -> Plane) -> Tile {
  red = Frozen.of(plane(:red))
  if medium == :gray { return Tile { red, green: red, blue: red } }
  Tile { red, green: Frozen.of(plane(:green)), blue: Frozen.of(plane(:blue)) }
}

pub fn Tile.plane(self, channel: Channel) -> Frozen<Plane> {
  match channel {
    :red => @red
    :green => @green
    :blue => @blue
  }
}

// Four bytes for each pixel, as a canvas takes them.
pub fn Tile.rgba(self) -> List<u8> {
  claim never panics
  claim @is_shown_by(result)

  side = @red.side
  var bytes = List.filled(4 * side * side, u8(255))
  for row in 0..side {
    for column in 0..side {
      invariant every done in 0..side * side { bytes[4 * done + 3] == 255 }
      invariant every done in 0..row * side + column { @has_color(bytes, done) }

      at = 4 * (row * side + column)
      bytes[at] = to_byte(@red.value.pixel(column, row))
      bytes[at + 1] = to_byte(@green.value.pixel(column, row))
      bytes[at + 2] = to_byte(@blue.value.pixel(column, row))
    }
  }

  bytes
}

pub spec fn Tile.is_shown_by(self, rgba: [u8]) -> Bool {
  pixels = @red.side * @red.side
  rgba.size == 4 * pixels
    and every at in 0..pixels { @has_color(rgba, at) and rgba[4 * at + 3] == 255 }
}

spec fn Tile.has_color(self, rgba: [u8], at: Int) -> Bool {
  rgba[4 * at] == to_byte(@red.value.nth(at))
    and rgba[4 * at + 1] == to_byte(@green.value.nth(at))
    and rgba[4 * at + 2] == to_byte(@blue.value.nth(at))
}

test "a tile's bytes are red, green, blue and alpha, and a gray one's are all alike" {
  levels = [fixed.one, fixed.half, 0]
  expect Tile(:color, channel => Plane.flat(levels[Int(channel)])).rgba() == [255, 128, 0, 255]
  expect Tile(:gray, _ => Plane.flat(fixed.half)).rgba() == [128, 128, 128, 255]
}
