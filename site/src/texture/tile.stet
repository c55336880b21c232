import ./colorize { Channel }
import ./fixed { to_byte }
import ./plane { Plane }

// What a wire carries.
pub table Medium | noun: Str {
  gray           | "a gray mask"
  color          | "a color picture"
}

// What a box puts out. Its planes are shared, so a copy costs nothing.
pub type Tile {
  pub readonly red: Frozen<Plane>,
  pub readonly green: Frozen<Plane>,
  pub readonly blue: Frozen<Plane>,
}
  claim @green.side == @red.side and @blue.side == @red.side

// A gray tile has one plane, which stands for all three channels.
pub fn Tile.new(medium: Medium, plane: fn(Channel) -> Plane) -> Tile {
  red = Frozen.of(plane(:red))
  if medium == :gray { return Tile { red, green: red, blue: red } }
  Tile { red, green: Frozen.of(plane(:green)), blue: Frozen.of(plane(:blue)) }
}

pub fn Tile.plane(self, channel: Channel) -> Frozen<Plane> {
  match channel {
    :red => @red
    :green => @green
    :blue => @blue
  }
}

// Four bytes for each pixel, as a canvas takes them.
pub fn Tile.rgba(self) -> List<u8> {
  claim never panics

  side = @red.side
  var bytes = List.filled(4 * side * side, u8(255))
  for row in 0..side {
    for column in 0..side {
      at = 4 * (row * side + column)
      bytes[at] = to_byte(@red.value.pixel(column, row))
      bytes[at + 1] = to_byte(@green.value.pixel(column, row))
      bytes[at + 2] = to_byte(@blue.value.pixel(column, row))
    }
  }

  bytes
}

test "a tile's bytes are red, green, blue and alpha, and a gray one's are all alike" {
  levels = [fixed.one, fixed.half, 0]
  expect Tile(:color, channel => Plane.flat(levels[Int(channel)])).rgba() == [255, 128, 0, 255]
  expect Tile(:gray, _ => Plane.flat(fixed.half)).rgba() == [128, 128, 128, 255]
}
