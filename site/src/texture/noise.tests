import crc
import ./plane { Plane }
import ./tile { Tile }

fn tile_of(noise: Noise, side: Int) -> Plane { Plane.shaded(side, point => noise.level(1, point)) }

fn along_a_row(noise: Noise, seed: Int) -> List<Level> {
  List.filled_by(1025, i => noise.level(seed, Point { x: i * one / 1024, y: 5000 }))
}

test "noise has no jump anywhere along a row, even where it meets the next tile" {
  levels = along_a_row(Noise { columns: each(1, 3, 4), style: each(Style.all) }, 1)
  expect (levels.size - 1).all_below(i => (levels[i + 1] - levels[i]).abs() < one / 25)
}

test "noise has no jump anywhere down a column either" {
  noise = Noise { rows: each(1, 3, 4), style: each(Style.all) }
  levels = List.filled_by(1025, i => noise.level(1, Point { x: 5000, y: i * one / 1024 }))
  expect (levels.size - 1).all_below(i => (levels[i + 1] - levels[i]).abs() < one / 25)
}

test "noise has lights and darks, and another seed moves them" {
  levels = along_a_row(Noise {}, 1)
  expect levels.any(level => level < one * 2 / 5) and levels.any(level => level > one * 3 / 5)
  expect levels != along_a_row(Noise {}, 2)
}

expect along_a_row(Noise { roughness: 0 }, 1) == along_a_row(Noise { layers: 1 }, 1)

test "upright noise gives the pixels that it always has, in every style and with any layers" {
  var sum: u32 = 0
  for style in Style.all {
    for layers in 1..=6 {
      noise = Noise { columns: 7, rows: 2, layers, style }
      sum = crc.crc32(sum, Tile(:gray, _ => tile_of(noise, 50)).rgba())
    }
  }

  expect sum == 919580893
}

test "a slant slides each line of the same noise, and what leaves one side comes in at the other" {
  upright = Noise { columns: 9, rows: 2, layers: each(1, 6), style: each(Style.all) }

  // Each of these is a slant, how many eighths down a line is, and how many eighths it slides.
  for (slant, down, slide) in [(100, 0, 0), (100, 3, 3), (-100, 7, -7), (50, 6, 3), (-25, 4, -1)] {
    y = down * one / 8
    for x in 0..one by one / 16 {
      slid = Point { x: (x + slide * one / 8).floor_mod(one), y }
      expect Noise { ..upright, slant }.level(1, slid) == upright.level(1, Point { x, y })
    }
  }
}

test "mending goes to the nearest slant that repeats, and keeps the lean from halfway" {
  expect [-100, -99, -50, -49, 0, 1, 49, 50, 100].map(slant => Noise { slant }.mended().slant)
    == [-100, -100, -100, 0, 0, 0, 0, 100, 100]
}
