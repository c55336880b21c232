import crc
import ./plane { Plane }
import ./tile { Tile }

const wall = Bricks { columns: 2, rows: 4, gap: 10, bevel: 0 }

fn tile_of(bricks: Bricks) -> Plane { Plane.shaded(64, point => bricks.level(1, point)) }

// Reads along the middle of a row, at each quarter of the tile.
fn course(bricks: Bricks, row: Int) -> List<Level> {
  y = (2 * row + 1) * one / (2 * bricks.rows)
  List.filled_by(4, i => bricks.level(1, Point { x: i * one / 4, y }))
}

test "every other row is moved along by the stagger" {
  expect course(wall, 0) == [0, one, 0, one]
  expect course(wall, 1) == [one, 0, one, 0]
  expect course(Bricks { ..wall, stagger: 0 }, 1) == [0, one, 0, one]
}

test "a brick that straddles the edge has the same shade on both sides" {
  patches = Bricks { ..wall, style: :patches }
  y = one * 3 / 8
  expect patches.level(1, Point { x: 9, y }) == patches.level(1, Point { x: one - 9, y })
  expect patches.level(1, Point { x: 9, y }) != patches.level(1, Point { x: one / 2, y })
}

expect Bricks { rows: 5 }.seams() == some(:top_and_bottom)
expect Bricks { rows: 5, stagger: 0 }.seams() is none

test "upright planks are guaranteed, and have the same pixels, at any stagger" {
  planks = Bricks { columns: 5, rows: 1, stagger: each(0, 50, 100) }
  expect tile_of(planks) == tile_of(Bricks { ..planks, stagger: 0 })
  expect planks.seams() is none
}

// This reads only the tile itself. Its joints are offset from row to row, but not across its edge.
fn breaks_its_bond(bricks: Bricks) -> Bool {
  courses = List.filled_by(bricks.rows, row => course(bricks, row))
  courses.any(it => it != courses[0]) and courses.last() == courses[0]
}

test "staggered Bricks are named just when so many rows can be seen to break their bond" {
  laid = Bricks { ..wall, rows: each(1..=128) }
  can_break = breaks_its_bond(laid)
  for stagger in 0..=100 {
    expect (Bricks { ..laid, stagger }.seams() is not none) == (can_break and stagger > 0)
  }
}

test "Bricks give the pixels that they always have, with odd rows or even" {
  var sum: u32 = 0
  for rows in 1..=5 {
    for stagger in [0, 1, 50, 100] {
      for style in Style.all {
        sum = crc.crc32(sum, Tile(:gray, _ => tile_of(Bricks { rows, stagger, style })).rgba())
      }
    }
  }

  expect sum == 358607141
}
