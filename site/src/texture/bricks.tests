import ./plane { Plane }

const wall = Bricks { columns: 2, rows: 4, gap: 10, bevel: 0 }

fn tile_of(bricks: Bricks) -> Plane { Plane.shaded(64, point => bricks.level(1, point)) }

// Reads along the middle of a row, at each quarter of the tile.
fn course(bricks: Bricks, row: Int) -> List<Level> {
  List.filled_by(4, i => bricks.level(1, Point { x: i * one / 4, y: (2 * row + 1) * one / 8 }))
}

test "every other row is moved along by the stagger" {
  expect course(wall, 0) == [0, one, 0, one]
  expect course(wall, 1) == [one, 0, one, 0]
  expect course(Bricks { ..wall, stagger: 0 }, 1) == [0, one, 0, one]
}

test "a brick that straddles the edge has the same shade on both sides" {
  patches = Bricks { ..wall, style: :patches }
  y = one * 3 / 8
  expect patches.level(1, Point { x: 9, y }) == patches.level(1, Point { x: one - 9, y })
  expect patches.level(1, Point { x: 9, y }) != patches.level(1, Point { x: one / 2, y })
}

expect Bricks { rows: 5 }.seams() == some(:top_and_bottom)
expect Bricks { rows: 5, stagger: 0 }.seams() is none

test "upright planks are guaranteed, and have the same pixels, at any stagger" {
  planks = Bricks { columns: 5, rows: 1, stagger: each(0, 50, 100) }
  expect tile_of(planks) == tile_of(Bricks { ..planks, stagger: 0 })
  expect planks.seams() is none
}
