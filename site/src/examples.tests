import crc
import ./graph/cache { Cache }
import ./graph/seams { verdicts }
import ./texture/plane { Plane }
import ./texture/tile { Tile }

pub fn named(name: Str) -> Recipe {
  examples.first_where(example => example.name == name) else panic("there's no such example")
}

pub fn final_tile(example: Recipe) -> Tile {
  var cache = Cache()
  _ = cache.update(example.graph, example.seed, 96)
  cache.tile(final_id) else panic("every graph has a final tile")
}

// Measures the pixels, and knows nothing of how the guarantee is worked out. A seam shows if the
// jump from the last column to the first is plainly larger than any jump inside the tile.
fn shows_upright_seam(plane: Plane) -> Bool {
  jumps = List.filled_by(plane.side, column => {
    next = (column + 1) % plane.side
    List
      .filled_by(plane.side, row => (plane.pixel(column, row) - plane.pixel(next, row)).abs())
      .sum()
  })

  jumps[..plane.side - 1].all(jump => jump * 5 / 4 < jumps[plane.side - 1])
}

test "an example is guaranteed just when no seam can be measured in its pixels" {
  example = each(examples)
  plane = final_tile(example).green.into_owned()
  has_seam = shows_upright_seam(plane) or shows_upright_seam(plane.rows_to_columns(row => row))
  expect has_seam == (example.name == "Dunes with a seam")
  verdict = verdicts(example.graph).get(final_id) else panic("every node has a verdict")
  expect if has_seam { verdict is :seamed(_) } else { verdict == :guaranteed }
}

// If this fails, the recipes that people have saved no longer give the pixels that they did.
test "the examples give the pixels that they always have" {
  expect examples.map(example => crc.crc32(0, final_tile(example).rgba())) == [
    2188370568, 241134957, 3283316400, 2085242409, 1830572365, 3681087854, 3194119547, 4170546963,
  ]
}
