// Draws a final tile with no cache. Each tile is let go after its last use, since at the largest
// size a full graph's tiles wouldn't all fit in a worker's memory.
import ../texture/draw { Inputs }
import ../texture/kind { most_sockets }
import ../texture/plane { Side }
import ../texture/tile { Tile }
import ./cache { fresh_tile, tile_of }
import ./graph { position, supplier }
import ./node { Node, RecipeSeed, final_id }

pub fn final_tile(nodes: [Node], seed: RecipeSeed, side: Side) -> Tile? {
  claim result == fresh_tile(nodes, position(nodes, final_id), seed, side)

  final = try position(nodes, final_id)
  last_use = last_uses(nodes, final)
  var tiles: List<Tile?> = List.filled(nodes.size, none)
  for at, node in nodes {
    if last_use[at] is none { continue }
    inputs = Inputs {
      first: kept(tiles, supplier(nodes, at, 0)),
      second: kept(tiles, supplier(nodes, at, 1)),
      third: kept(tiles, supplier(nodes, at, 2)),
    }

    tiles[at] = tile_of(node, seed, side, inputs)
    for earlier in 0..at {
      invariant are_fresh(tiles, nodes, seed, side)

      if last_use[earlier] == at { tiles[earlier] = none }
    }
  }

  kept(tiles, final)
}

// For each node that the final tile needs, the position of the last one that reads it.
fn last_uses(nodes: [Node], final: Size) -> List<Size?> {
  var last_use: List<Size?> = List.filled(nodes.size, none)
  last_use[final] = final
  for at in reverse 0..nodes.size {
    if last_use[at] is none { continue }
    for socket in 0..most_sockets {
      from = supplier(nodes, at, socket) else continue
      if last_use[from] is none { last_use[from] = at }
    }
  }

  last_use
}

fn kept(tiles: [Tile?], at: Size?) -> Tile? {
  tiles[try at] else panic("a tile is kept until its last use")
}

spec fn are_fresh(tiles: [Tile?], nodes: [Node], seed: RecipeSeed, side: Side) -> Bool {
  every at, tile in tiles { tile is none or tile == fresh_tile(nodes, at, seed, side) }
}
