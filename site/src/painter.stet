// The page's way into the drawing code, which runs as Wasm in a worker.
import ./graph/cache { Cache }
import ./graph/node { Id, Node, RecipeSeed }
import ./graph/graph { Graph }
import ./texture/plane { Side }

pub data Picture { node: Id, side: Side, rgba: List<u8> }

pub unique type Painter { cache: Cache }

export fn new_painter() -> Painter { Painter { cache: Cache() } }

// Returns the pictures that differ from those of the last call. Only plain data can be passed to
// Wasm, so this takes a graph's nodes.
export fn repaint(
  edit painter: Painter,
  nodes: List<Node>,
  seed: RecipeSeed,
  side: Side,
) -> List<Picture> {
  graph = Graph.of(nodes) catch _ { panic("the nodes came from a graph") }
  var pictures = List<Picture>()
  for node in painter.cache.update(graph, seed, side) {
    tile = painter.cache.tile(node) else panic("a node that was drawn has a tile")
    pictures.push(Picture { node, side, rgba: tile.rgba() })
  }

  pictures
}
