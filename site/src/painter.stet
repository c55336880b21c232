// The page's way into the drawing code, which runs as Wasm in a worker. Only plain data can be
// passed to Wasm, so these take a graph's nodes in place of the graph.
import ./graph/cache { Cache }
import ./graph/graph { Graph }
import ./graph/node { Id, Node, RecipeSeed, final_id }
import ./texture/plane { Side }

pub data Picture { node: Id, side: Side, rgba: List<u8> }

pub unique type Painter { cache: Cache }

export fn new_painter() -> Painter { Painter { cache: Cache() } }

// Returns the pictures that had to be drawn since the last call.
export fn repaint(
  edit painter: Painter,
  nodes: List<Node>,
  seed: RecipeSeed,
  side: Side,
) -> List<Picture> {
  var pictures = List<Picture>()
  for node in painter.update(nodes, seed, side) { pictures.push(painter.picture(node, side)) }
  pictures
}

// Draws only the nodes that the final tile needs.
export fn paint_final(
  edit painter: Painter,
  nodes: List<Node>,
  seed: RecipeSeed,
  side: Side,
) -> Picture {
  _ = painter.update(needed(nodes), seed, side)
  painter.picture(final_id, side)
}

export fn paint_once(nodes: List<Node>, seed: RecipeSeed, side: Side) -> Picture {
  var painter = new_painter()
  paint_final(edit painter, nodes, seed, side)
}

fn needed(nodes: [Node]) -> List<Node> {
  var ids = Set.of([final_id])
  for node in reverse nodes {
    if not ids.has(node.id) { continue }
    for input in node.inputs { ids.add(input else continue) }
  }

  nodes.filter(node => ids.has(node.id))
}

fn Painter.update(edit self, nodes: List<Node>, seed: RecipeSeed, side: Side) -> Set<Id> {
  graph = Graph.of(nodes) catch _ { panic("the nodes came from a graph") }
  @cache.update(graph, seed, side)
}

fn Painter.picture(self, node: Id, side: Side) -> Picture {
  tile = @cache.tile(node) else panic("every node of the graph has a tile")
  Picture { node, side, rgba: tile.rgba() }
}
