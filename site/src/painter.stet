// The page's way into the drawing code, which runs as Wasm in a worker. Only plain data can be
// passed to Wasm, so these take a graph's nodes in place of the graph.
import ./graph/cache { Cache, fresh_tile, tiles_are_fresh }
import ./graph/graph { Graph, position }
import ./graph/node { Id, Node, RecipeSeed, final_id }
import ./graph/one_off
import ./texture/draw
import ./texture/kind { most_sockets }
import ./texture/plane { Side }
import ./texture/tile { Tile }

pub data Picture { node: Id, side: Side, rgba: List<u8> }

pub unique type Painter { cache: Cache }

export fn new_painter() -> Painter { Painter { cache: Cache() } }

// Returns the pictures that had to be drawn since the last call.
export fn repaint(
  edit painter: Painter,
  nodes: List<Node>,
  seed: RecipeSeed,
  side: Side,
) -> List<Picture> {
  claim every picture in result { is_true_picture(picture, nodes, seed, side) }

  // A node that gets no picture has the tile that it had, so its thumbnail can stay.
  claim every node in nodes {
    has_picture(result, node.id) or painter.cache.tile(node.id) == (old painter.cache).tile(node.id)
  }

  // Nothing else is drawn, and a node is only drawn if it's new, changed or fed by one that's
  // drawn.
  claim draw.draw.calls.size == result.size
  claim every node in nodes {
    if has_picture(result, node.id) and (old painter.cache).knows(node, seed, side) {
      any socket in 0..most_sockets {
        node.inputs_in_use()[socket] is some(giver) and has_picture(result, giver)
      }
    }
  }

  // No node is forgotten, or it would count as new the next time.
  claim every node in nodes { painter.cache.knows(node, seed, side) }

  drawn = painter.update(nodes, seed, side).keys()
  var pictures = List<Picture>()
  for at, node in drawn {
    invariant pictures.size == at and every done in 0..at { pictures[done].node == drawn[done] }
    invariant every picture in pictures { is_true_picture(picture, nodes, seed, side) }

    picture = painter.picture(node, side)
    proof pictures_are_true(painter.cache, picture, nodes, nodes, seed, side)
    pictures.push(picture)
  }

  pictures
}

// Draws only the nodes that the final tile needs.
export fn paint_final(
  edit painter: Painter,
  nodes: List<Node>,
  seed: RecipeSeed,
  side: Side,
) -> Picture {
  claim result.node == final_id and is_true_picture(result, nodes, seed, side)

  // It only draws by updating the cache that it was given, so it too spares what hasn't changed.
  claim never uses draw.draw except [Painter.update]
  claim before Painter.update(updated, _, _, _) { identical(updated.cache, old painter.cache) }
  claim painter.cache.tile(final_id) is not none

  part = needed(nodes)
  _ = painter.update(part, seed, side)
  picture = painter.picture(final_id, side)
  proof pictures_are_true(painter.cache, picture, part, nodes, seed, side)
  picture
}

export fn paint_once(nodes: List<Node>, seed: RecipeSeed, side: Side) -> Picture {
  claim result.node == final_id and is_true_picture(result, nodes, seed, side)

  tile = one_off.final_tile(nodes, seed, side) else panic("the nodes came from a graph")
  Picture { node: final_id, side, rgba: tile.rgba() }
}

fn needed(nodes: [Node]) -> List<Node> {
  var ids = Set.of([final_id])
  for node in reverse nodes {
    if not ids.has(node.id) { continue }
    for input in node.inputs { ids.add(input else continue) }
  }

  nodes.filter(node => ids.has(node.id))
}

fn Painter.update(edit self, nodes: List<Node>, seed: RecipeSeed, side: Side) -> Set<Id> {
  claim @cache.holds_just(nodes, seed, side)
  claim draw.draw.calls.size == result.size
  claim every node in nodes {
    result.has(node.id) or @cache.tile(node.id) == (old @cache).tile(node.id)
  }

  claim every node in nodes {
    if result.has(node.id) and (old @cache).knows(node, seed, side) {
      any socket in 0..most_sockets {
        node.inputs_in_use()[socket] is some(giver) and result.has(giver)
      }
    }
  }

  graph = Graph.of(nodes) catch _ { panic("the nodes came from a graph") }
  @cache.update(graph, seed, side)
}

fn Painter.picture(self, node: Id, side: Side) -> Picture {
  tile = @cache.tile(node) else panic("every node of the graph has a tile")
  Picture { node, side, rgba: tile.rgba() }
}

// A picture has the pixels that its node gets when the whole graph is drawn with no cache.
spec fn is_true_picture(picture: Picture, nodes: [Node], seed: RecipeSeed, side: Side) -> Bool {
  every graph: Graph {
    if graph.nodes == nodes {
      shows(picture, fresh_tile(graph.nodes, position(graph.nodes, picture.node), seed, side), side)
    }
  }
}

spec fn shows(picture: Picture, tile: Tile?, side: Side) -> Bool {
  picture.side == side and tile is some(found) and found.is_shown_by(picture.rgba)
}

spec fn has_picture(pictures: [Picture], node: Id) -> Bool {
  pictures.any(picture => picture.node == node)
}

proof fn pictures_are_true(
  cache: Cache,
  picture: Picture,
  part: [Node],
  nodes: [Node],
  seed: RecipeSeed,
  side: Side,
) {
  require cache.holds_just(part, seed, side) and every node in part { nodes.has(node) }
  require shows(picture, cache.tile(picture.node), side)
  claim is_true_picture(picture, nodes, seed, side)

  prove every graph: Graph {
    if graph.nodes == nodes {
      cache.tile(picture.node)
        == fresh_tile(graph.nodes, position(graph.nodes, picture.node), seed, side)
    }
  } by {
    if position(graph.nodes, picture.node) is some(at) {
      tiles_are_fresh(cache, part, graph, seed, side, at)
    }
  }
}
