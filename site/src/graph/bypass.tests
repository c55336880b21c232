// Bypassing a node, and bringing it back.
import ../texture/blend { Blend }
import ../texture/kind { can_be_bypassed }
import ../texture/op { Op }
import ../texture/transform { Transform }
import ../words
import ./cache { Cache }
import ./edits { feeds, finish, pick, put, toggle_bypass }
import ./graph { Graph, Refusal }
import ./node { Id, Inlet, Node, final_id }
import ./one_off
import ./seams { verdicts }

// Generated edits seldom give long runs of bypassed nodes, or seams that compete for the blame.
const ops: List<Op> = [
  Op(:noise),
  Op(:gradient),
  Op(:colorize),
  :grayscale,
  Op(:blend),
  Op(:blend),
  Op(:warp),
  Op(:blur),
  Op(:threshold),
  Op(:levels),
  Op(:bands),
  Op(:heal),
  Op(:heal),
  Op(:light),
  :transform(Transform { angle: 30 }),
  :transform(Transform { angle: 30 }),
]

data Part { op: u8, inputs: [u8; 3], is_bypassed: Bool }

fn wired(parts: [Part; 9]) -> Graph {
  var graph = Graph()
  for part in parts {
    op = ops[part.op % ops.size]
    id = put(edit graph, op)
    for socket, number in part.inputs {
      graph.connect(pick(graph, number).id, Inlet { node: id, socket }) catch _ { continue }
    }

    if part.is_bypassed and can_be_bypassed(op.kind()) { toggle_bypass(edit graph, id) }
    finish(edit graph, id)
  }

  graph
}

fn drawn(graph: Graph) -> Cache {
  var cache = Cache()
  _ = cache.update(graph, 1, 5)
  cache
}

fn said_of(graph: Graph, id: Id) -> Text {
  words.verdict(verdicts(graph).get(id) else panic("every node has a verdict"))
}

test "with a node bypassed, every other has the pixels and verdict that it has with that node deleted" (
  parts: [Part; 9],
) {
  graph = wired(parts)
  cache = drawn(graph)
  for node in graph.nodes.filter(it => it.is_bypassed()) {
    var rest = copy graph
    rest.remove(node.id)
    without = drawn(rest)
    expect rest.nodes.all(other => cache.tile(other.id) == without.tile(other.id))
    expect rest.nodes.all(other => said_of(graph, other.id) == said_of(rest, other.id))
    expect one_off.final_tile(graph.nodes, 1, 5) == without.tile(final_id)
  }
}

test "toggling a node's bypass twice restores every tile" (parts: [Part; 9]) {
  var graph = wired(parts), cache = drawn(graph)
  (before, tiles) = (copy graph, copy cache)
  for node in before.nodes.filter(it => can_be_bypassed(it.op.kind())) {
    for _ in 0..2 {
      toggle_bypass(edit graph, node.id)
      expect cache.update(graph, 1, 5).keys().all(id => feeds(graph, node.id, id))
    }

    expect graph == before and graph.nodes.all(it => cache.tile(it.id) == tiles.tile(it.id))
  }
}

test "a bypassed node has the tile and verdict of its first input, or else is gray and guaranteed" (
  parts: [Part; 9],
) {
  graph = wired(parts)
  cache = drawn(graph)
  for node in graph.nodes.filter(it => it.is_bypassed()) {
    if node.inputs[0] is some(first) {
      expect cache.tile(node.id) == cache.tile(first)
      expect said_of(graph, node.id) == said_of(graph, first)
    } else {
      expect cache.tile(node.id) == drawn(Graph()).tile(final_id)
      expect said_of(graph, node.id) == "Repeats cleanly"
    }
  }
}

test "a bypassed node's settings and other sockets are no cause to redraw anything" {
  var graph = Graph()
  (noise, dots) = (put(edit graph, Op(:noise)), put(edit graph, Op(:dots)))
  blend = put(edit graph, Op(:blend), [noise, dots])
  finish(edit graph, blend)
  toggle_bypass(edit graph, blend)
  var cache = drawn(graph)
  graph.replace(Node {
    ..graph.get(blend) else panic("it's there"),
    op: :blend(Blend { amount: 9 }),
  })

  graph.connect(dots, Inlet { node: blend, socket: 2 })
  expect cache.update(graph, 1, 5).keys() == []
  graph.replace(Node { id: dots, op: Op(:cells) })
  expect cache.update(graph, 1, 5).keys() == [dots]
}

test "a bypassed node's other sockets still refuse a loop and the wrong medium" {
  var graph = Graph()
  warp = put(edit graph, Op(:warp))
  (blur, color) = (put(edit graph, Op(:blur), [warp]), put(edit graph, Op(:colorize)))
  toggle_bypass(edit graph, warp)
  expect graph.connect(blur, Inlet { node: warp, socket: 1 }) fails Refusal.makes_a_loop
  expect graph.connect(color, Inlet { node: warp, socket: 1 }) fails Refusal.wrong_medium
}
