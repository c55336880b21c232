import ./examples { examples, named }
import ./graph/chain { Parts, assembled, gaps_in }
import ./graph/graph { Gap, Graph }
import ./graph/node { Inlet, final_id }
import ./layout { covers_a_wire, overlap }
import ./texture/op { Op }

fn with_blur_in(before: Graph, gap: Gap) -> Graph {
  var graph = copy before
  id = graph.insert(Node { id: 0, op: Op(:blur) }, gap)
  Graph.of(made_for(id, graph.nodes))
}

fn box(graph: Graph, id: Id) -> Node { graph.get(id) else panic("it's in the graph") }

pub fn runs_right(graph: Graph, from: Id, to: Id) -> Bool {
  layout.outlet(box(graph, from)).x <= layout.inlet(box(graph, to), 0).x
}

fn moved_by(before: Graph, gap: Gap) -> List<Id> {
  after = with_blur_in(before, gap)
  before.nodes
    .filter(node => (node.x, node.y) != (box(after, node.id).x, box(after, node.id).y))
    .map(node => node.id)
}

fn expect_tidy(before: Graph, gap: Gap) {
  (after, added) = (with_blur_in(before, gap), before.nodes.size)
  var has_room = true
  for node in before.nodes {
    now = box(after, node.id)
    expect not overlap(now, box(after, added))
    expect before.nodes.all(other => overlap(node, other) or not overlap(now, box(after, other.id)))
    for socket, input in node.inputs {
      from = input else continue
      if not runs_right(before, from, node.id) { continue }
      expect runs_right(after, from, node.id)
      if now.inputs[socket] == added {
        expect runs_right(after, from, added) and runs_right(after, added, node.id)
        if node.x - box(before, from).x < 320 { has_room = false }
      }
    }
  }

  expect moved_by(before, gap).is_empty() == has_room
}

test "a box goes tidily into any gap of any example" {
  graph = each(examples).graph
  for gap in gaps_in(graph) { expect_tidy(graph, gap) }
}

type Corner = top_left | middle | bottom_right

test "however boxes are strewn, no overlap appears and no wire turns back" (
  parts: Parts,
  places: [(u8, u8); 8],
  corner: Corner,
) {
  set_time_limit(120s)
  var nodes = assembled(parts).nodes
  for at in 0..nodes.size {
    (nodes[at].x, nodes[at].y) = match corner {
      :top_left => (-board_limit, -board_limit)
      :middle => (0, 0)
      :bottom_right => (board_limit - 700, board_limit - 300)
    }

    nodes[at].move_by(Int(places[at].0) * 67 % 800, Int(places[at].1) * 41 % 400)
  }

  graph = Graph.of(nodes)
  for gap in gaps_in(graph) { expect_tidy(graph, gap) }
}

test "a chain that ends at the edge of the board makes room to its left" {
  var nodes = named("Walnut").graph.nodes
  for edit node in nodes { node.move_by(board_limit - 736, 0) }
  graph = Graph.of(nodes)
  gap = Gap.wire_to(Inlet { node: final_id, socket: 0 })
  expect_tidy(graph, gap)
  expect moved_by(graph, gap) == [1, 3, 2, 4, 5]
}

test "only the boxes that are in the way move" {
  graph = named("Cobblestones").graph

  // There's already a free column between Colorize 6 and Light 10.
  expect moved_by(graph, :after(6)) == []
  expect moved_by(graph, :wire_to(Inlet { node: 4, socket: 1 })) == [4, 6]
}

test "an inserted box keeps off other boxes' wires, if it can do so nearby" {
  graph = with_blur_in(named("Cobblestones").graph, :wire_to(Inlet { node: 4, socket: 1 }))
  expect not covers_a_wire(box(graph, 11), graph.nodes.filter(node => node.id != 11))
}

test "a wire that only runs left to right once boxes have moved doesn't decide where the new one goes" {
  graph = Graph.of([
    Node { id: 0, op: :output },
    Node { id: 1, op: Op(:noise), x: board_limit - 184, y: 400 },
    Node { id: 2, op: Op(:blur), inputs: [1, none, none], x: board_limit, y: 200 },
    Node { id: 3, op: Op(:blur), inputs: [1, none, none], x: board_limit - 184 },
  ])
  expect_tidy(graph, :after(1))
}

test "a new box that's put anywhere in an example is moved off its boxes and wires" (x: u8, y: u8) {
  for example in examples {
    nodes = example.graph.nodes
    wanted = Node { id: 99, op: Op(:dots), x: 4 * Int(x), y: 2 * Int(y) }
    moved = moved_clear_of(nodes, wanted)
    expect not covers_a_wire(moved, nodes) and not nodes.any(node => overlap(node, moved))
  }
}

test "a copy of any box in an example is moved off its boxes and wires" {
  nodes = each(examples).graph.nodes
  for original in nodes {
    moved = moved_clear_of(nodes, original)
    expect not covers_a_wire(moved, nodes) and not nodes.any(node => overlap(node, moved))
  }
}

test "a box may sit in the corner that a wire curves away from" {
  nodes = [
    Node { id: 1, op: Op(:noise) },
    Node { id: 0, op: :output, inputs: [1, none, none], x: 1000, y: 1000 },
  ]

  wanted = Node { id: 2, op: Op(:dots), x: 800, y: 100 }
  expect moved_clear_of(nodes, wanted) == wanted
}
