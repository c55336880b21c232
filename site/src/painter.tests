import ./graph/edits { Edit, built_by }
import ./graph/node { most_nodes }
import ./texture/op { Op }

test "leaving out the nodes that aren't needed doesn't change the final tile" (
  changes: List<Edit>,
) {
  nodes = built_by(changes).nodes
  var whole = new_painter(), part = new_painter()
  expect repaint(edit whole, nodes, 5, 4).has(paint_final(edit part, nodes, 5, 4))
  expect paint_once(nodes, 5, 4) == paint_final(edit part, nodes, 5, 4)
}

test "the longest chain of boxes is drawn, and an edit partway along redraws just the rest" {
  var chain = List.filled_by(most_nodes, id => {
    Node { id, op: Op(:blur), inputs: [(id - 1).floor_mod(most_nodes), none, none] }
  })

  chain[final_id].op = :output
  chain[1] = Node { id: 1, op: Op(:noise) }
  var painter = new_painter()
  expect repaint(edit painter, Graph.of(chain).nodes, 5, 4).size == most_nodes

  chain[197].op = Op(:levels)
  nodes = Graph.of(chain).nodes
  pictures = repaint(edit painter, nodes, 5, 4)
  expect pictures.map(picture => picture.node) == [197, 198, 199, final_id]
  expect pictures.last() == paint_once(nodes, 5, 4)
}
