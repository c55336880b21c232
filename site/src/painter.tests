import ./graph/edits { Edit, built_by }

test "leaving out the nodes that aren't needed doesn't change the final tile" (
  changes: List<Edit>,
) {
  nodes = built_by(changes).nodes
  var whole = new_painter(), part = new_painter()
  expect repaint(edit whole, nodes, 5, 4).has(paint_final(edit part, nodes, 5, 4))
}
