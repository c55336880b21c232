// Finds a place for a box that has been inserted, and moves others aside if there's none.
import ./graph/node { Id, Node, board_limit }
import ./layout { box_height, box_width, clearance, is_crowding, is_on_wire }

// From one column of boxes to the next, as in the examples.
const pitch = box_width + 56

// How far up or down a box goes to keep off other boxes' wires.
const longest_detour = 2 * (box_height + clearance)

// `id` is the new box, which is already wired in.
pub fn made_for(id: Id, nodes: [Node]) -> List<Node> {
  var added = nodes.first_where(node => node.id == id) else panic("the box was just inserted")
  ahead = nodes.filter(node => is_right_of(giver_of(added, nodes), node)).map(node => node.id)
  others = spread(nodes.filter(node => node.id != id), added)
  giver = giver_of(added, others)
  takers = others.filter(node => node.inputs.has(id))

  // The box goes halfway to the nearest one that it feeds, choosing one that room was made for.
  (added.x, added.y) = (giver.x, giver.y)
  if takers.min_by(it => (not ahead.has(it.id), (it.x - giver.x).abs())) is some(taker) {
    added.move_by((taker.x - giver.x) / 2, (taker.y - giver.y) / 2)
  } else {
    added.move_by(pitch, 0)
  }

  others + [slid_clear_of(others, added)]
}

fn giver_of(added: Node, nodes: [Node]) -> Node {
  nodes.first_where(node => added.inputs[0] == node.id) else panic("an inserted box has an input")
}

// Pushes boxes to the right, each no farther than it has to go.
fn spread(take nodes: List<Node>, added: Node) -> List<Node> {
  nodes.sort_by(node => node.x)
  var xs = nodes.map(node => Int(node.x))
  for right in 0..nodes.size {
    for left in 0..right {
      distance = least_distance(nodes[left], nodes[right], added) else continue
      xs[right] = max(xs[right], xs[left] + distance)
    }
  }

  // A box that would go off the end of the board pushes back.
  for right in reverse 0..nodes.size {
    xs[right] = min(xs[right], board_limit)
    for left in 0..right {
      distance = least_distance(nodes[left], nodes[right], added) else continue
      xs[left] = min(xs[left], xs[right] - distance)
    }
  }

  List.filled_by(nodes.size, at => Node { ..nodes[at], x: xs[at] })
}

// How far one box has to stay to the right of another, if it does. That's no more than it is now,
// unless the new box goes between the two and wouldn't fit.
fn least_distance(left: Node, right: Node, added: Node) -> Int? {
  if not is_right_of(left, right) { return none }
  now = right.x - left.x
  if added.inputs[0] == left.id and right.inputs.has(added.id) {
    return if now < 2 * (box_width + clearance) { 2 * pitch } else { min(now, 2 * pitch) }
  }

  is_in_the_way = (left.y - right.y).abs() < box_height
  if is_in_the_way or right.inputs.has(left.id) { min(now, pitch) } else { none }
}

// A wire between two such boxes runs left to right.
fn is_right_of(left: Node, right: Node) -> Bool { left.x + box_width <= right.x }

// A column has room for all the boxes that there can be, so this always finds a place.
fn slid_clear_of(others: [Node], node: Node) -> Node {
  wires = layout.wires(others)
  var nearest: Node? = none, distance = 0
  loop {
    if distance > longest_detour and nearest is some(found) { return found }
    for offset in [-distance, distance] {
      var moved = node
      moved.move_by(0, offset)
      if others.any(other => is_crowding(moved, other)) { continue }
      if not wires.any(((_, curve)) => is_on_wire(moved, curve)) { return moved }
      nearest = nearest else moved
    }

    distance += 4
  }
}
