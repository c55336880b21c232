// Where a new box goes. One that's inserted into a chain may move others aside.
import ./graph/node { Id, Node, board_limit }
import ./layout { Area, Wire, box_height, box_width, column_spacing }

// The room that's left between a new box and the others.
const clearance = 32

// And between it and their wires, since one that only passed by a socket would look wired in too.
const wire_margin = 17

// How far up or down an inserted box goes to keep off other boxes' wires.
const longest_detour = 2 * (box_height + clearance)

// Places the box `id`, which has just been inserted and is already wired in.
pub fn made_for(id: Id, nodes: [Node]) -> List<Node> {
  var added = nodes.first_where(node => node.id == id) else panic("the box was just inserted")
  ahead = nodes.filter(node => is_right_of(giver_of(added, nodes), node)).map(node => node.id)
  others = spread(nodes.filter(node => node.id != id), added)
  giver = giver_of(added, others)
  takers = others.filter(node => node.inputs.has(id))

  // The box goes halfway to the nearest one that it feeds, choosing one that room was made for.
  (added.x, added.y) = (giver.x, giver.y)
  if takers.min_by(it => (not ahead.has(it.id), (it.x - giver.x).abs())) is some(taker) {
    added.move_by((taker.x - giver.x) / 2, (taker.y - giver.y) / 2)
  } else {
    added.move_by(column_spacing, 0)
  }

  others + [slid_clear_of(others, added)]
}

fn giver_of(added: Node, nodes: [Node]) -> Node {
  nodes.first_where(node => added.inputs[0] == node.id) else panic("an inserted box has an input")
}

// Pushes boxes to the right, each no farther than it has to go.
fn spread(take nodes: List<Node>, added: Node) -> List<Node> {
  nodes.sort_by(node => node.x)
  var xs = nodes.map(node => Int(node.x))
  for right in 0..nodes.size {
    for left in 0..right {
      distance = least_distance(nodes[left], nodes[right], added) else continue
      xs[right] = max(xs[right], xs[left] + distance)
    }
  }

  // A box that would go off the end of the board pushes back.
  for right in reverse 0..nodes.size {
    xs[right] = min(xs[right], board_limit)
    for left in 0..right {
      distance = least_distance(nodes[left], nodes[right], added) else continue
      xs[left] = min(xs[left], xs[right] - distance)
    }
  }

  List.filled_by(nodes.size, at => Node { ..nodes[at], x: xs[at] })
}

// How far one box has to stay to the right of another, if it does. That's no more than it is now,
// unless the new box goes between the two and wouldn't fit.
fn least_distance(left: Node, right: Node, added: Node) -> Int? {
  if not is_right_of(left, right) { return none }
  now = right.x - left.x
  if added.inputs[0] == left.id and right.inputs.has(added.id) {
    return if now < 2 * (box_width + clearance) {
      2 * column_spacing
    } else {
      min(now, 2 * column_spacing)
    }
  }

  is_in_the_way = (left.y - right.y).abs() < box_height
  if is_in_the_way or right.inputs.has(left.id) { min(now, column_spacing) } else { none }
}

// A wire between two such boxes runs left to right.
fn is_right_of(left: Node, right: Node) -> Bool { left.x + box_width <= right.x }

// An inserted box has to stay between its two ends, so it only goes up or down, and would rather
// cover a wire than go far. A column has room for all the boxes that there can be, so this always
// finds a place.
fn slid_clear_of(others: [Node], node: Node) -> Node {
  wires = layout.wires(others)
  var nearest: Node? = none, distance = 0
  loop {
    if distance > longest_detour and nearest is some(found) { return found }
    for offset in [-distance, distance] {
      var moved = node
      moved.move_by(0, offset)
      if crowds_any(moved, others) { continue }
      if not is_on_any(moved, wires) { return moved }
      nearest = nearest else moved
    }

    distance += 4
  }
}

// Any other new box may go in any direction, so it never covers a box or a wire. This searches
// outward in square rings.
pub fn moved_clear_of(others: [Node], node: Node) -> Node {
  wires = layout.wires(others)
  var ring = 0
  loop {
    for (x, y) in square_ring(ring) {
      var moved = node
      moved.move_by(x * clearance, y * clearance)
      if not crowds_any(moved, others) and not is_on_any(moved, wires) { return moved }
    }

    ring += 1
  }
}

// The middles of the sides come first, since they're the nearest.
fn square_ring(radius: Int) -> List<(Int, Int)> {
  List
    .filled_by(radius + 1, step => step)
    .flat_map(step => [step, -step])
    .flat_map(along => [(along, radius), (along, -radius), (radius, along), (-radius, along)])
}

fn crowds_any(node: Node, others: [Node]) -> Bool {
  others.any(other => {
    (node.x - other.x).abs() < box_width + clearance
      and (node.y - other.y).abs() < box_height + clearance
  })
}

fn is_on_any(node: Node, wires: [Wire]) -> Bool {
  area = Area {
    x: node.x - wire_margin,
    y: node.y - wire_margin,
    width: box_width + 2 * wire_margin,
    height: box_height + 2 * wire_margin,
  }

  wires.any(wire => wire.curve.crosses(area))
}
