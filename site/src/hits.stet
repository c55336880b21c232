// What a point on the board hits.
//
// The box is chosen first, and for that a socket is round, as it's drawn, so that it takes nothing
// from a neighbor that shows beside it. Then one of that box's sockets is chosen. No neighbor can
// lose by that, so there each socket has a larger square, and the squares meet with no gap.
import ./graph/node { Id, Inlet, Node, final_id }
import ./layout { Area, Place, box_height, box_width, inlet, lit_radius, outlet, socket_radius }

// From the middle of a socket to the sides of its square.
const half_square = layout.socket_spacing / 2

// How far a dropped wire may miss the side of a box by.
const near_miss = 17

// What can be pressed on a box.
pub type Part = body(Id) | inlet(Inlet) | outlet(Id)

pub fn Part.node(self) -> Id {
  match self {
    :body(id) | :outlet(id) => id
    :inlet(to) => to.node
  }
}

// What shows at a place. `stack` has the boxes from the back to the front.
pub fn part_at(stack: [Node], at: Place) -> Part? {
  node = try stack.last_where(it => is_drawn_at(it, at))
  if inlet_at(node, at) is some(to) { return :inlet(to) }
  if is_at_outlet(node, at) { :outlet(node.id) } else { :body(node.id) }
}

// The kind of socket that a wire's loose end can go to.
pub type End = inlet | outlet

// The box that's meant when a wire is let go. A socket that could take it comes first, unless a box
// hides that. Then comes whatever shows there, and on the bare board a near miss.
pub fn target_at(stack: [Node], at: Place, sought: End) -> Node? {
  // A wire that's let go over a box goes to nothing that's behind that box, or that's only nearby.
  claim every covering in 0..stack.size {
    if covers(stack[covering], at) {
      any found in covering..stack.size {
        result == stack[found]
          and (is_drawn_at(stack[found], at) or has_socket_at(stack[found], sought, at, lit_radius))
      }
    }
  }

  for node in reverse stack {
    if has_socket_at(node, sought, at, lit_radius) { return node }
    if covers(node, at) { break }
  }

  if stack.last_where(node => is_drawn_at(node, at)) is some(node) { return node }
  if not stack.any(node => is_near_miss(node, at)) { return none }
  stack.reversed().min_by(node => squared_distance(nearest_place(node, at), at))
}

fn is_drawn_at(node: Node, at: Place) -> Bool {
  covers(node, at) or End.all.any(end => has_socket_at(node, end, at, socket_radius))
}

fn covers(node: Node, at: Place) -> Bool {
  0 < at.x - node.x < box_width and 0 < at.y - node.y < box_height
}

fn has_socket_at(node: Node, end: End, at: Place, radius: Int) -> Bool {
  middles: List<Place> = match end {
    :inlet => node.inlets().map(it => inlet(node, it.socket))
    :outlet => if node.id == final_id { [] } else { [outlet(node)] }
  }

  middles.any(middle => squared_distance(middle, at) <= radius * radius)
}

fn is_near_miss(node: Node, at: Place) -> Bool {
  -near_miss <= at.x - node.x <= box_width + near_miss and 0 <= at.y - node.y <= box_height
}

fn nearest_place(node: Node, to: Place) -> Place {
  Place { x: to.x.clamp(node.x, node.x + box_width), y: to.y.clamp(node.y, node.y + box_height) }
}

fn squared_distance(a: Place, b: Place) -> Int { (a.x - b.x).pow(2) + (a.y - b.y).pow(2) }

// The socket that's meant when a wire is dropped on a box. That's the one that it's right on, or
// else the first that's willing and empty, or else the nearest, preferring those that are willing.
pub fn inlet_for(node: Node, at: Place, willing: [Inlet]) -> Inlet? {
  inlets = node.inlets()
  inlet_at(node, at)
    else inlets.first_where(it => willing.has(it) and node.inputs[it.socket] is none)
    else inlets.min_by(it => (not willing.has(it), (inlet(node, it.socket).y - at.y).abs()))
}

fn inlet_at(node: Node, at: Place) -> Inlet? {
  node.inlets().first_where(it => is_in_square(inlet(node, it.socket), at))
}

fn is_at_outlet(node: Node, at: Place) -> Bool {
  node.id != final_id and is_in_square(outlet(node), at)
}

fn is_in_square(middle: Place, at: Place) -> Bool {
  (middle.x - at.x).abs() <= half_square and (middle.y - at.y).abs() <= half_square
}

// The socket at the end of the nearest wire that's within `radius`.
pub fn wire_at(nodes: [Node], at: Place, radius: Int) -> Inlet? {
  near = layout.wires(nodes).filter(wire => wire.curve.crosses(square_round(at, radius)))
  for tried in 0..=radius {
    for wire in near {
      if wire.curve.crosses(square_round(at, tried)) { return wire.to }
    }
  }

  none
}

fn square_round(at: Place, radius: Int) -> Area {
  Area { x: at.x - radius, y: at.y - radius, width: 2 * radius, height: 2 * radius }
}
