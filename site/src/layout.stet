// Where boxes, sockets and wires are on the board.
import ./curve { Curve }
import ./graph/node { Id, Inlet, Node, final_id }

pub const box_width = 128
pub const title_height = 28
pub const box_height = title_height + box_width
const socket_spacing = 34

// How large node_box.css draws a socket, and one that's lit because it would take a wire.
const socket_radius = 9
const lit_radius = 12

// From one column of boxes to the next, in the examples and where room is made for a box.
pub const column_spacing = box_width + 56

// How near a wire has to be dropped to count as being on something.
const reach = socket_spacing / 2

pub data Place { x: Int, y: Int }
pub data Area { x: Int, y: Int, width: Int, height: Int }

// Sockets are centered beside the thumbnail. These are measured from the top of the box.
pub const outlet_top = title_height + box_width / 2

pub fn inlet_top(node: Node, socket: Int) -> Int {
  outlet_top + (2 * socket + 1 - node.op.kind().sockets().size) * socket_spacing / 2
}

pub fn outlet(node: Node) -> Place { Place { x: node.x + box_width, y: node.y + outlet_top } }

pub fn inlet(node: Node, socket: Int) -> Place {
  Place { x: node.x, y: node.y + inlet_top(node, socket) }
}

// Each wire's curve, with the socket at which it ends.
pub fn wires(nodes: [Node]) -> List<(Inlet, Curve)> {
  nodes.flat_map(node => {
    node.inlets().filter_map(to => {
      giver = try nodes.first_where(other => node.inputs[to.socket] == other.id)
      (to, Curve(outlet(giver), inlet(node, to.socket)))
    })
  })
}

pub fn wire_path(from: Place, to: Place) -> Text { Curve(from, to).path() }

// The smallest area that holds every box.
pub fn bounds(nodes: [Node]) -> Area? {
  (xs, ys) = (nodes.map(node => node.x), nodes.map(node => node.y))
  (x, y) = (try xs.min(), try ys.min())
  Area { x, y, width: (try xs.max()) - x + box_width, height: (try ys.max()) - y + box_height }
}

// The boxes as they're drawn, from the back to the front.
pub fn stacked(nodes: [Node], selected: Id?) -> List<Node> {
  nodes.sorted_by(node => (node.id == selected, node.id))
}

// The kind of socket that a wire's loose end can go to.
pub type End = inlet | outlet

// The box that's meant when a wire is let go. A socket that could take it comes first, unless a box
// hides that. Then comes whatever shows there, and on the bare board a near miss.
pub fn target_at(stack: [Node], at: Place, sought: End) -> Node? {
  // A wire that's let go over a box goes to nothing that's behind that box, or that's only nearby.
  claim every covering in 0..stack.size {
    if covers(stack[covering], at) {
      any found in covering..stack.size {
        result == stack[found]
          and (is_drawn_at(stack[found], at) or has_socket_at(stack[found], sought, at, lit_radius))
      }
    }
  }

  for node in reverse stack {
    if has_socket_at(node, sought, at, lit_radius) { return node }
    if covers(node, at) { break }
  }

  if stack.last_where(node => is_drawn_at(node, at)) is some(node) { return node }
  if not stack.any(node => is_within_reach(node, at)) { return none }
  stack.reversed().min_by(node => squared_distance(nearest_place(node, at), at))
}

pub fn is_drawn_at(node: Node, at: Place) -> Bool {
  covers(node, at) or End.all.any(end => has_socket_at(node, end, at, socket_radius))
}

fn covers(node: Node, at: Place) -> Bool {
  0 < at.x - node.x < box_width and 0 < at.y - node.y < box_height
}

fn has_socket_at(node: Node, end: End, at: Place, radius: Int) -> Bool {
  middles: List<Place> = match end {
    :inlet => node.inlets().map(it => inlet(node, it.socket))
    :outlet => if node.id == final_id { [] } else { [outlet(node)] }
  }

  middles.any(middle => squared_distance(middle, at) <= radius * radius)
}

fn is_within_reach(node: Node, at: Place) -> Bool {
  -reach <= at.x - node.x <= box_width + reach and 0 <= at.y - node.y <= box_height
}

fn nearest_place(node: Node, to: Place) -> Place {
  Place { x: to.x.clamp(node.x, node.x + box_width), y: to.y.clamp(node.y, node.y + box_height) }
}

fn squared_distance(a: Place, b: Place) -> Int { (a.x - b.x).pow(2) + (a.y - b.y).pow(2) }

// The socket at the end of the nearest wire that's within `radius`.
pub fn wire_at(nodes: [Node], at: Place, radius: Int) -> Inlet? {
  near = wires(nodes).filter(((_, curve)) => curve.crosses(square_round(at, radius)))
  for tried in 0..=radius {
    for (to, curve) in near {
      if curve.crosses(square_round(at, tried)) { return to }
    }
  }

  none
}

fn square_round(at: Place, radius: Int) -> Area {
  Area { x: at.x - radius, y: at.y - radius, width: 2 * radius, height: 2 * radius }
}

// The socket that's meant when a wire is dropped on a box. That's the one that it's right on, or
// else the first that's willing and empty, or else the nearest, preferring those that are willing.
pub fn inlet_for(node: Node, at: Place, willing: [Inlet]) -> Inlet? {
  inlets = node.inlets()
  inlet_at(node, at)
    else inlets.first_where(it => willing.has(it) and node.inputs[it.socket] is none)
    else inlets.min_by(it => (not willing.has(it), (inlet(node, it.socket).y - at.y).abs()))
}

pub fn inlet_at(node: Node, at: Place) -> Inlet? {
  node.inlets().first_where(it => distance(inlet(node, it.socket), at) <= reach)
}

pub fn is_at_outlet(node: Node, at: Place) -> Bool {
  node.id != final_id and distance(outlet(node), at) <= reach
}

fn distance(a: Place, b: Place) -> Int { max((a.x - b.x).abs(), (a.y - b.y).abs()) }
