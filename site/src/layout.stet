// Where boxes, sockets and wires are on the board.
import ./curve { Curve }
import ./graph/node { Inlet, Node }

pub const box_width = 128
pub const title_height = 28
pub const box_height = title_height + box_width
const socket_spacing = 34

// The room that's left round a new box.
pub const clearance = 32

// How near a wire has to be dropped to count as being on something.
const reach = socket_spacing / 2

pub data Place { x: Int, y: Int }
pub data Area { x: Int, y: Int, width: Int, height: Int }

// Sockets are centered beside the thumbnail. These are measured from the top of the box.
pub const outlet_top = title_height + box_width / 2

pub fn inlet_top(node: Node, socket: Int) -> Int {
  outlet_top + (2 * socket + 1 - node.op.kind().sockets().size) * socket_spacing / 2
}

pub fn outlet(node: Node) -> Place { Place { x: node.x + box_width, y: node.y + outlet_top } }

pub fn inlet(node: Node, socket: Int) -> Place {
  Place { x: node.x, y: node.y + inlet_top(node, socket) }
}

// Each wire's curve, with the socket at which it ends.
pub fn wires(nodes: [Node]) -> List<(Inlet, Curve)> {
  nodes.flat_map(node => {
    node.inlets().filter_map(to => {
      giver = try nodes.first_where(other => node.inputs[to.socket] == other.id)
      (to, Curve(outlet(giver), inlet(node, to.socket)))
    })
  })
}

pub fn wire_path(from: Place, to: Place) -> Text { Curve(from, to).path() }

// The smallest area that holds every box.
pub fn bounds(nodes: [Node]) -> Area? {
  (xs, ys) = (nodes.map(node => node.x), nodes.map(node => node.y))
  (x, y) = (try xs.min(), try ys.min())
  Area { x, y, width: (try xs.max()) - x + box_width, height: (try ys.max()) - y + box_height }
}

// Of boxes that overlap, the one with the highest id is drawn on top.
pub fn node_at(nodes: [Node], at: Place) -> Node? {
  nodes
    .filter(node => {
      -reach <= at.x - node.x <= box_width + reach and 0 <= at.y - node.y <= box_height
    })
    .max_by(node => node.id)
}

// The socket at the end of the nearest wire that's within `radius`.
pub fn wire_at(nodes: [Node], at: Place, radius: Int) -> Inlet? {
  near = wires(nodes).filter(((_, curve)) => curve.crosses(square_round(at, radius)))
  for tried in 0..=radius {
    for (to, curve) in near {
      if curve.crosses(square_round(at, tried)) { return to }
    }
  }

  none
}

fn square_round(at: Place, radius: Int) -> Area {
  Area { x: at.x - radius, y: at.y - radius, width: 2 * radius, height: 2 * radius }
}

// The socket that's meant when a wire is dropped on a box. That's the one that it's right on, or
// else the first that's willing and empty, or else the nearest, preferring those that are willing.
pub fn inlet_for(node: Node, at: Place, willing: [Inlet]) -> Inlet? {
  inlets = node.inlets()
  inlets.first_where(it => distance(inlet(node, it.socket), at) <= reach)
    else inlets.first_where(it => willing.has(it) and node.inputs[it.socket] is none)
    else inlets.min_by(it => (not willing.has(it), (inlet(node, it.socket).y - at.y).abs()))
}

fn distance(a: Place, b: Place) -> Int { max((a.x - b.x).abs(), (a.y - b.y).abs()) }

// Moves a node to a nearby place where it covers none of the others or their wires, searching
// outward in square rings.
pub fn moved_clear_of(others: [Node], node: Node) -> Node {
  avoided = wires(others)
  var ring = 0
  loop {
    for (x, y) in square_ring(ring) {
      var moved = node
      moved.move_by(x * clearance, y * clearance)
      if others.any(other => is_crowding(moved, other)) { continue }
      if not avoided.any(((_, curve)) => is_on_wire(moved, curve)) { return moved }
    }

    ring += 1
  }
}

// The middles of the sides come first, since they're the nearest.
fn square_ring(radius: Int) -> List<(Int, Int)> {
  List
    .filled_by(radius + 1, step => step)
    .flat_map(step => [step, -step])
    .flat_map(along => [(along, radius), (along, -radius), (radius, along), (-radius, along)])
}

pub fn is_crowding(a: Node, b: Node) -> Bool {
  (a.x - b.x).abs() < box_width + clearance and (a.y - b.y).abs() < box_height + clearance
}

// A wire that only passes by a socket would look wired in too.
pub fn is_on_wire(node: Node, curve: Curve) -> Bool {
  curve.crosses(Area {
    x: node.x - reach,
    y: node.y - reach,
    width: box_width + 2 * reach,
    height: box_height + 2 * reach,
  })
}
