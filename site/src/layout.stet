// Where boxes, sockets and wires are on the board.
import ./graph/node { Node }

pub const box_width = 128
pub const title_height = 28
pub const box_height = title_height + box_width
const socket_spacing = 34

pub data Place { x: Int, y: Int }
pub data Area { x: Int, y: Int, width: Int, height: Int }

// Sockets are centered beside the thumbnail. These are measured from the top of the box.
pub const outlet_top = title_height + box_width / 2

pub fn inlet_top(node: Node, socket: Int) -> Int {
  outlet_top + (2 * socket + 1 - node.op.kind().sockets().size) * socket_spacing / 2
}

pub fn outlet(node: Node) -> Place { Place { x: node.x + box_width, y: node.y + outlet_top } }

pub fn inlet(node: Node, socket: Int) -> Place {
  Place { x: node.x, y: node.y + inlet_top(node, socket) }
}

// A wire leaves to the right and arrives from the left, even when it has to double back.
pub fn wire_path(from: Place, to: Place) -> Text {
  slack = max((to.x - from.x).abs() / 2, 36)
  "M {from.x} {from.y} C {from.x + slack} {from.y} {to.x - slack} {to.y} {to.x} {to.y}"
}

// The smallest area that holds every box.
pub fn bounds(nodes: [Node]) -> Area? {
  (xs, ys) = (nodes.map(node => node.x), nodes.map(node => node.y))
  (x, y) = (try xs.min(), try ys.min())
  Area { x, y, width: (try xs.max()) - x + box_width, height: (try ys.max()) - y + box_height }
}
