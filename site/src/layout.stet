// Where boxes, sockets and wires are drawn on the board.
import ./curve { Curve }
import ./graph/node { Id, Inlet, Node }
import ./texture/tile { Medium }

pub const box_width = 128
pub const title_height = 28
pub const box_height = title_height + box_width
pub const socket_spacing = 34

// How large node_box.css draws a socket, and one that's lit because it would take a wire.
pub const socket_radius = 9
pub const lit_radius = 12

// From one column of boxes to the next, in the examples and where room is made for a box.
pub const column_spacing = box_width + 56

pub data Place { x: Int, y: Int }
pub data Area { x: Int, y: Int, width: Int, height: Int }

// Sockets are centered beside the thumbnail. These are measured from the top of the box.
pub const outlet_top = title_height + box_width / 2

pub fn inlet_top(node: Node, socket: Int) -> Int {
  outlet_top + (2 * socket + 1 - node.op.kind().sockets().size) * socket_spacing / 2
}

pub fn outlet(node: Node) -> Place { Place { x: node.x + box_width, y: node.y + outlet_top } }

pub fn inlet(node: Node, socket: Int) -> Place {
  Place { x: node.x, y: node.y + inlet_top(node, socket) }
}

// A wire is known by the socket at which it ends. It's not in use if a bypassed box ignores that.
pub data Wire { key to: Inlet, from: Id, medium: Medium, is_in_use: Bool, curve: Curve }

pub fn wires(nodes: [Node]) -> List<Wire> {
  nodes.flat_map(node => {
    node.inlets().filter_map(to => {
      giver = try nodes.first_where(other => node.inputs[to.socket] == other.id)
      Wire {
        to,
        from: giver.id,
        medium: giver.gives(),
        is_in_use: node.inputs_in_use()[to.socket] is not none,
        curve: Curve(outlet(giver), inlet(node, to.socket)),
      }
    })
  })
}

pub fn wire_path(from: Place, to: Place) -> Text { Curve(from, to).path() }

// The smallest area that holds every box.
pub fn bounds(nodes: [Node]) -> Area? {
  (xs, ys) = (nodes.map(node => node.x), nodes.map(node => node.y))
  (x, y) = (try xs.min(), try ys.min())
  Area { x, y, width: (try xs.max()) - x + box_width, height: (try ys.max()) - y + box_height }
}

// The boxes as they're drawn, from the back to the front.
pub fn stacked(nodes: [Node], selected: Id?) -> List<Node> {
  nodes.sorted_by(node => (node.id == selected, node.id))
}
