// The page calls these boxes, but Stet has a Box of its own.
import json { Json }
import ../texture/fixed { Seed }
import ../texture/kind { SocketIndex, most_sockets }
import ../texture/op { Op }
import ../texture/space { Seams }
import ../texture/tile { Medium }

// Every node keeps a tile in memory, so there can't be any number of them.
pub const most_nodes = 200
pub type Id = Int where 0 <= it < most_nodes

// The node that receives the final tile.
pub const final_id: Id = 0

pub const board_limit = 100_000
pub type Position = Int where -board_limit <= it <= board_limit

// For each socket, the node that feeds it.
pub type Wires = [Id?; most_sockets]

pub const largest_seed = 999_999
pub type RecipeSeed = Int where 0 <= it <= largest_seed, "A seed is from 0 to 999999."

pub const variations = 100
pub type Variation = Int where 0 <= it < variations

// This isn't a Bool, so that a node that isn't bypassed is saved with no mention of it.
pub type Bypass = | on

pub data Node is Json {
  key id: Id,
  op: Op,
  inputs: Wires = [none, none, none],
  medium: Medium = :gray,    // This only matters to a node that can work on either.
  variation: Variation = 0,  // This makes two random nodes differ though they share a seed.
  x: Position = 0,
  y: Position = 0,
  bypass: Bypass? = none,
}

// The socket at which a wire ends.
pub data Inlet { node: Id, socket: SocketIndex }

pub fn Node.name(self) -> Text {
  if @id == final_id { @op.kind().label } else { "{@op.kind().label} {@id}" }
}

pub fn Node.gives(self) -> Medium { @op.kind().gives else @medium }

pub fn Node.is_bypassed(self) -> Bool { @bypass is not none }

pub fn Node.with_bypass_toggled(self) -> Node {
  Node { ..self, bypass: if @is_bypassed() { none } else { :on } }
}

// What a node does to its inputs. One that's bypassed only shows the first, as the final tile does.
pub fn Node.effect(self) -> Op {
  if @is_bypassed() { :output } else { @op }
}

pub fn Node.seams(self) -> Seams? { @effect().seams() }

pub fn Node.inputs_in_use(self) -> Wires {
  if @is_bypassed() { [@inputs[0], none, none] } else { @inputs }
}

// A node that isn't random ignores the recipe's seed, so a new seed doesn't redraw it.
pub fn Node.seed(self, seed: RecipeSeed) -> Seed {
  if @effect().is_random() { seed * variations + @variation } else { 0 }
}

// What a socket takes, or none if the node has no such socket.
pub fn Node.takes(self, socket: SocketIndex) -> Medium? {
  sockets = @op.kind().sockets()
  (try sockets.get(socket)).takes else @gives()
}

pub fn Node.works_on_either(self) -> Bool { @op.kind().gives is none }

// Whether what a socket takes changes with the node's medium.
pub fn Node.adapts_at(self, socket: SocketIndex) -> Bool {
  sockets = @op.kind().sockets()
  @works_on_either() and socket < sockets.size and sockets[socket].takes is none
}

pub fn Node.inlets(self) -> List<Inlet> {
  List.filled_by(@op.kind().sockets().size, socket => Inlet { node: @id, socket })
}

// This unwired node, with `giver` wired to the first socket that can take it.
pub fn Node.fed_by(self, giver: Node) -> Node? {
  var fed = Node { ..copy self, medium: giver.gives() }
  inlet = try fed.inlets().first_where(it => fed.takes(it.socket) == giver.gives())
  fed.inputs[inlet.socket] = giver.id
  fed
}

pub fn Node.move_by(edit self, x: Int, y: Int) {
  @x = (@x + x).clamp(-board_limit, board_limit)
  @y = (@y + y).clamp(-board_limit, board_limit)
}
