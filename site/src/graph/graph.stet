import json { Json }
import ../texture/kind { SocketIndex }
import ./media { adapting_group, converted, undecided }
import ./node { Id, Inlet, Node, final_id, most_nodes }
import ../texture/tile { Medium }

pub type Refusal = makes_a_loop | wrong_medium | no_such_node | too_many_nodes

// Every edit ends in `Graph.of`, which puts the nodes in order and refuses any that break this.
pub type Graph { pub readonly nodes: List<Node> }
  claim @nodes.any(node => node.id == final_id), "has no final tile"
  claim every at in 0..@nodes.size { is_well_wired(@nodes, at) }, "has a box that's wired wrongly"

pub Graph is Json

pub fn position(nodes: [Node], id: Id) -> Size? { nodes.find_where(node => node.id == id) }

// The position of the node that feeds a socket of the node at `at`.
pub fn source(nodes: [Node], at: Size, socket: SocketIndex) -> Size? {
  claim if result is some(from) { from < at }

  if at >= nodes.size { return none }
  position(nodes[..at], try nodes[at].inputs[socket])
}

fn is_well_wired(nodes: [Node], at: Size) -> Bool {
  node = nodes.get(at) else return false
  position(nodes, node.id) == at
    and (node.id == final_id) == (node.op is :output)
    and fits(nodes, at, node.inputs[0], node.takes(0))
    and fits(nodes, at, node.inputs[1], node.takes(1))
    and fits(nodes, at, node.inputs[2], node.takes(2))
}

fn fits(nodes: [Node], at: Size, input: Id?, wanted: Medium?) -> Bool {
  id = input else return true
  from = position(nodes, id) else return false
  from < at and id != final_id and wanted == nodes[from].gives()
}

// Every wire comes from an earlier node, so none dangles and there's no loop. It also carries just
// what its socket takes.
pub proof fn wires_are_sound(graph: Graph, at: Size, socket: SocketIndex, id: Id) {
  require at < graph.nodes.size and graph.nodes[at].inputs[socket] == id
  claim source(graph.nodes, at, socket) is some(from)
    and from < at
    and graph.nodes[from].id == id
    and graph.nodes[at].takes(socket) == graph.nodes[from].gives()
}

pub proof fn ids_are_unique(graph: Graph, at: Size) {
  require at < graph.nodes.size
  claim position(graph.nodes, graph.nodes[at].id) == at
}

pub fn Graph.new() -> Graph { Graph { nodes: [Node { id: final_id, op: :output }] } }

// Nodes are ordered by how many steps they are from the start, and then by their ids. So the order
// doesn't depend on how the graph was arrived at.
pub fn Graph.of(take nodes: List<Node>) -> Graph {
  depths = depths_of(nodes)
  nodes.sort_by(node => (depths[node.id], node.id))
  if not nodes.any(node => node.id == final_id) { fail Refusal.no_such_node }
  if not nodes.size.all_below(at => is_well_wired(nodes, at)) { fail Refusal.wrong_medium }
  Graph { nodes }
}

// The longest run of wires that leads to each id. In a loop, those never stop growing.
fn depths_of(nodes: [Node]) -> List<Int> {
  var depths = List.filled(most_nodes, 0)
  for _ in 0..=nodes.size {
    before = copy depths
    for node in nodes {
      for input in node.inputs {
        depths[node.id] = max(depths[node.id], depths[input else continue] + 1)
      }
    }

    if depths == before { return depths }
  }

  fail Refusal.makes_a_loop
}

pub fn Graph.get(self, id: Id) -> Node? { @nodes.first_where(node => node.id == id) }

// Adds a node under the lowest id that's free, and returns that.
pub fn Graph.add(edit self, node: Node) -> Id {
  claim if fails { identical(self, old self) }

  for id in 0..most_nodes {
    if @get(id) is not none { continue }
    self = Graph.of((copy @nodes) + [Node { ..node, id }])
    return id
  }

  fail Refusal.too_many_nodes
}

// Puts a node in the place of the one that has its id.
pub fn Graph.replace(edit self, changed: Node) {
  claim if fails { identical(self, old self) }

  self = Graph.of(@nodes.map(node => if node.id == changed.id { changed } else { node }))
}

// Removes a node and its wires.
pub fn Graph.remove(edit self, id: Id) {
  claim if fails { identical(self, old self) }

  var nodes = @nodes.filter(node => node.id != id)
  for edit node in nodes {
    for edit input in node.inputs {
      if input == id { input = none }
    }
  }

  self = Graph.of(nodes)
}

pub fn Graph.disconnect(edit self, to: Inlet) {
  claim if fails { identical(self, old self) }

  self = Graph.of(@rewired(none, to))
}

// Runs a wire to a socket, in place of any that's there. Nodes that can work on either medium
// change to suit it, if their other wires let them.
pub fn Graph.connect(edit self, from: Id, to: Inlet) {
  claim if fails { identical(self, old self) }

  giver = @get(from) else fail Refusal.no_such_node
  nodes = @rewired(from, to)
  group = adapting_group(nodes, from, to)
  self = Graph.of(converted(nodes, group, giver.gives())) catch :wrong_medium {
    Graph.of(converted(nodes, group, if giver.gives() == :gray { :color } else { :gray }))
  }
}

// The nodes that `connect` would wire to a socket. Trying each one would be too slow for the page.
pub fn Graph.givers_for(self, to: Inlet) -> List<Node> {
  taker = @get(to.node) else return []
  wanted = taker.takes(to.socket) else return []
  free = undecided(@rewired(none, to) catch _ { panic("the node was just found") })
  takes_either = taker.adapts_at(to.socket) and free.has(taker.id)
  fed = @downstream_of(taker.id)
  @nodes.filter(node => {
    suits = takes_either or free.has(node.id) or node.gives() == wanted
    suits and node.id != final_id and not fed.has(node.id)
  })
}

// A node, and all that it feeds.
fn Graph.downstream_of(self, id: Id) -> Set<Id> {
  var ids = Set.of([id])
  for node in @nodes {
    if node.inputs.any(input => input is some(giver) and ids.has(giver)) { ids.add(node.id) }
  }

  ids
}

fn Graph.rewired(self, from: Id?, to: Inlet) -> List<Node> {
  var nodes = copy @nodes
  at = position(nodes, to.node) else fail Refusal.no_such_node
  nodes[at].inputs[to.socket] = from
  nodes
}
