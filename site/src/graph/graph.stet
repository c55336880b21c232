import json { Json }
import ../texture/kind { Kind, SocketIndex, can_be_bypassed }
import ../texture/op { Op }
import ./media { adapting_group, converted, undecided }
import ./node { Id, Inlet, Node, final_id, most_nodes }
import ../texture/tile { Medium }

pub type Refusal = makes_a_loop | wrong_medium | no_such_node | too_many_nodes | cant_be_bypassed

// Every edit ends in `Graph.of`, which puts the nodes in order and refuses any that break this.
pub type Graph { pub readonly nodes: List<Node> }
  claim @nodes.any(node => node.id == final_id)
  claim every at in 0..@nodes.size { is_well_wired(@nodes, at) }
  claim @nodes.all(is_bypassed_only_if_allowed)
  claim every later in 0..@nodes.size {
    every earlier in 0..later { is_listed_before(@nodes, earlier, later) }
  }

// A graph as it's saved. One that's written by hand may list its nodes in any order.
pub data Listing is Json { nodes: List<Node> }

pub Graph is StandIn {
  fn stand_in(self) -> Listing { Listing { nodes: copy @nodes } }

  fn from_stand_in(take listing: Listing) -> Graph? {
    Graph.of(listing.nodes) catch _ { return none }
  }
}

// A graph is in order of depth, and then of id. Depth counts every wire, even one that's not in
// use.
pub spec fn is_listed_before(nodes: [Node], a: Size, b: Size) -> Bool {
  depth_of(nodes, a) < depth_of(nodes, b)
    or (depth_of(nodes, a) == depth_of(nodes, b) and nodes[a].id <= nodes[b].id)
}

// The longest run of wires that leads to the node at `at`.
pub spec fn depth_of(nodes: [Node], at: Size) -> Int {
  decreases at

  first = if source(nodes, at, 0) is some(from) { depth_of(nodes, from) + 1 } else { 0 }
  second = if source(nodes, at, 1) is some(from) { depth_of(nodes, from) + 1 } else { 0 }
  third = if source(nodes, at, 2) is some(from) { depth_of(nodes, from) + 1 } else { 0 }
  max(max(first, second), third)
}

pub fn position(nodes: [Node], id: Id) -> Size? { nodes.find_where(node => node.id == id) }

// The position of the node that feeds a socket of the node at `at`.
pub fn source(nodes: [Node], at: Size, socket: SocketIndex) -> Size? {
  claim if result is some(from) { from < at }

  if at >= nodes.size { return none }
  position(nodes[..at], try nodes[at].inputs[socket])
}

// The position of the node whose tile arrives at a socket, by way of any that are bypassed.
pub fn supplier(nodes: [Node], at: Size, socket: SocketIndex) -> Size? {
  claim if result is some(from) {
    from < at and from < nodes.size and not nodes[from].is_bypassed()
  }

  claim terminates
  decreases at

  from = try source(nodes, at, socket)
  if nodes[at].is_bypassed() and socket > 0 { return none }
  if nodes[from].is_bypassed() { supplier(nodes, from, 0) } else { from }
}

fn is_bypassed_only_if_allowed(node: Node) -> Bool {
  not node.is_bypassed() or can_be_bypassed(node.op.kind())
}

fn is_well_wired(nodes: [Node], at: Size) -> Bool {
  node = nodes.get(at) else return false
  position(nodes, node.id) == at
    and (node.id == final_id) == (node.op is :output)
    and fits(nodes, at, node.inputs[0], node.takes(0))
    and fits(nodes, at, node.inputs[1], node.takes(1))
    and fits(nodes, at, node.inputs[2], node.takes(2))
}

fn fits(nodes: [Node], at: Size, input: Id?, wanted: Medium?) -> Bool {
  id = input else return true
  from = position(nodes, id) else return false
  from < at and id != final_id and wanted == nodes[from].gives()
}

// Every wire comes from an earlier node, so none dangles and there's no loop. It also carries just
// what its socket takes.
pub proof fn wires_are_sound(graph: Graph, at: Size, socket: SocketIndex, id: Id) {
  require at < graph.nodes.size and graph.nodes[at].inputs[socket] == id
  claim source(graph.nodes, at, socket) is some(from)
    and from < at
    and graph.nodes[from].id == id
    and graph.nodes[at].takes(socket) == graph.nodes[from].gives()
}

pub proof fn ids_are_unique(graph: Graph, at: Size) {
  require at < graph.nodes.size
  claim position(graph.nodes, graph.nodes[at].id) == at
}

pub fn Graph.new() -> Graph { Graph { nodes: [Node { id: final_id, op: :output }] } }

// Nodes are ordered by their depths and then by their ids, so the order doesn't depend on how the
// graph was arrived at.
pub fn Graph.of(take nodes: List<Node>) -> Graph {
  claim if succeeds { is_permutation(result.nodes, old nodes) }

  if nodes.size > most_nodes { fail Refusal.too_many_nodes }
  depths = depths_of(nodes)
  nodes.sort_by(node => (depths[node.id], node.id))
  if not nodes.any(node => node.id == final_id) { fail Refusal.no_such_node }
  if not nodes.size.all_below(at => is_well_wired(nodes, at)) { fail Refusal.wrong_medium }
  if not nodes.all(is_bypassed_only_if_allowed) { fail Refusal.cant_be_bypassed }
  prove every at in 0..nodes.size { depth_of(nodes, at) == depths[nodes[at].id] } by {
    depths_count_wires(nodes, depths, at)
  }

  Graph { nodes }
}

type Depths = [Size; most_nodes]

// The longest run of wires that leads to each id. In a loop, those never stop growing.
fn depths_of(nodes: [Node]) -> Depths {
  claim if succeeds {
    every node in nodes { result[node.id] == depth_after(result, node) }
  }

  var depths: Depths = [0; most_nodes]
  for _ in 0..=nodes.size {
    for node in nodes { depths[node.id] = depth_after(depths, node) }
    if nodes.all(node => depths[node.id] == depth_after(depths, node)) { return depths }
  }

  fail Refusal.makes_a_loop
}

// One more than the deepest of a node's inputs.
fn depth_after(depths: Depths, node: Node) -> Int {
  [first, second, third] = node.inputs
  max(max(depth_by(depths, first), depth_by(depths, second)), depth_by(depths, third))
}

fn depth_by(depths: Depths, wire: Id?) -> Int { depths[wire else return 0] + 1 }

proof fn depths_count_wires(nodes: [Node], depths: Depths, at: Size) {
  require every other in 0..nodes.size { is_well_wired(nodes, other) }
  require every node in nodes { depths[node.id] == depth_after(depths, node) }
  require at < nodes.size
  claim depth_of(nodes, at) == depths[nodes[at].id]
  decreases at

  if source(nodes, at, 0) is some(from) { depths_count_wires(nodes, depths, from) }
  if source(nodes, at, 1) is some(from) { depths_count_wires(nodes, depths, from) }
  if source(nodes, at, 2) is some(from) { depths_count_wires(nodes, depths, from) }
}

pub fn Graph.get(self, id: Id) -> Node? { @nodes.first_where(node => node.id == id) }

// Whether a tile arrives at a socket. None does from a bypassed node that has no input.
pub fn Graph.is_supplied(self, to: Inlet) -> Bool {
  supplier(@nodes, position(@nodes, to.node) else return false, to.socket) is not none
}

// Adds a node under the lowest id that's free, and returns that.
pub fn Graph.add(edit self, node: Node) -> Id {
  claim if fails { identical(self, old self) }

  for id in 0..most_nodes {
    if @get(id) is not none { continue }
    self = Graph.of((copy @nodes) + [Node { ..node, id }])
    return id
  }

  fail Refusal.too_many_nodes
}

// Puts a node in the place of the one that has its id.
pub fn Graph.replace(edit self, changed: Node) {
  claim if fails { identical(self, old self) }

  self = Graph.of(@nodes.map(node => if node.id == changed.id { changed } else { node }))
}

// Removes a node. Whatever fed its first socket takes its place, if that suits all that it fed.
pub fn Graph.remove(edit self, id: Id) {
  claim if fails { identical(self, old self) }

  (feeder, fed) = (@get(id)?.inputs[0], @inlets_fed_by(id))
  var rest = Graph.of(@rewired(none, fed).filter(node => node.id != id))
  if feeder is some(from) {
    rest.connect_all(from, fed) catch :wrong_medium {}
  }

  self = rest
}

// Where a node can be put into a chain: in one wire, or in all those that leave a node.
pub type Gap = wire_to(Inlet) | after(Id)

// The node ahead of a gap, and the sockets that a new node there would take over.
pub fn Graph.ends_of(self, gap: Gap) -> (Node, List<Inlet>)? {
  match gap {
    :wire_to(to) => (try @get(try @get(to.node)?.inputs[to.socket]), [to])
    :after(id) if id != final_id => (try @get(id), @inlets_fed_by(id))
    :after(_) => none
  }
}

// Adds an unwired node in a gap, and returns its id. Nodes on both sides may change to suit it.
pub fn Graph.insert(edit self, node: Node, gap: Gap) -> Id {
  claim if fails { identical(self, old self) }

  (giver, inlets) = @ends_of(gap) else fail Refusal.no_such_node
  var graph = Graph.of(@rewired(none, inlets))
  id = graph.add(Node { ..node, medium: giver.gives() })
  graph.connect(giver.id, Inlet { node: id, socket: 0 })
  graph.connect_all(id, inlets)
  self = graph
  id
}

// The kinds that `insert` would put in a gap, if the graph weren't full.
pub fn Graph.kinds_for(self, gap: Gap) -> List<Kind> {
  (giver, inlets) = @ends_of(gap) else return []
  cut = @rewired(none, inlets) catch _ { panic("the nodes were just found") }
  free = undecided(cut)
  partners = adapting_group(cut, giver.id, [])
  adapting = inlets.filter(to => @get(to.node) is some(taker) and taker.adapts_at(to.socket))
  can_start_change = free.has(giver.id)
  can_end_change = adapting == inlets and inlets.all(to => free.has(to.node))

  // Another run of wires may make the two sides agree.
  can_differ = not adapting.any(to => partners.has(to.node))
  Kind.all.filter(kind => {
    node = Node { id: 0, op: Op(kind), medium: giver.gives() }
    takes = node.takes(0) else return false
    kind != :output
      and (takes == giver.gives() or can_start_change)
      and (node.gives() == giver.gives() or can_end_change)
      and (takes == node.gives() or can_differ)
  })
}

fn Graph.inlets_fed_by(self, id: Id) -> List<Inlet> {
  @nodes.flat_map(node => node.inlets().filter(to => node.inputs[to.socket] == id))
}

pub fn Graph.disconnect(edit self, to: Inlet) {
  claim if fails { identical(self, old self) }

  self = Graph.of(@rewired(none, [to]))
}

// Runs a wire to a socket, in place of any that's there. Nodes that can work on either medium
// change to suit it, if their other wires let them.
pub fn Graph.connect(edit self, from: Id, to: Inlet) {
  claim if fails { identical(self, old self) }

  @connect_all(from, [to])
}

// The wires go in together, since one of them alone may not suit.
fn Graph.connect_all(edit self, from: Id, inlets: [Inlet]) {
  claim if fails { identical(self, old self) }

  giver = @get(from) else fail Refusal.no_such_node
  nodes = @rewired(from, inlets)
  group = adapting_group(nodes, from, inlets)
  self = Graph.of(converted(nodes, group, giver.gives())) catch :wrong_medium {
    Graph.of(converted(nodes, group, if giver.gives() == :gray { :color } else { :gray }))
  }
}

// The nodes that `connect` would wire to a socket. Trying each one would be too slow for the page.
pub fn Graph.givers_for(self, to: Inlet) -> List<Node> {
  taker = @get(to.node) else return []
  wanted = taker.takes(to.socket) else return []
  free = undecided(@rewired(none, [to]) catch _ { panic("the node was just found") })
  takes_either = taker.adapts_at(to.socket) and free.has(taker.id)
  fed = @downstream_of(taker.id)
  @nodes.filter(node => {
    suits = takes_either or free.has(node.id) or node.gives() == wanted
    suits and node.id != final_id and not fed.has(node.id)
  })
}

// A node, and all that it feeds.
fn Graph.downstream_of(self, id: Id) -> Set<Id> {
  var ids = Set.of([id])
  for node in @nodes {
    if node.inputs.any(input => input is some(giver) and ids.has(giver)) { ids.add(node.id) }
  }

  ids
}

fn Graph.rewired(self, from: Id?, inlets: [Inlet]) -> List<Node> {
  var nodes = copy @nodes
  for to in inlets {
    at = position(nodes, to.node) else fail Refusal.no_such_node
    nodes[at].inputs[to.socket] = from
  }

  nodes
}
