// Proves that a bypassed node is as good as deleted. None of this is run.
import ../texture/kind { SocketIndex, can_be_bypassed, most_sockets }
import ../texture/plane { Side }
import ./cache { Cache, fresh_tile }
import ./graph { Graph, ids_are_unique, position, source, supplier }
import ./node { Node, RecipeSeed }
import ./seams {
  Verdict, arrives_at_edge, blames_no_innocent, comes_first, goes_into, is_at_edge, is_fair,
  is_inside, reaches, spoils, steps_to,
}

// A graph with a bypassed node at `gone`, and the `rest` that's left when that node is deleted.
pub spec data Deletion { whole: Graph, gone: Size, rest: Graph }

// The rest has all the other nodes, and whatever fed the first socket of `gone` has taken its
// place.
pub spec fn Deletion.closes_the_gap(self) -> Bool {
  gone = @whole.nodes.get(@gone) else return false
  gone.is_bypassed()
    and every at, node in @whole.nodes {
      at == @gone or (@twin_of(at) is some(twin) and is_rewired(@rest.nodes[twin], node, gone))
    }
    and every node in @rest.nodes {
      node.id != gone.id and position(@whole.nodes, node.id) is not none
    }
}

spec fn is_rewired(now: Node, was: Node, gone: Node) -> Bool {
  (now.op, now.variation, now.bypass) == (was.op, was.variation, was.bypass)
    and every socket in 0..most_sockets {
      now.inputs[socket]
        == if was.inputs[socket] == gone.id { gone.inputs[0] } else { was.inputs[socket] }
    }
}

// Where a node of the whole graph is in the rest.
pub spec fn Deletion.twin_of(self, at: Size?) -> Size? {
  position(@rest.nodes, (try @whole.nodes.get(try at)).id)
}

pub proof fn pixels_are_the_same(
  deletion: Deletion,
  at: Size,
  twin: Size,
  seed: RecipeSeed,
  side: Side,
) {
  require deletion.closes_the_gap() and deletion.twin_of(at) == twin
  claim fresh_tile(deletion.whole.nodes, at, seed, side)
    == fresh_tile(deletion.rest.nodes, twin, seed, side)
  decreases at

  (whole, rest) = (deletion.whole.nodes, deletion.rest.nodes)
  twins_are_alike(deletion, at, twin)
  prove every socket in 0..most_sockets {
    fresh_tile(whole, supplier(whole, at, socket), seed, side)
      == fresh_tile(rest, supplier(rest, twin, socket), seed, side)
  } by {
    suppliers_are_twins(deletion, at, twin, socket)
    if supplier(whole, at, socket) is some(from) and supplier(rest, twin, socket) is some(other) {
      pixels_are_the_same(deletion, from, other, seed, side)
    }
  }
}

pub proof fn verdicts_are_the_same(
  deletion: Deletion,
  at: Size,
  twin: Size,
  bypassed: Verdict,
  deleted: Verdict,
) {
  require deletion.closes_the_gap() and deletion.twin_of(at) == twin
  require is_fair(deletion.whole.nodes, at, bypassed)
    and is_fair(deletion.rest.nodes, twin, deleted)
  claim match (bypassed, deleted) {
    (:guaranteed, :guaranteed) => true
    (:healed(a), :healed(b)) | (:seamed(a), :seamed(b)) => a.id == b.id
    else => false
  }

  (whole, rest) = (deletion.whole.nodes, deletion.rest.nodes)
  if bypassed is :healed(named) | :seamed(named) and position(whole, named.id) is some(origin) {
    if reaches(whole, origin, at) { blames_no_innocent(whole, origin, at) }
    prove origin != deletion.gone
    other = deletion.twin_of(origin) else return
    seams_go_the_same_way(deletion, origin, other, at, twin)
    steps_are_the_same(deletion, origin, other)
    twins_are_alike(deletion, origin, other)
  }

  if deleted is :healed(named) | :seamed(named) and position(rest, named.id) is some(other) {
    origin = position(whole, named.id) else return
    ids_are_unique(deletion.rest, other)
    seams_go_the_same_way(deletion, origin, other, at, twin)
    steps_are_the_same(deletion, origin, other)
    twins_are_alike(deletion, origin, other)
  }
}

// The claims on pixels and verdicts go by these helpers, so this says what they are elsewhere.
pub proof fn other_nodes_work_as_wired(nodes: [Node], at: Size, socket: SocketIndex) {
  require at < nodes.size and nodes[at].bypass is none
  claim nodes[at].effect() == nodes[at].op and nodes[at].seams() == nodes[at].op.seams()
  claim nodes[at].inputs_in_use() == nodes[at].inputs
  claim (source(nodes, at, socket) is some(from) and nodes[from].bypass is not none)
    or supplier(nodes, at, socket) == source(nodes, at, socket)
}

// Whatever feeds a bypassed node suits every socket that it feeds, with no change of medium.
pub proof fn gives_what_it_takes(node: Node) {
  require can_be_bypassed(node.op.kind())
  claim node.takes(0) == node.gives()
}

// A node that the cache knows is only redrawn if an input that's in use was (painter.stet).
pub proof fn only_its_first_input_counts(
  cache: Cache,
  a: Node,
  b: Node,
  seed: RecipeSeed,
  side: Side,
) {
  require a.is_bypassed() and b.is_bypassed() and a.id == b.id and a.inputs[0] == b.inputs[0]
  claim cache.knows(a, seed, side) == cache.knows(b, seed, side)
  claim a.inputs_in_use()[1] is none and a.inputs_in_use()[2] is none
}

proof fn twins_are_alike(deletion: Deletion, at: Size, twin: Size) {
  require deletion.closes_the_gap() and deletion.twin_of(at) == twin
  claim at < deletion.whole.nodes.size and twin < deletion.rest.nodes.size and at != deletion.gone
  claim deletion.whole.nodes[at].id == deletion.rest.nodes[twin].id
  claim is_rewired(
    deletion.rest.nodes[twin],
    deletion.whole.nodes[at],
    deletion.whole.nodes[deletion.gone],
  )
}

proof fn suppliers_are_twins(deletion: Deletion, at: Size, twin: Size, socket: SocketIndex) {
  require deletion.closes_the_gap() and deletion.twin_of(at) == twin
  claim deletion.twin_of(supplier(deletion.whole.nodes, at, socket))
    == supplier(deletion.rest.nodes, twin, socket)
  claim (supplier(deletion.whole.nodes, at, socket) is none)
    == (supplier(deletion.rest.nodes, twin, socket) is none)
  decreases at

  (whole, rest) = (deletion.whole, deletion.rest)
  twins_are_alike(deletion, at, twin)
  wires_lead_to_ids(whole, at, socket)
  wires_lead_to_ids(whole, deletion.gone, 0)
  wires_lead_to_ids(rest, twin, socket)

  // The wire comes from the same node in both, once it's followed past the one that's gone.
  direct = source(whole.nodes, at, socket) else return
  beyond = if direct == deletion.gone { source(whole.nodes, direct, 0) } else { some(direct) }
  from = beyond else return
  other = source(rest.nodes, twin, socket) else return
  twins_are_alike(deletion, from, other)
  suppliers_are_twins(deletion, from, other, 0)
}

proof fn wires_lead_to_ids(graph: Graph, at: Size, socket: SocketIndex) {
  require at < graph.nodes.size
  claim match graph.nodes[at].inputs[socket] {
    some(id) => source(graph.nodes, at, socket) is some(from)
      and graph.nodes[from].id == id
      and position(graph.nodes, id) == from
    none => source(graph.nodes, at, socket) is none
  }
}

proof fn steps_are_the_same(deletion: Deletion, at: Size, twin: Size) {
  require deletion.closes_the_gap() and deletion.twin_of(at) == twin
  claim steps_to(deletion.whole.nodes, at) == steps_to(deletion.rest.nodes, twin)
  decreases at

  (whole, rest) = (deletion.whole.nodes, deletion.rest.nodes)
  prove every socket in 0..most_sockets {
    match (supplier(whole, at, socket), supplier(rest, twin, socket)) {
      (some(from), some(other)) => steps_to(whole, from) == steps_to(rest, other)
      (none, none) => true
      else => false
    }
  } by {
    suppliers_are_twins(deletion, at, twin, socket)
    if supplier(whole, at, socket) is some(from) and supplier(rest, twin, socket) is some(other) {
      steps_are_the_same(deletion, from, other)
    }
  }
}

// Where the seam of the node at `origin` is, if it has one, by the time that it gets to `at`.
spec fn course(nodes: [Node], origin: Size, at: Size?) -> (Bool, Bool, Bool) {
  here = at else return (false, false, false)
  (goes_into(nodes, origin, here), is_at_edge(nodes, origin, here), is_inside(nodes, origin, here))
}

proof fn seams_go_the_same_way(
  deletion: Deletion,
  origin: Size,
  origin_twin: Size,
  at: Size,
  twin: Size,
) {
  require deletion.closes_the_gap() and deletion.twin_of(at) == twin
  require deletion.twin_of(origin) == origin_twin
  claim course(deletion.whole.nodes, origin, at) == course(deletion.rest.nodes, origin_twin, twin)
  decreases at

  (whole, rest) = (deletion.whole.nodes, deletion.rest.nodes)
  twins_are_alike(deletion, at, twin)
  prove (origin == at) == (origin_twin == twin)
  prove every socket in 0..most_sockets {
    course(whole, origin, supplier(whole, at, socket))
      == course(rest, origin_twin, supplier(rest, twin, socket))
  } by {
    suppliers_are_twins(deletion, at, twin, socket)
    if supplier(whole, at, socket) is some(from) and supplier(rest, twin, socket) is some(other) {
      seams_go_the_same_way(deletion, origin, origin_twin, from, other)
    }
  }
}
