// Works out which nodes are guaranteed to repeat cleanly, and who's to blame where one isn't. Nodes
// are known here by their positions in the graph, so the first of several is the lowest.
import ../texture/kind { SocketIndex, handling, most_sockets }
import ./graph { Graph, comes_first, position, source, wires_are_sound }
import ./node { Id, Node }

// A seam starts along a tile's edges, where it can still be healed. A warp or a blur then drags it
// into the picture, where it can't. This has the first node responsible for each sort.
pub data Verdict { at_edge: Size? = none, inside: Size? = none }

pub fn Verdict.culprit(self) -> Size? { earlier(@at_edge, @inside) }

// For each node that isn't guaranteed to repeat, the first node that's responsible.
pub fn culprits(graph: Graph) -> Map<Id, Node> {
  claim are_the_culprits(graph.nodes, result)

  // Whatever the nodes in between do, none that leaves a seam goes into a guaranteed tile.
  claim every at, node in graph.nodes {
    result.has(node.id) or every origin, giver in graph.nodes {
      if goes_into(graph.nodes, origin, at) { giver.op.seams() is none }
    }
  }

  verdicts = judge(graph.nodes)
  var found = Map<Id, Node>()
  for at, verdict in verdicts {
    invariant every done in 0..at {
      is_first_responsible(graph.nodes, done, found.get(graph.nodes[done].id))
    }

    invariant every later in at..graph.nodes.size { not found.has(graph.nodes[later].id) }

    if to_blame(graph, at, verdict) is some(named) { found[graph.nodes[at].id] = named }
  }

  found
}

fn to_blame(graph: Graph, at: Size, verdict: Verdict) -> Node? {
  proved require is_right(graph.nodes, at, verdict)
  claim is_first_responsible(graph.nodes, at, result)

  graph.nodes[try verdict.culprit()]
}

pub fn judge(nodes: [Node]) -> List<Verdict> {
  claim are_right(nodes, result) and result.size == nodes.size

  var verdicts = List<Verdict>()
  for at in 0..nodes.size {
    invariant are_right(nodes, verdicts) and verdicts.size == at

    verdicts.push(next_verdict(nodes, verdicts))
  }

  verdicts
}

fn next_verdict(nodes: [Node], verdicts: [Verdict]) -> Verdict {
  proved require are_right(nodes, verdicts) and verdicts.size < nodes.size
  claim is_right(nodes, verdicts.size, result)

  at = verdicts.size
  arriving = merged(
    merged(incoming(nodes, verdicts, 0), incoming(nodes, verdicts, 1)),
    incoming(nodes, verdicts, 2),
  )
  passed_on = match handling(nodes[at].op.kind()) {
    :leaves_it => arriving
    :moves_it_inside => Verdict { inside: arriving.culprit() }
    :hides_it => Verdict { inside: arriving.inside }
  }

  if nodes[at].op.seams() is none { passed_on } else { merged(passed_on, Verdict { at_edge: at }) }
}

fn incoming(nodes: [Node], verdicts: [Verdict], socket: SocketIndex) -> Verdict {
  verdicts[source(nodes, verdicts.size, socket) else return Verdict {}]
}

fn merged(a: Verdict, b: Verdict) -> Verdict {
  Verdict { at_edge: earlier(a.at_edge, b.at_edge), inside: earlier(a.inside, b.inside) }
}

fn earlier(a: Size?, b: Size?) -> Size? { min(a else return b, b else return a) }

// The rest of this file says what a verdict means, by following one node's seam along the wires.

spec fn are_the_culprits(nodes: [Node], found: Map<Id, Node>) -> Bool {
  every at, node in nodes { is_first_responsible(nodes, at, found.get(node.id)) }
}

// The named node's seam reaches the node at `at`, and it comes first of all those whose seams do.
// If none is named, there are none.
spec fn is_first_responsible(nodes: [Node], at: Size, named: Node?) -> Bool {
  culprit = named else return every origin in 0..nodes.size { not reaches(nodes, origin, at) }
  first = position(nodes, culprit.id) else return false
  culprit == nodes[first] and reaches(nodes, first, at) and every origin in 0..nodes.size {
    if reaches(nodes, origin, at) { comes_first(nodes, first, origin) }
  }
}

spec fn reaches(nodes: [Node], origin: Size, at: Size) -> Bool {
  is_at_edge(nodes, origin, at) or is_inside(nodes, origin, at)
}

// Whether a seam that's made by `origin` lies along the edges of the tile of the node at `at`.
spec fn is_at_edge(nodes: [Node], origin: Size, at: Size) -> Bool {
  decreases (at, 1)

  if at >= nodes.size { return false }
  (origin == at and nodes[at].op.seams() is not none)
    or (handling(nodes[at].op.kind()) == :leaves_it and arrives_at_edge(nodes, origin, at))
}

spec fn arrives_at_edge(nodes: [Node], origin: Size, at: Size) -> Bool {
  decreases (at, 0)

  (source(nodes, at, 0) is some(first) and is_at_edge(nodes, origin, first))
    or (source(nodes, at, 1) is some(second) and is_at_edge(nodes, origin, second))
    or (source(nodes, at, 2) is some(third) and is_at_edge(nodes, origin, third))
}

spec fn is_inside(nodes: [Node], origin: Size, at: Size) -> Bool {
  decreases at

  if at >= nodes.size { return false }
  (handling(nodes[at].op.kind()) == :moves_it_inside and arrives_at_edge(nodes, origin, at))
    or (source(nodes, at, 0) is some(first) and is_inside(nodes, origin, first))
    or (source(nodes, at, 1) is some(second) and is_inside(nodes, origin, second))
    or (source(nodes, at, 2) is some(third) and is_inside(nodes, origin, third))
}

// A verdict only names a node whose seam is really there, and it misses no earlier one.
spec fn is_right(nodes: [Node], at: Size, verdict: Verdict) -> Bool {
  (if verdict.at_edge is some(named) { is_at_edge(nodes, named, at) })
    and (if verdict.inside is some(named) { is_inside(nodes, named, at) })
    and every origin: Size {
      (if is_at_edge(nodes, origin, at) { verdict.at_edge is some(named) and named <= origin })
        and (if is_inside(nodes, origin, at) { verdict.inside is some(named) and named <= origin })
    }
}

spec fn are_right(nodes: [Node], verdicts: [Verdict]) -> Bool {
  every at in 0..verdicts.size { is_right(nodes, at, verdicts[at]) }
}

// Nobody is sent to mend a node that has nothing wrong with it, or one that comes later.
pub proof fn blames_no_innocent(nodes: [Node], origin: Size, at: Size) {
  require is_at_edge(nodes, origin, at) or is_inside(nodes, origin, at)
  claim origin <= at < nodes.size and nodes[origin].op.seams() is not none
}

// A node that leaves a seam is never called clean, and the node that's named has something to mend.
pub proof fn flaws_are_blamed(graph: Graph, found: Map<Id, Node>, at: Size) {
  require are_the_culprits(graph.nodes, found) and at < graph.nodes.size
  claim graph.nodes[at].op.seams() is none or found.has(graph.nodes[at].id)
  claim if found.get(graph.nodes[at].id) is some(named) { named.op.seams() is not none }

  named = found.get(graph.nodes[at].id) else return
  origin = position(graph.nodes, named.id) else return
  blames_no_innocent(graph.nodes, origin, at)
}

// Once a tile has lost its guarantee, only Heal edges wins that back.
pub proof fn only_healing_stops_a_seam(
  graph: Graph,
  found: Map<Id, Node>,
  at: Size,
  socket: SocketIndex,
  giver: Id,
) {
  require are_the_culprits(graph.nodes, found) and at < graph.nodes.size
  require graph.nodes[at].inputs[socket] == giver and found.has(giver)
  claim found.has(graph.nodes[at].id) or graph.nodes[at].op is :heal(_)

  // The seam for which the giver is marked goes on along this wire.
  nodes = graph.nodes
  wires_are_sound(graph, at, socket, giver)
  named = found.get(giver) else return
  origin = position(nodes, named.id) else return
  prove reaches(nodes, origin, at) or nodes[at].op is :heal(_)
}

// Whether `origin` is the node at `at`, or feeds it by some run of wires.
spec fn goes_into(nodes: [Node], origin: Size, at: Size) -> Bool {
  decreases at

  origin == at
    or (source(nodes, at, 0) is some(first) and goes_into(nodes, origin, first))
    or (source(nodes, at, 1) is some(second) and goes_into(nodes, origin, second))
    or (source(nodes, at, 2) is some(third) and goes_into(nodes, origin, third))
}
