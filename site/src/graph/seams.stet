// Works out which nodes are guaranteed to repeat cleanly, and who's to blame where one isn't. Nodes
// are known here by their positions in the graph. Each socket is traced back to its supplier, so a
// bypassed node plays no part in any other's verdict.
import ../texture/kind { SocketIndex, handling, most_sockets }
import ./graph { Graph, position, supplier, wires_are_sound }
import ./node { Id, Node }

// What the page says of a node. Unless it's guaranteed, this has the first node responsible.
pub type Verdict = guaranteed | healed(Node) | seamed(Node)

// A seam starts along a tile's edges, where it can still be healed. A warp or a blur then drags it
// into the picture, where it can't. This has the first node responsible for each sort, and the
// first to have made a seam anywhere on the way here, even one that has since been hidden.
data Origins { at_edge: Size? = none, inside: Size? = none, upstream: Size? = none }

fn Origins.showing(self, ranks: [Rank]) -> Size? { earlier(ranks, @at_edge, @inside) }

// The first of several nodes is the one with the lowest rank.
data Rank is Ordered { steps: Int, id: Id }

pub fn verdicts(graph: Graph) -> Map<Id, Verdict> {
  claim are_the_verdicts(graph.nodes, result)

  // Whatever the nodes in between do, none that leaves a seam goes into a guaranteed tile.
  claim every at, node in graph.nodes {
    result.get(node.id) != some(:guaranteed) or every origin, giver in graph.nodes {
      if goes_into(graph.nodes, origin, at) { giver.seams() is none }
    }
  }

  ranks = ranks_of(graph.nodes)
  traced = trace_seams(graph.nodes, ranks)
  var found = Map<Id, Verdict>()
  for at, origins in traced {
    invariant every done in 0..at {
      found.get(graph.nodes[done].id) is some(verdict) and is_fair(graph.nodes, done, verdict)
    }

    found[graph.nodes[at].id] = judge(graph, ranks, at, origins)
  }

  found
}

fn ranks_of(nodes: [Node]) -> List<Rank> {
  claim are_the_ranks(nodes, result)

  var ranks = List<Rank>()
  for at, node in nodes {
    invariant ranks.size == at and every done in 0..at { has_rank(nodes, done, ranks[done]) }

    (first, second, third) =
      (supplier(nodes, at, 0), supplier(nodes, at, 1), supplier(nodes, at, 2))
    steps = max(max(steps_by(ranks, first), steps_by(ranks, second)), steps_by(ranks, third))
    ranks.push(Rank { steps, id: node.id })
  }

  ranks
}

fn steps_by(ranks: [Rank], from: Size?) -> Int { ranks[from else return 0].steps + 1 }

fn judge(graph: Graph, ranks: [Rank], at: Size, origins: Origins) -> Verdict {
  proved require are_the_ranks(graph.nodes, ranks) and is_right(graph.nodes, at, origins)
  claim is_fair(graph.nodes, at, result)

  if origins.showing(ranks) is some(first) { return :seamed(graph.nodes[first]) }
  if origins.upstream is some(first) { :healed(graph.nodes[first]) } else { :guaranteed }
}

fn trace_seams(nodes: [Node], ranks: [Rank]) -> List<Origins> {
  proved require are_the_ranks(nodes, ranks)
  claim are_right(nodes, result) and result.size == nodes.size

  var traced = List<Origins>()
  for at in 0..nodes.size {
    invariant are_right(nodes, traced) and traced.size == at

    traced.push(next_origins(nodes, ranks, traced))
  }

  traced
}

fn next_origins(nodes: [Node], ranks: [Rank], traced: [Origins]) -> Origins {
  proved require are_the_ranks(nodes, ranks)
  proved require are_right(nodes, traced) and traced.size < nodes.size
  claim is_right(nodes, traced.size, result)

  at = traced.size
  arriving = merged(
    ranks,
    merged(ranks, incoming(nodes, traced, 0), incoming(nodes, traced, 1)),
    incoming(nodes, traced, 2),
  )
  passed_on = match handling(nodes[at].effect().kind()) {
    :leaves_it => arriving
    :moves_it_inside => Origins { ..arriving, at_edge: none, inside: arriving.showing(ranks) }
    :hides_it => Origins { ..arriving, at_edge: none }
  }

  if nodes[at].seams() is none { return passed_on }
  merged(ranks, passed_on, Origins { at_edge: at, upstream: at })
}

fn incoming(nodes: [Node], traced: [Origins], socket: SocketIndex) -> Origins {
  traced[supplier(nodes, traced.size, socket) else return Origins {}]
}

fn merged(ranks: [Rank], a: Origins, b: Origins) -> Origins {
  Origins {
    at_edge: earlier(ranks, a.at_edge, b.at_edge),
    inside: earlier(ranks, a.inside, b.inside),
    upstream: earlier(ranks, a.upstream, b.upstream),
  }
}

fn earlier(ranks: [Rank], a: Size?, b: Size?) -> Size? {
  if ranks[a else return b] <= ranks[b else return a] { a } else { b }
}

// The rest of this file says what a verdict means, by following one node's seam along the wires.

// This is what "first" means: the fewest steps from the start, and then the lowest id.
pub spec fn comes_first(nodes: [Node], a: Size, b: Size) -> Bool {
  if a >= nodes.size or b >= nodes.size { return false }
  steps_to(nodes, a) < steps_to(nodes, b)
    or (steps_to(nodes, a) == steps_to(nodes, b) and nodes[a].id <= nodes[b].id)
}

// The longest run of nodes that leads to the one at `at`, leaving out those that are bypassed.
pub spec fn steps_to(nodes: [Node], at: Size) -> Int {
  decreases at

  first = if supplier(nodes, at, 0) is some(from) { steps_to(nodes, from) + 1 } else { 0 }
  second = if supplier(nodes, at, 1) is some(from) { steps_to(nodes, from) + 1 } else { 0 }
  third = if supplier(nodes, at, 2) is some(from) { steps_to(nodes, from) + 1 } else { 0 }
  max(max(first, second), third)
}

spec fn are_the_ranks(nodes: [Node], ranks: [Rank]) -> Bool {
  ranks.size == nodes.size and every at in 0..nodes.size { has_rank(nodes, at, ranks[at]) }
}

spec fn has_rank(nodes: [Node], at: Size, rank: Rank) -> Bool {
  rank.steps == steps_to(nodes, at) and rank.id == nodes[at].id
}

spec fn are_the_verdicts(nodes: [Node], found: Map<Id, Verdict>) -> Bool {
  every at, node in nodes {
    found.get(node.id) is some(verdict) and is_fair(nodes, at, verdict)
  }
}

pub spec fn is_fair(nodes: [Node], at: Size, verdict: Verdict) -> Bool {
  is_clear = every origin in 0..nodes.size { not reaches(nodes, origin, at) }
  match verdict {
    :guaranteed => is_clear and every origin in 0..nodes.size { not spoils(nodes, origin, at) }
    :healed(named) => is_clear and is_first_to_spoil(nodes, at, named)
    :seamed(named) => is_first_to_reach(nodes, at, named)
  }
}

// The named node's seam reaches the node at `at`, and it comes first of all those whose seams do.
spec fn is_first_to_reach(nodes: [Node], at: Size, named: Node) -> Bool {
  first = position(nodes, named.id) else return false
  named == nodes[first] and reaches(nodes, first, at) and every origin in 0..nodes.size {
    if reaches(nodes, origin, at) { comes_first(nodes, first, origin) }
  }
}

spec fn is_first_to_spoil(nodes: [Node], at: Size, named: Node) -> Bool {
  first = position(nodes, named.id) else return false
  named == nodes[first] and spoils(nodes, first, at) and every origin in 0..nodes.size {
    if spoils(nodes, origin, at) { comes_first(nodes, first, origin) }
  }
}

// Whether `origin` costs the node at `at` its guarantee, as it does even if its seam is hidden.
pub spec fn spoils(nodes: [Node], origin: Size, at: Size) -> Bool {
  origin < nodes.size and nodes[origin].seams() is not none and goes_into(nodes, origin, at)
}

// Whether `origin` is the node at `at`, or feeds it by some run of wires.
pub spec fn goes_into(nodes: [Node], origin: Size, at: Size) -> Bool {
  decreases at

  origin == at
    or (supplier(nodes, at, 0) is some(first) and goes_into(nodes, origin, first))
    or (supplier(nodes, at, 1) is some(second) and goes_into(nodes, origin, second))
    or (supplier(nodes, at, 2) is some(third) and goes_into(nodes, origin, third))
}

pub spec fn reaches(nodes: [Node], origin: Size, at: Size) -> Bool {
  is_at_edge(nodes, origin, at) or is_inside(nodes, origin, at)
}

// Whether a seam that's made by `origin` lies along the edges of the tile of the node at `at`.
pub spec fn is_at_edge(nodes: [Node], origin: Size, at: Size) -> Bool {
  decreases (at, 1)

  if at >= nodes.size { return false }
  (origin == at and nodes[at].seams() is not none)
    or (handling(nodes[at].effect().kind()) == :leaves_it and arrives_at_edge(nodes, origin, at))
}

pub spec fn arrives_at_edge(nodes: [Node], origin: Size, at: Size) -> Bool {
  decreases (at, 0)

  (supplier(nodes, at, 0) is some(first) and is_at_edge(nodes, origin, first))
    or (supplier(nodes, at, 1) is some(second) and is_at_edge(nodes, origin, second))
    or (supplier(nodes, at, 2) is some(third) and is_at_edge(nodes, origin, third))
}

pub spec fn is_inside(nodes: [Node], origin: Size, at: Size) -> Bool {
  decreases at

  if at >= nodes.size { return false }
  (handling(nodes[at].effect().kind()) == :moves_it_inside and arrives_at_edge(nodes, origin, at))
    or (supplier(nodes, at, 0) is some(first) and is_inside(nodes, origin, first))
    or (supplier(nodes, at, 1) is some(second) and is_inside(nodes, origin, second))
    or (supplier(nodes, at, 2) is some(third) and is_inside(nodes, origin, third))
}

// Only a node whose seam is really there is named, and no earlier one is missed.
spec fn is_right(nodes: [Node], at: Size, origins: Origins) -> Bool {
  (if origins.at_edge is some(named) { is_at_edge(nodes, named, at) })
    and (if origins.inside is some(named) { is_inside(nodes, named, at) })
    and (if origins.upstream is some(named) { spoils(nodes, named, at) })
    and every origin: Size {
      (if is_at_edge(nodes, origin, at) {
        origins.at_edge is some(named) and comes_first(nodes, named, origin)
      })
        and (if is_inside(nodes, origin, at) {
          origins.inside is some(named) and comes_first(nodes, named, origin)
        })
        and (if spoils(nodes, origin, at) {
          origins.upstream is some(named) and comes_first(nodes, named, origin)
        })
    }
}

spec fn are_right(nodes: [Node], traced: [Origins]) -> Bool {
  every at in 0..traced.size { is_right(nodes, at, traced[at]) }
}

// Nobody is sent to mend a node that has nothing wrong with it, or one that isn't upstream.
pub proof fn blames_no_innocent(nodes: [Node], origin: Size, at: Size) {
  require is_at_edge(nodes, origin, at) or is_inside(nodes, origin, at)
  claim origin <= at < nodes.size and nodes[origin].seams() is not none
  claim goes_into(nodes, origin, at)
}

// A node that leaves a seam is never called healed or guaranteed, and the node that's named has
// something to mend.
pub proof fn flaws_are_blamed(nodes: [Node], at: Size, verdict: Verdict) {
  require is_fair(nodes, at, verdict) and at < nodes.size
  claim nodes[at].seams() is none or verdict is :seamed(_)
  claim if verdict is :seamed(named) | :healed(named) { named.seams() is not none }

  prove nodes[at].seams() is none or reaches(nodes, at, at)

  :seamed(named) = verdict else return
  origin = position(nodes, named.id) else return
  blames_no_innocent(nodes, origin, at)
}

// Once a tile may have a seam, so may all that it feeds, but for Heal edges.
pub proof fn only_healing_stops_a_seam(
  graph: Graph,
  found: Map<Id, Verdict>,
  at: Size,
  socket: SocketIndex,
  giver: Id,
) {
  require are_the_verdicts(graph.nodes, found) and at < graph.nodes.size
  require graph.nodes[at].inputs_in_use()[socket] == giver and found.get(giver) is some(:seamed(_))
  claim found.get(graph.nodes[at].id) is some(:seamed(_)) or graph.nodes[at].effect() is :heal(_)

  // The seam for which the giver is marked goes on along this wire.
  nodes = graph.nodes
  wires_are_sound(graph, at, socket, giver)
  some(:seamed(named)) = found.get(giver) else return
  origin = position(nodes, named.id) else return
  prove reaches(nodes, origin, at) or nodes[at].effect() is :heal(_)
}
