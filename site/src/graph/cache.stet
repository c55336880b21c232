// Keeps every node's tile, so that an edit only redraws what's downstream of it.
import ../texture/draw { Inputs, draw }
import ../texture/fixed { Seed }
import ../texture/kind { most_sockets }
import ../texture/op { Op }
import ../texture/plane { Side }
import ../texture/tile { Medium, Tile }
import ./graph { Graph, ids_are_unique, source, wires_are_sound }
import ./node { Id, Node, RecipeSeed, Wires }

// All that matters to a node's pixels. Where it sits on the board isn't part of that.
data Step { op: Op, medium: Medium, seed: Seed, side: Side, wires: Wires }

type Entry { step: Step, inputs: Inputs, tile: Tile }
  claim identical(@tile, draw(@step.op, @step.medium, @step.seed, @step.side, @inputs))

pub type Cache { entries: Map<Id, Entry> }
  claim are_linked(@entries)

pub fn Cache.new() -> Cache { Cache { entries: Map() } }

pub fn Cache.tile(self, id: Id) -> Tile? { tile_in(@entries, id) }

// Brings the cache up to date with a graph, and returns the nodes that had to be drawn.
pub fn Cache.update(edit self, graph: Graph, seed: RecipeSeed, side: Side) -> Set<Id> {
  claim holds(@entries, graph.nodes, seed, side)

  // A node is only drawn if it's new, it was changed, or a node that feeds it was drawn.
  claim every node in graph.nodes {
    if result.has(node.id) {
      has_cause(old @entries, result, node.id, step_of(node, seed, side))
    }
  }

  var entries = Map<Id, Entry>(), drawn = Set<Id>()
  for at, node in graph.nodes {
    invariant are_linked(entries) and holds(entries, graph.nodes[..at], seed, side)
    invariant every later in at..graph.nodes.size { not entries.has(graph.nodes[later].id) }
    invariant every id in drawn { entries.has(id) }
    invariant every id, entry in entries {
      if drawn.has(id) {
        has_cause(@entries, drawn, id, entry.step)
      } else {
        identical(@entries.get(id), some(entry))
      }
    }

    // This node has no entry yet, and every node that feeds it has one.
    prove every other in 0..graph.nodes.size {
      other == at or graph.nodes[other].id != node.id
    } by {
      ids_are_unique(graph, at)
      ids_are_unique(graph, other)
    }

    prove every socket in 0..most_sockets { is_known(entries, node.inputs[socket]) } by {
      if node.inputs[socket] is some(id) { wires_are_sound(graph, at, socket, id) }
    }

    step = step_of(node, seed, side)
    inputs = gather(entries, step.wires)
    if @entries.get(node.id) is some(kept) and kept.step == step and kept.inputs == inputs {
      entries[node.id] = kept
    } else {
      tile = draw(step.op, step.medium, step.seed, side, inputs)
      entries[node.id] = Entry { step, inputs, tile }
      drawn.add(node.id)
    }
  }

  @entries = entries
  drawn
}

fn step_of(node: Node, seed: RecipeSeed, side: Side) -> Step {
  Step { op: node.op, medium: node.gives(), seed: node.seed(seed), side, wires: node.inputs }
}

fn gather(entries: Map<Id, Entry>, wires: Wires) -> Inputs {
  Inputs {
    first: tile_in(entries, wires[0]),
    second: tile_in(entries, wires[1]),
    third: tile_in(entries, wires[2]),
  }
}

fn tile_in(entries: Map<Id, Entry>, id: Id?) -> Tile? { entries.get(try id)?.tile }

// Each tile was drawn from the tiles that its wires lead to now.
spec fn are_linked(entries: Map<Id, Entry>) -> Bool {
  every _, entry in entries {
    entry.inputs == gather(entries, entry.step.wires)
      and every socket in 0..most_sockets { is_known(entries, entry.step.wires[socket]) }
  }
}

spec fn is_known(entries: Map<Id, Entry>, wire: Id?) -> Bool {
  if wire is some(id) { entries.has(id) }
}

spec fn holds(entries: Map<Id, Entry>, nodes: [Node], seed: RecipeSeed, side: Side) -> Bool {
  every node in nodes {
    entries.get(node.id) is some(entry) and entry.step == step_of(node, seed, side)
  }
}

spec fn has_cause(before: Map<Id, Entry>, drawn: Set<Id>, id: Id, step: Step) -> Bool {
  not (before.get(id) is some(kept) and kept.step == step)
    or (step.wires[0] is some(first) and drawn.has(first))
    or (step.wires[1] is some(second) and drawn.has(second))
    or (step.wires[2] is some(third) and drawn.has(third))
}

// The same graph and seed give the same pixels, whatever each cache was used for before.
pub proof fn history_never_shows(
  a: Cache,
  b: Cache,
  graph: Graph,
  seed: RecipeSeed,
  side: Side,
  at: Size,
) {
  require holds(a.entries, graph.nodes, seed, side) and holds(b.entries, graph.nodes, seed, side)
  require at < graph.nodes.size
  claim a.tile(graph.nodes[at].id) == b.tile(graph.nodes[at].id)
  decreases at

  wires = graph.nodes[at].inputs
  prove every socket in 0..most_sockets {
    tile_in(a.entries, wires[socket]) == tile_in(b.entries, wires[socket])
  } by {
    if wires[socket] is some(id) { wires_are_sound(graph, at, socket, id) }
    if source(graph.nodes, at, socket) is some(from) {
      history_never_shows(a, b, graph, seed, side, from)
    }
  }
}
