// Keeps every node's tile, so that an edit only redraws what's downstream of it.
import ../texture/draw { Inputs, draw, medium_needed }
import ../texture/fixed { Seed }
import ../texture/kind { most_sockets }
import ../texture/op { Op }
import ../texture/plane { Side }
import ../texture/tile { Tile }
import ./graph { Graph, ids_are_unique, source, supplier, wires_are_sound }
import ./node { Id, Node, RecipeSeed, Wires }

// All that matters to a node's pixels. Where it sits on the board isn't part of that, and nor is
// its medium, which an edit to another node may change.
data Step { op: Op, seed: Seed, side: Side, wires: Wires, is_bypassed: Bool }

type Entry { step: Step, inputs: Inputs, tile: Tile }
  claim identical(some(@tile), tile_for(@step, @inputs))

pub type Cache { entries: Map<Id, Entry> }
  claim are_linked(@entries)

pub fn Cache.new() -> Cache { Cache { entries: Map() } }

pub fn Cache.tile(self, id: Id) -> Tile? { @entries.get(id)?.tile }

// Brings the cache up to date with a graph, and returns the nodes that had to be drawn.
pub fn Cache.update(edit self, graph: Graph, seed: RecipeSeed, side: Side) -> Set<Id> {
  claim @holds_just(graph.nodes, seed, side)

  // A node is only drawn if it's new, it was changed, or a node that feeds it was drawn.
  claim every node in graph.nodes {
    if result.has(node.id) {
      has_cause(old @entries, result, node.id, step_of(node, seed, side))
    }
  }

  // The result tells the truth. Nothing else is drawn, and every other node keeps its tile.
  claim draw.draw.calls.size == result.size
  claim every id in result { @entries.has(id) }
  claim every node in graph.nodes {
    result.has(node.id) or @tile(node.id) == (old self).tile(node.id)
  }

  var entries = Map<Id, Entry>(), drawn = Set<Id>()
  for at, node in graph.nodes {
    invariant are_linked(entries) and holds(entries, graph.nodes[..at], seed, side)
    invariant every later in at..graph.nodes.size { not entries.has(graph.nodes[later].id) }
    invariant every id, _ in entries { graph.nodes.any(other => other.id == id) }
    invariant every id in drawn { entries.has(id) }
    invariant draw.draw.calls.size == drawn.size
    invariant every id, entry in entries {
      if drawn.has(id) {
        has_cause(@entries, drawn, id, entry.step)
      } else {
        identical(@entries.get(id), some(entry))
      }
    }

    // This node has no entry yet, and every node that feeds it has one.
    prove every other in 0..graph.nodes.size {
      other == at or graph.nodes[other].id != node.id
    } by {
      ids_are_unique(graph, at)
      ids_are_unique(graph, other)
    }

    prove every socket in 0..most_sockets { is_known(entries, node.inputs[socket]) } by {
      if node.inputs[socket] is some(id) { wires_are_sound(graph, at, socket, id) }
    }

    step = step_of(node, seed, side)
    inputs = gather(entries, step.wires)
    if @entries.get(node.id) is some(kept) and kept.step == step and kept.inputs == inputs {
      entries[node.id] = kept
    } else {
      tile = draw(step.op, medium_needed(step.op, inputs), step.seed, side, inputs)
      entries[node.id] = Entry { step, inputs, tile }
      drawn.add(node.id)
    }
  }

  // The loop found a cause for each entry that it drew, and a node's entry has that node's step.
  prove every node in graph.nodes {
    if drawn.has(node.id) {
      has_cause(@entries, drawn, node.id, step_of(node, seed, side))
    }
  } by {
    prove entries.get(node.id) is some(entry) and identical(entry.step, step_of(node, seed, side))
  }

  @entries = entries
  drawn
}

fn step_of(node: Node, seed: RecipeSeed, side: Side) -> Step {
  Step {
    op: node.effect(),
    seed: node.seed(seed),
    side,
    wires: node.inputs_in_use(),
    is_bypassed: node.is_bypassed(),
  }
}

fn gather(entries: Map<Id, Entry>, wires: Wires) -> Inputs {
  Inputs {
    first: sent_by(entries, wires[0]),
    second: sent_by(entries, wires[1]),
    third: sent_by(entries, wires[2]),
  }
}

// A bypassed node hands on its first input. Without one it sends nothing, though it shows gray.
fn sent_by(entries: Map<Id, Entry>, id: Id?) -> Tile? {
  entry = try entries.get(try id)
  if entry.step.is_bypassed { entry.inputs.first } else { entry.tile }
}

// Each tile was drawn from the tiles that its wires lead to now.
spec fn are_linked(entries: Map<Id, Entry>) -> Bool {
  every _, entry in entries {
    entry.inputs == gather(entries, entry.step.wires)
      and every socket in 0..most_sockets { is_known(entries, entry.step.wires[socket]) }
  }
}

spec fn is_known(entries: Map<Id, Entry>, wire: Id?) -> Bool {
  if wire is some(id) { entries.has(id) }
}

spec fn holds(entries: Map<Id, Entry>, nodes: [Node], seed: RecipeSeed, side: Side) -> Bool {
  every node in nodes {
    entries.get(node.id) is some(entry) and entry.step == step_of(node, seed, side)
  }
}

pub spec fn Cache.holds_just(self, nodes: [Node], seed: RecipeSeed, side: Side) -> Bool {
  holds(@entries, nodes, seed, side)
    and every id, _ in @entries { nodes.any(node => node.id == id) }
}

// Whether a node was last drawn with the settings, seed, size and wires that it has now.
pub spec fn Cache.knows(self, node: Node, seed: RecipeSeed, side: Side) -> Bool {
  step = @entries.get(node.id)?.step else return false
  (step.op, step.wires, step.is_bypassed)
      == (node.effect(), node.inputs_in_use(), node.is_bypassed())
    and (step.seed, step.side) == (node.seed(seed), side)
}

spec fn has_cause(before: Map<Id, Entry>, drawn: Set<Id>, id: Id, step: Step) -> Bool {
  not (before.get(id) is some(kept) and kept.step == step)
    or (step.wires[0] is some(first) and drawn.has(first))
    or (step.wires[1] is some(second) and drawn.has(second))
    or (step.wires[2] is some(third) and drawn.has(third))
}

// The tile of the node at `at`, drawn with no cache at all.
pub spec fn fresh_tile(nodes: [Node], at: Size?, seed: RecipeSeed, side: Side) -> Tile? {
  decreases if at is some(here) { here + 1 } else { 0 }

  place = try at
  node = try nodes.get(place)
  inputs = Inputs {
    first: fresh_tile(nodes, supplier(nodes, place, 0), seed, side),
    second: fresh_tile(nodes, supplier(nodes, place, 1), seed, side),
    third: fresh_tile(nodes, supplier(nodes, place, 2), seed, side),
  }

  tile_of(node, seed, side, inputs)
}

pub fn tile_of(node: Node, seed: RecipeSeed, side: Side, inputs: Inputs) -> Tile? {
  tile_for(step_of(node, seed, side), inputs)
}

// To a proof, this is none if drawing runs out of memory.
fn tile_for(step: Step, inputs: Inputs) -> Tile? {
  draw(step.op, medium_needed(step.op, inputs), step.seed, step.side, inputs)
}

// The same graph and seed give the same pixels, whatever the cache was used for before, and whether
// it was updated with all of the graph or with a part.
pub proof fn tiles_are_fresh(
  cache: Cache,
  part: [Node],
  graph: Graph,
  seed: RecipeSeed,
  side: Side,
  at: Size,
) {
  require cache.holds_just(part, seed, side) and every node in part { graph.nodes.has(node) }
  require at < graph.nodes.size and cache.tile(graph.nodes[at].id) is not none
  claim cache.tile(graph.nodes[at].id) == fresh_tile(graph.nodes, at, seed, side)
  claim if graph.nodes[at].is_bypassed() {
    sent_by(cache.entries, graph.nodes[at].id)
      == fresh_tile(graph.nodes, supplier(graph.nodes, at, 0), seed, side)
  }

  decreases at

  // The entry was drawn with this node's settings, and by induction its inputs are fresh.
  node = graph.nodes[at]
  prove every other in 0..graph.nodes.size { other == at or graph.nodes[other].id != node.id }

  prove cache.entries.get(node.id)?.step == step_of(node, seed, side)
  prove every socket in 0..most_sockets {
    sent_by(cache.entries, node.inputs_in_use()[socket])
      == fresh_tile(graph.nodes, supplier(graph.nodes, at, socket), seed, side)
  } by {
    if node.inputs_in_use()[socket] is some(giver) {
      wires_are_sound(graph, at, socket, giver)
      prove is_known(cache.entries, step_of(node, seed, side).wires[socket])
      if source(graph.nodes, at, socket) is some(from) {
        tiles_are_fresh(cache, part, graph, seed, side, from)
      }
    }
  }

  entry = cache.entries.get(node.id) else return
  prove entry.inputs.first == fresh_tile(graph.nodes, supplier(graph.nodes, at, 0), seed, side)
  prove entry.inputs.second == fresh_tile(graph.nodes, supplier(graph.nodes, at, 1), seed, side)
  prove entry.inputs.third == fresh_tile(graph.nodes, supplier(graph.nodes, at, 2), seed, side)
  prove fresh_tile(graph.nodes, at, seed, side) == tile_for(entry.step, entry.inputs)
}
