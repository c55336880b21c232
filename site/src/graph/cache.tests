import ../texture/noise { Noise }
import ./edits { Edit, attempt, feeds, finish, pick, put }
import ./graph { Refusal }
import ./node { Inlet, final_id }

// Noise 1 and Stripes 2 go into Warp 3 and on to the final tile. Blur 4 hangs off the stripes.
fn branching() -> Graph {
  var graph = Graph()
  noise = put(edit graph, Op(:noise))
  stripes = put(edit graph, Op(:stripes))
  finish(edit graph, put(edit graph, Op(:warp), [stripes, noise]))
  _ = put(edit graph, Op(:blur), [stripes])
  graph
}

fn redrawn_by(change: fn(edit Graph) fails Refusal, seed: RecipeSeed = 1) -> List<Id> {
  var graph = branching(), cache = Cache()
  _ = cache.update(graph, 1, 16)
  change(edit graph)
  drawn = cache.update(graph, seed, 16)
  graph.nodes.map(node => node.id).filter(id => drawn.has(id))
}

test "an edit redraws what's downstream of it, and moving a node redraws nothing" {
  expect redrawn_by(it => it.replace(Node { id: 1, op: :noise(Noise { rows: 2 }) }))
    == [1, 3, final_id]
  expect redrawn_by(it => it.remove(2)).sorted() == [final_id, 3, 4]
  expect redrawn_by(it => it.remove(4)) == []
  expect redrawn_by(it => it.replace(Node { id: 1, op: Op(:noise), x: 50 })) == []
}

test "a new seed redraws only what depends on chance" {
  expect redrawn_by(_ => {}, seed: 2) == [1, 3, final_id]
}

test "a wire that turns other nodes to color doesn't redraw those that are upstream or beside it" {
  var graph = Graph(), cache = Cache()
  blur = put(edit graph, Op(:blur))
  _ = put(edit graph, Op(:heal), [blur])
  blend = put(edit graph, Op(:blend), [blur])
  colorize = put(edit graph, Op(:colorize))
  _ = cache.update(graph, 1, 8)
  graph.connect(colorize, Inlet { node: blend, socket: 1 })
  expect graph.get(blur)?.gives() == some(:color)
  expect cache.update(graph, 1, 8).keys() == [blend]
}

// The claims excuse any node that has changed, so this sees that an edit changes only its own.
test "no edit redraws a node that isn't new or downstream of it" (changes: List<Edit>) {
  // These two are tied to neither medium, which generated nodes seldom are.
  var graph = Graph(), cache = Cache()
  _ = put(edit graph, Op(:blend), [put(edit graph, Op(:blur))])
  _ = cache.update(graph, 1, 2)
  for change in changes {
    before = copy graph
    edited = match change {
      :add(_, _, _) => final_id
      :connect(_, to, _) | :disconnect(to, _) => pick(graph, to).id
      :remove(which) | :mend(which) | :move(which) | :toggle_bypass(which) => pick(graph, which).id
    }

    attempt(edit graph, change)
    for id in cache.update(graph, 1, 2) {
      expect before.get(id) is none or feeds(before, edited, id)
    }
  }
}

// Draws what a node sends along its wires, with no cache at all.
fn from_scratch(graph: Graph, wire: Id?, seed: RecipeSeed) -> Tile? {
  node = try graph.get(try wire)
  if node.bypass is not none { return from_scratch(graph, node.inputs[0], seed) }
  [first, second, third] =
    node.inputs.map(input => from_scratch(graph, input, seed)) else return none
  draw(node.op, node.gives(), seed * 100 + node.variation, 4, Inputs { first, second, third })
}

test "after any edits, the cache has what drawing from scratch gives" (
  changes: List<Edit>,
  seed: RecipeSeed,
) {
  var graph = Graph(), cache = Cache()
  for change in changes {
    attempt(edit graph, change)
    _ = cache.update(graph, seed, 4)
    expect cache.tile(final_id) == from_scratch(graph, final_id, seed)
  }
}
