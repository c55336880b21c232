import ./edits { Edit, built_by, feeds, finish, pick, put }

test "a gray socket refuses a color picture, and a color socket a gray mask" {
  var graph = Graph()
  noise = put(edit graph, Op(:noise))
  color = put(edit graph, Op(:colorize), [noise])
  light = put(edit graph, Op(:light), [color, noise])
  expect graph.connect(color, Inlet { node: light, socket: 1 }) fails Refusal.wrong_medium
  expect graph.connect(noise, Inlet { node: light, socket: 0 }) fails Refusal.wrong_medium
}

test "a run of nodes that work on either medium all change to suit a wire" {
  var graph = Graph()
  noise = put(edit graph, Op(:noise))
  blur = put(edit graph, Op(:blur), [noise])
  finish(edit graph, put(edit graph, Op(:warp), [blur, noise]))
  graph.connect(put(edit graph, Op(:colorize), [noise]), Inlet { node: blur, socket: 0 })
  expect graph.nodes.map(node => "{node.name()} {node.gives().name}")
    == ["Noise 1 gray", "Colorize 4 color", "Blur 2 color", "Warp 3 color", "Final tile color"]
}

test "a new blend suits the socket that it's wired to, but won't mix the two media" {
  var graph = Graph()
  blend = put(edit graph, Op(:blend))
  _ = put(edit graph, Op(:grayscale), [blend])
  expect graph.get(blend)?.gives() == some(:color)

  noise = put(edit graph, Op(:noise))
  color = put(edit graph, Op(:colorize))
  expect put(edit graph, Op(:blend), [noise, color]) fails Refusal.wrong_medium
}

test "removing a node removes its wires and frees its id, and the final tile stays" {
  var graph = Graph()
  noise = put(edit graph, Op(:noise))
  finish(edit graph, noise)
  graph.remove(noise)
  expect graph == Graph()
  expect graph.remove(final_id) fails Refusal.no_such_node
  expect put(edit graph, Op(:dots)) == noise
}

test "a full graph takes no more nodes" {
  var graph = Graph.of(Graph().nodes + List.filled_by(199, i => Node { id: i + 1, op: Op(:dots) }))
  expect put(edit graph, Op(:dots)) fails Refusal.too_many_nodes
}

test "a wire is called a loop just when it is one, and otherwise changes only its own socket" (
  changes: List<Edit>,
  from: u8,
  to: u8,
) {
  before = built_by(changes)
  (source, target) = (pick(before, from).id, pick(before, to).id)
  var graph = copy before
  graph.connect(source, Inlet { node: target, socket: 0 }) catch refusal {
    expect (refusal == Refusal.makes_a_loop) == feeds(before, target, source)
    return
  }

  expect not feeds(before, target, source)
  for node in before.nodes {
    first = if node.id == target { some(source) } else { node.inputs[0] }
    expect graph.get(node.id)?.inputs == some([first, node.inputs[1], node.inputs[2]])
  }
}

fn can_connect(graph: Graph, from: Id, to: Inlet) -> Bool {
  var trial = copy graph
  trial.connect(from, to) catch _ { return false }
  true
}

test "the nodes that are offered for a socket are just those that it accepts" (
  changes: List<Edit>,
  to: u8,
  socket: SocketIndex,
) {
  var graph = built_by(changes)

  // These two are tied to neither medium, which generated nodes seldom are.
  if graph.nodes.size + 2 <= most_nodes {
    _ = put(edit graph, Op(:blur), [put(edit graph, Op(:blend))])
  }

  inlet = Inlet { node: pick(graph, to).id, socket }
  expect graph.givers_for(inlet) == graph.nodes.filter(node => can_connect(graph, node.id, inlet))
}
