// Putting a node into a chain, and taking it out again.
import ../examples { named }
import ../painter { paint_once }
import ../texture/kind { Kind, SocketIndex, most_sockets }
import ../texture/op { Op }
import ../texture/tile { Medium }
import ./edits { finish, pick, put }
import ./graph { Gap, Graph, Refusal }
import ./node { Id, Inlet, Node, final_id }

// Unlike `built_by`, this gives small graphs in which many nodes are tied to neither medium.
pub type Part = noise | levels | colorize | grayscale | light | blur | warp | blend
pub type Parts = List<(Part, u8, u8, u8)> where it.size <= 7

pub fn assembled(parts: Parts) -> Graph {
  var graph = Graph()
  for (part, first, second, third) in parts {
    id = put(edit graph, Op(Kind.from_name(part.name) else panic("a part is a kind")))
    for socket, number in [first, second, third] {
      graph.connect(pick(graph, number).id, Inlet { node: id, socket }) catch _ { continue }
    }

    finish(edit graph, id)
  }

  graph
}

// A slow model of "changing to suit", which tries every way to make the nodes gray or color.
fn can_be_suited(nodes: [Node]) -> Bool {
  (1 << nodes.size).any_below(choice => {
    painted = List.filled_by(nodes.size, at => {
      Node { ..nodes[at], medium: Medium.all[(choice >> at) & 1] }
    })

    painted.all(taker => {
      most_sockets.all_below(socket => {
        painted.all(it => taker.inputs[socket] != it.id or taker.takes(socket) == it.gives())
      })
    })
  })
}

// All there is to know of some nodes, but for their order and which are gray.
fn but_for_media(nodes: [Node]) -> List<Node> {
  nodes.map(node => Node { ..node, medium: :gray }).sorted_by(node => node.id)
}

fn with_wires_moved(take nodes: List<Node>, from: Id, to: Id?) -> List<Node> {
  for edit node in nodes {
    for edit input in node.inputs {
      if input == from { input = to }
    }
  }

  nodes
}

test "deleting a node closes the gap just when some choice of media lets it" (parts: Parts) {
  before = assembled(parts)
  for deleted in before.nodes.filter(node => node.id != final_id) {
    others = before.nodes.filter(node => node.id != deleted.id)
    closed = with_wires_moved(others, deleted.id, deleted.inputs[0])
    expected = if can_be_suited(closed) {
      closed
    } else {
      with_wires_moved(others, deleted.id, none)
    }

    var graph = copy before
    graph.remove(deleted.id)
    expect but_for_media(graph.nodes) == but_for_media(expected)
  }
}

fn inputs_of(graph: Graph, id: Id) -> List<Id?> { graph.get(id)?.inputs[..] else [] }

test "Walnut's Blend takes the place of its Colorize, and the final tile turns gray" {
  var graph = named("Walnut").graph
  graph.remove(5)
  expect graph.get(final_id) is some(tile) and tile.inputs[0] == 4 and tile.gives() == :gray
}

test "a gray mask can't take the place of Cobblestones' Colorize, so that socket is left empty" {
  var graph = named("Cobblestones").graph
  graph.remove(6)
  expect inputs_of(graph, 10) == [none, 9, none]
}

test "if one socket can't take what fed a deleted node, none gets it" {
  var graph = Graph()
  color = put(edit graph, Op(:colorize), [put(edit graph, Op(:noise))])
  light = put(edit graph, Op(:light), [color])
  finish(edit graph, color)
  graph.remove(color)
  expect [light, final_id].all(id => inputs_of(graph, id) == [none, none, none])
}

pub fn gaps_in(graph: Graph) -> List<Gap> {
  graph.nodes.flat_map(node => {
    wires =
      node.inlets().filter(to => node.inputs[to.socket] is not none).map(to => Gap.wire_to(to))
    if node.id == final_id { wires } else { wires + [:after(node.id)] }
  })
}

// A plain model of inserting, for a graph whose ids have no holes.
fn spliced(graph: Graph, kind: Kind, gap: Gap) -> List<Node> {
  var nodes = but_for_media(graph.nodes), added = Node { id: graph.nodes.size, op: Op(kind) }
  match gap {
    :wire_to(to) => added.inputs[0] = replace(edit nodes[to.node].inputs[to.socket], added.id)
    :after(id) => {
      nodes = with_wires_moved(nodes, id, added.id)
      added.inputs[0] = id
    }
  }

  nodes + [added]
}

test "a kind is offered and goes in just when some choice of media lets it, and drops no wire" (
  parts: Parts,
  number: u8,
) {
  set_time_limit(120s)
  before = assembled(parts)
  gaps = gaps_in(before)
  gap = gaps.get(number % max(gaps.size, 1)) else return
  for kind in Kind.all {
    expected = spliced(before, kind, gap)
    fits = kind != :output and not kind.sockets().is_empty() and can_be_suited(expected)
    expect before.kinds_for(gap).has(kind) == fits
    var graph = copy before
    _ = graph.insert(Node { id: 0, op: Op(kind) }, gap) catch _ {
      expect not fits
      continue
    }

    expect fits and but_for_media(graph.nodes) == expected
  }
}

test "inserting a node and then deleting it gives back the same wires and pixels" (parts: Parts) {
  set_time_limit(120s)
  before = assembled(parts)
  pixels = paint_once(before.nodes, 1, 2)
  for gap in gaps_in(before) {
    for kind in before.kinds_for(gap) {
      var graph = copy before
      graph.remove(graph.insert(Node { id: 0, op: Op(kind) }, gap))
      expect but_for_media(graph.nodes) == but_for_media(before.nodes)
      expect paint_once(graph.nodes, 1, 2) == pixels
    }
  }
}

test "a Colorize fits after a Noise that's both base and top, but in neither wire alone" {
  var graph = Graph()
  noise = put(edit graph, Op(:noise))
  blend = put(edit graph, Op(:blend), [noise, noise])
  finish(edit graph, blend)
  before = copy graph
  for to in graph.nodes[1].inlets()[..2] { expect not graph.kinds_for(:wire_to(to)).has(:colorize) }
  expect graph.kinds_for(:after(noise)).has(:colorize)
  expect graph.insert(Node { id: 0, op: Op(:colorize) }, :after(noise)) == 3
  expect inputs_of(graph, blend) == [3, 3, none]
  expect [blend, final_id].all(id => graph.get(id)?.gives() == some(:color))
  graph.remove(3)
  expect graph == before
}

test "nothing goes after the final tile, or into a wire that isn't there" {
  var graph = Graph()
  gap = each(Gap.after(final_id), Gap.after(1), Gap.wire_to(Inlet { node: final_id, socket: 0 }))
  expect graph.kinds_for(gap) == []
  expect graph.insert(Node { id: 0, op: Op(:blur) }, gap) fails Refusal.no_such_node
}
