// Helpers that build graphs for the tests, by hand or from generated edits.
import ../texture/kind { Kind, SocketIndex }
import ../texture/op { Op }
import ./graph { Graph }
import ./node { Id, Inlet, Node, final_id }

// Adds a node, and wires its sockets in order.
pub fn put(edit graph: Graph, op: Op, inputs: [Id] = []) -> Id {
  id = graph.add(Node { id: 0, op })
  for socket, from in inputs { graph.connect(from, Inlet { node: id, socket }) }
  id
}

pub fn finish(edit graph: Graph, from: Id) {
  graph.connect(from, Inlet { node: final_id, socket: 0 })
}

// Each number picks one of the nodes that there are by then.
pub type Edit =
  | add(Op, u8, u8)
  | connect(u8, u8, SocketIndex)
  | disconnect(u8, SocketIndex)
  | remove(u8)
  | mend(u8)
  | move(u8)
  | toggle_bypass(u8)

// Makes an edit, or as much of it as isn't refused.
pub fn attempt(edit graph: Graph, change: Edit) {
  match change {
    :add(op, first, second) => {
      inputs = [pick(graph, first).id, pick(graph, second).id]
      finish(edit graph, put(edit graph, op, inputs[..min(op.kind().sockets().size, 2)]))
    }
    :connect(from, to, socket) =>
      graph.connect(pick(graph, from).id, Inlet { node: pick(graph, to).id, socket })
    :disconnect(to, socket) => graph.disconnect(Inlet { node: pick(graph, to).id, socket })
    :remove(which) => graph.remove(pick(graph, which).id)
    :mend(which) => graph.replace(Node { ..pick(graph, which), op: pick(graph, which).op.mended() })
    :move(which) => graph.replace(Node { ..pick(graph, which), x: which })
    :toggle_bypass(which) => graph.replace(pick(graph, which).with_bypass_toggled())
  } catch _ {}
}

pub fn toggle_bypass(edit graph: Graph, id: Id) {
  graph.replace(graph.get(id)?.with_bypass_toggled() else panic("it's in the graph"))
}

pub fn pick(graph: Graph, number: u8) -> Node { graph.nodes[number % graph.nodes.size] }

pub fn built_by(changes: [Edit]) -> Graph {
  var graph = Graph()
  for change in changes { attempt(edit graph, change) }
  graph
}

// A slow, plain way to tell whether `to` is `from` or is downstream of it.
pub fn feeds(graph: Graph, from: Id, to: Id) -> Bool {
  node = graph.get(to) else return false
  from == to or node.inputs.any(input => input is some(id) and feeds(graph, from, id))
}
