// Some nodes can work on either gray or color. Those that are wired together have to agree.
import ../texture/tile { Medium }
import ./node { Id, Inlet, Node }

// The nodes that would have to change with the medium of some wires from one node.
pub fn adapting_group(nodes: [Node], from: Id, inlets: [Inlet]) -> Set<Id> {
  ends = nodes.filter(node => {
    (node.id == from and node.works_on_either())
      or inlets.any(to => node.id == to.node and node.adapts_at(to.socket))
  })

  with_partners(nodes, Set.of(ends.map(node => node.id)))
}

// The nodes that could change their medium, since no wire ties them to a socket that can't.
pub fn undecided(nodes: [Node]) -> Set<Id> {
  either = adaptable(nodes)
  var tied = Set<Id>()
  for node in nodes {
    for socket, input in node.inputs {
      giver = input else continue
      if either.has(giver) and not node.adapts_at(socket) { tied.add(giver) }
      if not either.has(giver) and node.adapts_at(socket) { tied.add(node.id) }
    }
  }

  decided = with_partners(nodes, tied)
  adaptable(nodes.filter(node => not decided.has(node.id)))
}

pub fn converted(nodes: [Node], group: Set<Id>, medium: Medium) -> List<Node> {
  nodes.map(node => if group.has(node.id) { Node { ..node, medium } } else { node })
}

fn adaptable(nodes: [Node]) -> Set<Id> {
  Set.of(nodes.filter(node => node.works_on_either()).map(node => node.id))
}

// Adds every node that has to agree with one in the group.
fn with_partners(nodes: [Node], take group: Set<Id>) -> Set<Id> {
  either = adaptable(nodes)
  var known = 0
  while known < group.size {
    known = group.size
    for node in nodes {
      for socket, input in node.inputs {
        giver = input else continue
        if group.has(giver) != group.has(node.id) and either.has(giver) and node.adapts_at(socket) {
          group.add(giver)
          group.add(node.id)
        }
      }
    }
  }

  group
}
