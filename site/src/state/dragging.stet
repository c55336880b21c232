// A box or a wire that's being dragged. The recipe doesn't change until it's let go, so a drag
// that's interrupted leaves no trace.
import ../graph/node { Id, Inlet, Node, final_id }
import ../hits { Part }
import ../layout { Place }
import ./adding
import ./editor

type Grip =
  | box(Id)
  // A wire from a box's outlet, which may have been pulled out of a socket.
  | wire_from(Id, lifted: Inlet?)
  | wire_to(Inlet)

data Drag { grip: Grip, start: Place, at: Place, has_moved: Bool = false }

var drag: Drag? = none

pub live is_holding = @drag is not none

// A press that hasn't gone anywhere is only a click so far.
live grip: Grip? = if @drag is some(drag) and drag.has_moved { drag.grip } else { none }

pub live is_wiring = @grip is some(:wire_from(_, _) | :wire_to(_))

// The nodes as they're shown, part of the way through the drag.
pub live nodes = editor.recipe.graph.nodes.map(node => as_dragged(node))

// The sockets that would take the loose end of the wire.
pub live willing_inlets: List<Inlet> = if @grip is some(:wire_from(from, lifted)) {
  inlets_for(from, lifted)
} else {
  []
}

pub live willing_outlets: List<Id> = if @grip is some(:wire_to(to)) { outlets_for(to) } else { [] }

pub live loose_wire = loose_wire_path()

pub fn begin(held: Part, at: Place) { @drag = Drag { grip: grip_on(held), start: at, at } }

fn grip_on(part: Part) -> Grip {
  match part {
    :body(id) => :box(id)
    :outlet(id) => :wire_from(id, none)
    :inlet(to) => {
      from = editor.recipe.graph.get(to.node)?.inputs[to.socket] else return :wire_to(to)
      :wire_from(from, to)
    }
  }
}

pub fn move_to(at: Place) {
  if @drag is some(drag) { @drag = Drag { ..drag, at, has_moved: true } }
}

pub fn cancel() { @drag = none }

// A wire that's let go anywhere but on the board changes nothing.
pub fn finish(is_on_board: Bool) {
  ended = @drag.take() else return
  if ended.grip is :box(id) { editor.select(id) }
  if not ended.has_moved { return }
  match ended.grip {
    :box(id) => editor.move_by(id, ended.at.x - ended.start.x, ended.at.y - ended.start.y)
    _ if not is_on_board => {}
    :wire_from(from, lifted) => drop_wire(from, lifted, ended.at)
    :wire_to(to) => {
      giver = hits.target_at(stack(), ended.at, :outlet) else return
      if giver.id != to.node and giver.id != final_id { editor.connect(giver.id, to) }
    }
  }
}

fn drop_wire(from: Id, lifted: Inlet?, at: Place) {
  if hits.target_at(stack(), at, :inlet) is some(node) {
    if node.id == from { return }
    to = hits.inlet_for(node, at, inlets_for(from, lifted)) else return
    editor.connect(from, to, lifted: lifted)
  } else if lifted is some(inlet) {
    editor.disconnect(inlet)
  } else {
    adding.make_offer(at, from: from)
  }
}

// The boxes from the back to the front, as they were before any drag.
pub fn stack() -> List<Node> {
  layout.stacked(editor.recipe.graph.nodes, editor.selected?.id)
}

fn inlets_for(from: Id, lifted: Inlet?) -> List<Inlet> {
  var graph = copy editor.recipe.graph

  // Another tab may have removed the box while its wire was held.
  if lifted is some(inlet) {
    graph.disconnect(inlet) catch _ { return [] }
  }

  graph.nodes
    .flat_map(node => node.inlets())
    .filter(to => graph.givers_for(to).any(giver => giver.id == from))
}

fn outlets_for(to: Inlet) -> List<Id> { editor.recipe.graph.givers_for(to).map(node => node.id) }

fn as_dragged(take node: Node) -> Node {
  current = @drag else return node
  match @grip {
    some(:box(id)) if id == node.id =>
      node.move_by(current.at.x - current.start.x, current.at.y - current.start.y)
    some(:wire_from(_, some(lifted))) if lifted.node == node.id => node.inputs[lifted.socket] = none
    else => {}
  }

  node
}

fn loose_wire_path() -> Text? {
  end = (try @drag).at
  graph = editor.recipe.graph
  match try @grip {
    :box(_) => none
    :wire_from(from, _) => layout.wire_path(layout.outlet(try graph.get(from)), end)
    :wire_to(to) => layout.wire_path(end, layout.inlet(try graph.get(to.node), to.socket))
  }
}
