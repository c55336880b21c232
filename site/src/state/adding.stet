// Chooses where a new box goes, and what it's wired to.
import widgets/floating { Anchor }
import ../graph/graph { Gap }
import ../graph/node { Id, Node, final_id, variations }
import ../layout { Place }
import ../room
import ../texture/kind { Kind }
import ../texture/op { Op }
import ./camera
import ./editor

// A menu of boxes to add at a place. It opens on a right click, or where a wire from a box is
// dropped on nothing.
pub data Offer { at: Place, anchor: Anchor, from: Id? }

pub var offer: Offer? = none

// Undo or another tab may change this box, or remove it, while the menu is open.
live giver = editor.recipe.graph.get(try @offer?.from)

pub fn make_offer(at: Place, from: Id? = none) {
  (x, y) = camera.in_window(at)
  @offer = Offer { at, anchor: :point(x, y), from }
}

pub fn withdraw_offer() { @offer = none }

pub fn is_on_offer(kind: Kind) -> Bool { fresh(kind).fed_by(@giver else return true) is not none }

pub fn accept_offer(kind: Kind) {
  made = @offer else return
  var node = fresh(kind)
  if @giver is some(giver) { node = node.fed_by(giver) else return }
  node.move_by(made.at.x, made.at.y - layout.outlet_top)
  add(node)
}

pub fn add_in_view(kind: Kind) {
  middle = camera.place_at(camera.frame.width / 2.0, camera.frame.height / 2.0)
  var node = fresh(kind)
  node.move_by(middle.x - layout.box_width / 2, middle.y - layout.box_height / 2)
  add(room.moved_clear_of(editor.recipe.graph.nodes, node))
}

pub fn duplicate_selected() {
  if editor.selected is some(node) and node.id != final_id {
    add(room.moved_clear_of(editor.recipe.graph.nodes, node))
  }
}

pub fn insert(kind: Kind, gap: Gap) {
  id = editor.insert(fresh(kind), gap) else return
  camera.keep_fitted()
  show(id)
}

fn add(node: Node) { show(editor.add(node) else return) }

// A box is selected by getting the focus.
fn show(id: Id) {
  camera.bring_into_view(editor.recipe.graph.get(id) else panic("it was just added"))
  Window.focus("box-{id}")
}

// A second noise shouldn't be a copy of the first, so it gets a variation of its own. The graph
// chooses its id.
fn fresh(kind: Kind) -> Node {
  siblings = editor.recipe.graph.nodes.filter(node => node.op.kind() == kind)
  next = siblings.map(node => node.variation + 1).max() else 0
  Node { id: 0, op: Op(kind), variation: next % variations }
}
