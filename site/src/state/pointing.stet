// The wire that's under the pointer, and the menu that a click on it opens.
import widgets/floating { Anchor }
import ../graph/node { Inlet }
import ../hits
import ./camera
import ./editor

// How many pixels a mouse and a finger may miss a wire by.
const mouse_slack = 8.0
const finger_slack = 18.0

// A wire is known by the socket at which it ends.
pub data WireMenu { to: Inlet, anchor: Anchor }

pub var menu: WireMenu? = none

// The pointer's latest move, while it's over the bare board with nothing held.
var hover: PointerEvent? = none

pub live lit_wire: Inlet? = @menu?.to else wire_under(try @hover)

pub fn follow(event: PointerEvent?) { @hover = event }

pub fn open_menu(event: PointerEvent) {
  to = wire_under(event) else return
  @menu = WireMenu { to, anchor: :point(event.client_x, event.client_y) }
}

pub fn close_menu() { @menu = none }

pub fn wire_under(event: PointerEvent) -> Inlet? {
  radius = camera.span_of(if event.touch { finger_slack } else { mouse_slack })
  hits.wire_at(editor.recipe.graph.nodes, camera.place_at(event.x, event.y), radius)
}

// Undo or another tab may remove the wire while its menu is open.
task close_menu_without_wire {
  run while @menu is some(open) and editor.recipe.graph.ends_of(:wire_to(open.to)) is none

  close_menu()
}
