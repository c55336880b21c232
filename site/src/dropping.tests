// Where a wire goes when it's let go, and what a press takes hold of.
import random
import test_tabs { BoundingBox, BrowserTab, css, role }
import ./examples { named }
import ./graph/graph { Graph }
import ./graph/node { Id, Node, final_id }
import ./graph/recipe { Recipe }
import ./steps {
  drag, enter, inputs, kept_recipe, middle_of, open_example, open_recipe, pull, select, selected,
}
import ./texture/op { Op }

with test_tabs

// Drags from the middle of an element to a point of the window.
fn drag_to(tab: BrowserTab, from: Str, to: (F64, F64)) {
  board = tab.bounding_box(css("#board"))
  pull(tab, from, "#board", x: to.0 - board.x, y: to.1 - board.y)
  tab.pointer_up()
}

fn open_walnut_moving(id: Id, keys: [Str]) -> BrowserTab {
  tab = open_example("Walnut")
  select(tab, id)
  for key in keys { tab.press(key) }
  tab
}

test "a wire that's dropped on a socket doesn't go to the box beside it" {
  tab = open_walnut_moving(5, ["right", "right", "up", "up"])
  drag_to(tab, "#outlet-3", middle_of(tab, "#inlet-0-0"))
  expect inputs(kept_recipe(tab), [0, 5]) == [[3, none, none], [4, none, none]]
}

test "nor does one that's drawn backward" {
  tab = open_walnut_moving(2, ["left", "left", "up", "up"])
  drag_to(tab, "#inlet-4-2", middle_of(tab, "#outlet-1"))
  expect inputs(kept_recipe(tab), [4]) == [[2, 3, 1]]
}

test "a wire that's let go over the preview doesn't go to a box that's hidden behind it" {
  tab = open_example("Walnut")
  for _ in 0..2 { tab.click("Zoom in") }
  (note, hidden) = (tab.bounding_box(css(".verdict")), tab.bounding_box(css("#box-0")))
  expect note.overlaps(hidden)
  drag_to(tab, "#outlet-3", (hidden.x + hidden.width / 2.0, note.y + note.height / 2.0))
  expect kept_recipe(tab) == named("Walnut") and tab.count(role(:menu)) == 0
}

test "a wire that's pulled out goes back from over the preview, and is removed on the bare board" {
  tab = open_example("Walnut")
  drag_to(tab, "#inlet-0-0", middle_of(tab, ".verdict"))
  expect kept_recipe(tab) == named("Walnut") and tab.count(css(".wire")) == 5
  drag(tab, "#inlet-0-0", "#board")
  expect inputs(kept_recipe(tab), [0]) == [[none, none, none]]
}

test "a socket takes a wire even where a neighbor's output overlaps it" {
  tab = open_walnut_moving(5, ["right", "right"])
  drag_to(tab, "#outlet-3", middle_of(tab, "#inlet-0-0"))
  expect inputs(kept_recipe(tab), [0, 5]) == [[3, none, none], [4, none, none]]
}

test "a drag from a box's edge moves it, and doesn't pull out the wire of the box beside it" {
  tab = open_walnut_moving(5, ["right", "right", "up", "up"])
  select(tab, 0)
  (x, y) = middle_of(tab, "#inlet-0-0")
  tab.point_at(css(".studio"), x - 15.0, y)
  tab.pointer_down()
  tab.point_at(css(".studio"), x - 15.0, y + 200.0)
  tab.pointer_up()
  expect inputs(kept_recipe(tab), [0]) == [[5, none, none]] and tab.is_focused(css("#box-5"))
  expect tab.bounding_box(css("#box-5")).y > y
}

test "a wire goes to what's under it after the board has been scrolled, not to what was" {
  tab = open_example("Walnut")
  (left, right) = (middle_of(tab, "#box-5"), middle_of(tab, "#box-0"))
  board = tab.bounding_box(css("#board"))
  (x, y) = middle_of(tab, "#board")
  tab.scroll_by(css("#board"), left.0 - x, left.1 - y)
  pull(tab, "#outlet-3", "#board", x: board.width / 2.0, y: board.height / 2.0)
  tab.scroll_by(css("#board"), right.0 - left.0, 0.0)
  tab.pointer_up()
  expect inputs(kept_recipe(tab), [0, 5]) == [[3, none, none], [4, none, none]]
}

test "no wire does anything when it's let go on something other than the board" {
  set_time_limit(120s)
  tab = open_example("Walnut")
  enter(tab, "Seed", "none")
  for _ in 0..2 { tab.click("Zoom in") }
  others = [".toasts [data-kind]", ".zoom", ".shelves", ".seed", ".grid", "#settings"]
  for held in ["#outlet-3", "#inlet-4-0", "#inlet-4-2"] {
    for other in others {
      drag_to(tab, held, middle_of(tab, other))
      expect kept_recipe(tab) == named("Walnut") and tab.count(css(".loose, [role=menu]")) == 0
    }
  }
}

// A box or a socket, where the browser has drawn it. An outlet's socket is 0.
data Part { node: Id, socket: Int?, is_outlet: Bool = false, box: BoundingBox }

fn Part.middle(self) -> (F64, F64) { (@box.x + @box.width / 2.0, @box.y + @box.height / 2.0) }

// How many pixels a point is outside this, or inside it if that's negative. A socket's element is
// larger than it looks.
fn Part.distance(self, to: (F64, F64)) -> F64 {
  (x, y) = ((to.0 - @middle().0).abs(), (to.1 - @middle().1).abs())
  if @socket is not none { return (x * x + y * y).sqrt() - @box.width * 0.3 }
  max(x - @box.width / 2.0, y - @box.height / 2.0)
}

fn parts_of(tab: BrowserTab, node: Id) -> List<Part> {
  var parts: List<Part> = [Part { node, socket: none, box: tab.bounding_box(css("#box-{node}")) }]
  for socket, box in tab.bounding_boxes(css("#box-{node} .inlet")) {
    parts.push(Part { node, socket, box })
  }

  if node != final_id {
    parts.push(Part {
      node,
      socket: 0,
      is_outlet: true,
      box: tab.bounding_box(css("#outlet-{node}")),
    })
  }

  parts
}

// Six unwired boxes that touch or overlap. Box 2 is selected, and so is in front.
fn open_crowd(edit rng: random.Rng) -> BrowserTab {
  nodes = List.filled_by(6, id => {
    op = if id == final_id { Op(:output) } else { Op(:blend) }
    Node { id, op, x: id % 3 * 120 + rng.below(32), y: id / 3 * 110 + rng.below(80) }
  })

  tab = open_recipe(Recipe { name: "Crowd", seed: 1, graph: Graph.of(nodes) })
  tab.focus(css("#box-2"))
  tab
}

// Points all over a crowd, with the part that shows at each. This goes by where the browser has put
// things, and knows nothing of layout.stet.
fn sights(tab: BrowserTab, edit rng: random.Rng) -> List<((F64, F64), Part)> {
  parts = [0, 1, 3, 4, 5, 2].flat_map(id => parts_of(tab, id))
  var points = parts.map(part => part.middle())
  for part in parts {
    if part.socket is not none {
      (x, y) = part.middle()
      points.push((x + if part.is_outlet { 16.0 } else { -16.0 }, y + 16.0))
    } else {
      for across in [4.0, part.box.width - 4.0] {
        points.push((part.box.x + across, part.box.y + 10.0 + F64(rng.below(160))))
      }
    }
  }

  found = points.filter_map(point => {
    seen = try parts.last_where(part => part.distance(point) < 0.0)

    // Points at the very edge of something could go either way, as could sockets that overlap.
    others = parts.filter(part => part.node != seen.node)
    if others.any(it => it.distance(point).abs() < 1.5) { return none }
    if others.any(it => it.socket is not none and it.distance(point) < 5.0) { return none }
    (point, seen)
  })

  expect found.size >= 20
  found
}

test "in a crowd of boxes, a press takes the socket or the box that shows under it" {
  set_time_limit(240s)
  var rng = random.new(each(1, 2, 3))
  tab = open_crowd(edit rng)
  for (point, seen) in sights(tab, edit rng) {
    tab.focus(css("#box-2"))
    tab.point_at(css(".studio"), point.0, point.1)
    tab.pointer_down()
    tab.point_at(css("#board"), 12.0, 12.0)
    expect selected(tab) == kept_recipe(tab).graph.get(seen.node)?.name()

    // A wire from a box can go to any socket but its own, and one to a box lights only outlets.
    if seen.socket is not none {
      (lit, unlit) = if seen.is_outlet { (".inlet", ".outlet") } else { (".outlet", ".inlet") }
      expect tab.count(css("{lit}.willing")) > 0
      expect tab.count(css("{unlit}.willing, #box-{seen.node} .willing")) == 0
    }

    tab.press("escape")
    tab.pointer_up()
  }
}

test "in a crowd of boxes, a wire goes to the socket or the box that shows under it" {
  set_time_limit(240s)
  var rng = random.new(each(1, 2, 3))
  is_forward = each(true, false)
  tab = open_crowd(edit rng)
  for (point, seen) in sights(tab, edit rng) {
    drag_to(tab, if is_forward { "#outlet-2" } else { "#inlet-2-0" }, point)
    var wires = List<(Id, Id, Int)>()
    for node in kept_recipe(tab).graph.nodes {
      for socket, input in node.inputs { wires.push((input else continue, node.id, socket)) }
    }

    if seen.node == 2 or (seen.node == final_id and not is_forward) {
      expect wires == []
      continue
    }

    socket = if seen.is_outlet { none } else { seen.socket }
    expect wires is [(from, to, at)]
      and if is_forward {
        (from, to) == (2, seen.node) and at == (socket else at)
      } else {
        (from, to, at) == (seen.node, 2, 0)
      }

    tab.press("ctrl+z")
  }
}
