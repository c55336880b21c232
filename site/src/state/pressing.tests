// What a press or a tap on the board takes hold of, selects or opens.
import random
import test_tabs { css, role, wait }
import ../examples { named }
import ../graph/node { Node }
import ../layout { Place, box_height, box_width, places_along }
import ../steps {
  inputs, kept_recipe, middle_of, middle_of_wire, open_on_touch_screen, open_page, pan_from,
  put_down, saved_recipe, select, selected, slide, tap_at, tap_wire,
}
import ./crowd { open_crowd, open_walnut_moving, sights }

with test_tabs

test "a drag from a box's edge moves it, and doesn't pull out the wire of the box beside it" {
  tab = open_walnut_moving(5, ["right", "right", "up", "up"])
  select(tab, 0)
  (x, y) = middle_of(tab, "#inlet-0-0")
  tab.point_at(css(".studio"), x - 15.0, y)
  tab.pointer_down()
  tab.point_at(css(".studio"), x - 15.0, y + 200.0)
  tab.pointer_up()
  expect inputs(kept_recipe(tab), [0]) == [[5, none, none]] and tab.is_focused(css("#box-5"))
  expect tab.bounding_box(css("#box-5")).y > y
}

test "in a crowd of boxes, a press takes the socket or the box that shows under it" {
  set_time_limit(240s)
  var rng = random.new(each(1, 2, 3))
  tab = open_crowd(edit rng)
  for (point, seen) in sights(tab, edit rng) {
    tab.focus(css("#box-2"))
    tab.point_at(css(".studio"), point.0, point.1)
    tab.pointer_down()
    tab.point_at(css("#board"), 12.0, 12.0)
    expect selected(tab) == kept_recipe(tab).graph.get(seen.node)?.name()

    // A wire from a box can go to any socket but its own, and one to a box lights only outlets.
    if seen.socket is not none {
      (lit, unlit) = if seen.is_outlet { (".inlet", ".outlet") } else { (".outlet", ".inlet") }
      expect tab.count(css("{lit}.willing")) > 0
      expect tab.count(css("{unlit}.willing, #box-{seen.node} .willing")) == 0
    }

    tab.press("escape")
    tab.pointer_up()
  }
}

test "a drag from a wire still pans the board, and a right click on one still adds a box" {
  set_time_limit(120s)
  tab = open_page()
  before = tab.bounding_box(css("#box-1"))
  pan_from(tab, middle_of_wire(tab, 6, 10, 0), 60.0)
  expect (tab.bounding_box(css("#box-1")).x - before.x).round() == 60.0
  expect tab.count(role(:menuitem)) == 0
  tab.right_click(css("#board"))
  expect tab.texts(role(:menuitem)).has("Dots")
}

test "a tap on a wire opens its menu, and picks nothing from it" {
  set_time_limit(120s)
  tab = open_on_touch_screen(width: each(1180, 390), height: 740)
  tap_wire(tab, 6, 10, 0, above_by: 10.0)
  expect tab.count(css(".box")) == 11
  tab.tap(role(:menuitem, "Blur"))
  expect selected(tab) == "Blur 11" and inputs(saved_recipe(tab), [10]) == [[11, 9, none]]
}

test "on a phone, a tap on each of Walnut's wires opens that wire's menu, and selects nothing" {
  set_time_limit(120s)
  tab = open_on_touch_screen(example: "Walnut")
  for index, (from, to, socket) in [(1, 2, 0), (2, 4, 0), (3, 4, 1), (4, 5, 0), (5, 0, 0)] {
    tap_wire(tab, from, to, socket)
    expect tab.count(role(:menu)) == 1 and tab.count(css(".wire:nth-child({index + 1}).lit")) == 1
    tab.press("escape")
    expect selected(tab) == ""
  }

  tap_wire(tab, 4, 5, 0)
  tab.tap(role(:menuitem, "Blur"))
  expect selected(tab) == "Blur 6"
  graph = saved_recipe(tab).graph
  expect graph.get(6)?.inputs[0] == 4 and graph.get(5)?.inputs[0] == 6
}

test "on a phone, a tap selects a box and a finger drags a wire, even at the smallest zoom" {
  set_time_limit(120s)
  tab = open_on_touch_screen(example: "Walnut")
  for _ in 0..each(0, 5) { tab.tap("Zoom out") }
  tap_at(tab, middle_of(tab, "#box-2 .thumbnail"))
  expect selected(tab) == "Bands 2" and tab.count(role(:menu)) == 0
  put_down(tab, middle_of(tab, "#outlet-3"))
  slide(tab, middle_of(tab, "#inlet-0-0"))
  tab.finger_up()
  expect saved_recipe(tab).graph.get(0)?.inputs[0] == 3
}

fn is_near(a: Place, b: Place, by_at_most: Int) -> Bool {
  (a.x - b.x).pow(2) + (a.y - b.y).pow(2) <= by_at_most.pow(2)
}

fn is_clear_of(node: Node, at: Place) -> Bool {
  sockets = node.inlets().map(it => layout.inlet(node, it.socket)) + [layout.outlet(node)]
  not (-2 <= at.x - node.x <= box_width + 2 and -2 <= at.y - node.y <= box_height + 2)
    and not sockets.any(socket => is_near(socket, at, 11))
}

test "at any zoom, a tap opens the menu of the wire that it's on, or selects the box that it's on" {
  set_time_limit(300s)
  (example, width, height, zooms_out) =
    each(("Cobblestones", 390, 844, 0), ("Walnut", 390, 844, 5), ("Walnut", 1024, 768, 0))
  tab = open_on_touch_screen(example: example, width: width, height: height)
  for _ in 0..zooms_out { tab.tap("Zoom out") }
  nodes = named(example).graph.nodes

  // Box 1 is at the board's origin.
  origin = tab.bounding_box(css("#box-1"))
  scale = origin.width / F64(box_width)
  for wire in layout.wires(nodes) {
    clear = places_along(wire.curve.path()).filter(at => nodes.all(node => is_clear_of(node, at)))
    for at in [clear[0], clear[clear.size / 2], clear[clear.size - 1]] {
      tap_at(tab, (origin.x + F64(at.x) * scale, origin.y + F64(at.y) * scale))
      expect tab.count(role(:menu)) == 1

      // Where two wires cross, either will do.
      lit = tab.attribute(css(".wire.lit"), "d") else panic("a wire has a path")
      expect places_along(lit).any(place => is_near(place, at, 3))
      tab.press("escape")
      expect selected(tab) == ""
      wait(1s)
    }
  }

  for node in nodes {
    for (x, y) in [(4, 40), (64, 92), (124, 140)] {
      tap_at(tab, (origin.x + F64(node.x + x) * scale, origin.y + F64(node.y + y) * scale))
      expect selected(tab) == node.name() and tab.count(role(:menu)) == 0
      wait(1s)
    }
  }
}
