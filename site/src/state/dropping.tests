// Where a wire goes when it's let go. In the Walnut example, Noise 1 feeds Bands 2. That and Noise
// 3 feed Blend 4, and then come Colorize 5 and the final tile.
import random
import test_tabs { BrowserTab, css, role }
import ../examples { named }
import ../graph/node { Id, final_id }
import ../steps {
  drag, enter, guaranteed, inputs, is_wired, kept_recipe, middle_of, open_example, pull,
  saved_recipe, thumbnail, verdict,
}
import ./crowd { open_crowd, open_walnut_moving, sights }

with test_tabs

const notices = ".toasts [data-kind]"

// Drags from the middle of an element to a point of the window.
fn drag_to(tab: BrowserTab, from: Str, to: (F64, F64)) {
  board = tab.bounding_box(css("#board"))
  pull(tab, from, "#board", x: to.0 - board.x, y: to.1 - board.y)
  tab.pointer_up()
}

test "a wire that's dragged to a socket replaces the one that was there" {
  tab = open_example("Walnut")
  expect thumbnail(tab, 0) != thumbnail(tab, 2)
  drag(tab, "#outlet-2", "#inlet-0-0")
  expect thumbnail(tab, 0) == thumbnail(tab, 2) and tab.count(css(".wire")) == 5
}

test "a wire that's dropped on a box goes to its empty socket, and can be drawn backward too" {
  tab = open_example("Walnut")
  drag(tab, "#outlet-1", "#box-4", x: 70.0)
  expect is_wired(tab, "#inlet-4-2")
  tab.click("Undo")
  expect not is_wired(tab, "#inlet-4-2")
  drag(tab, "#inlet-4-2", "#box-1")
  expect is_wired(tab, "#inlet-4-2")
}

test "only the sockets that would take a wire stand out" {
  tab = open_example("Walnut")
  pull(tab, "#outlet-4", "#board")
  expect tab.count(css(".willing")) == 2
  expect tab.count(css("#inlet-5-0.willing, #inlet-0-0.willing")) == 2
}

test "a loop and a wire of the wrong medium are refused, with the reason" {
  tab = open_example("Dunes with a seam")
  drag(tab, "#outlet-4", "#inlet-3-0")
  expect tab.is_visible("That wire would make a loop.")
  drag(tab, "#inlet-5-0", "#inlet-5-1")
  expect tab.has_text(css(".toasts"), "Gray and color sockets don't join.")
  expect tab.count(css(".wire")) == 6
}

test "a wire that's pulled off is removed, and one that's only clicked stays" {
  tab = open_example("Walnut")
  tab.click(css("#inlet-0-0"))
  expect is_wired(tab, "#inlet-0-0")
  drag(tab, "#inlet-0-0", "#board")
  expect not is_wired(tab, "#inlet-0-0") and verdict(tab) == "There's no tile yet."
}

test "a wire that's moved to another socket leaves the first" {
  tab = open_example("Walnut")
  drag(tab, "#inlet-4-1", "#inlet-4-2")
  expect is_wired(tab, "#inlet-4-2") and not is_wired(tab, "#inlet-4-1")
}

test "a wire that's drawn backward does nothing on the board or the final tile, and can't loop" {
  set_time_limit(120s)
  tab = open_example("Walnut")
  drag(tab, "#inlet-4-2", "#board")
  expect tab.count(role(:menu)) == 0
  drag_to(tab, "#inlet-4-2", middle_of(tab, "#box-0 .thumbnail"))
  expect tab.count(css(notices)) == 0
  drag_to(tab, "#inlet-4-2", middle_of(tab, "#box-5 .thumbnail"))
  expect tab.count(css(notices)) == 1 and tab.is_visible("That wire would make a loop.")
  expect saved_recipe(tab) == named("Walnut")
}

test "a wire that's dropped on a box with no empty socket goes to the nearest one" {
  set_time_limit(120s)
  tab = open_example("Dunes with a seam")
  side = tab.bounding_box(css("#box-3 .thumbnail")).width
  drag(tab, "#outlet-2", "#box-3 .thumbnail", x: side / 2.0, y: 8.0)
  expect inputs(kept_recipe(tab), [3]) == [[2, 2, none]] and verdict(tab) == guaranteed
  tab.click("Undo")
  drag(tab, "#outlet-1", "#box-3 .thumbnail", x: side / 2.0, y: side - 8.0)
  expect inputs(kept_recipe(tab), [3]) == [[1, 1, none]]
}

test "a wire that's dropped on a socket doesn't go to the box beside it" {
  tab = open_walnut_moving(5, ["right", "right", "up", "up"])
  drag_to(tab, "#outlet-3", middle_of(tab, "#inlet-0-0"))
  expect inputs(kept_recipe(tab), [0, 5]) == [[3, none, none], [4, none, none]]
}

test "nor does one that's drawn backward" {
  tab = open_walnut_moving(2, ["left", "left", "up", "up"])
  drag_to(tab, "#inlet-4-2", middle_of(tab, "#outlet-1"))
  expect inputs(kept_recipe(tab), [4]) == [[2, 3, 1]]
}

test "a wire that's let go over the preview doesn't go to a box that's hidden behind it" {
  tab = open_example("Walnut")
  for _ in 0..2 { tab.click("Zoom in") }
  (note, hidden) = (tab.bounding_box(css(".verdict")), tab.bounding_box(css("#box-0")))
  expect note.overlaps(hidden)
  drag_to(tab, "#outlet-3", (hidden.x + hidden.width / 2.0, note.y + note.height / 2.0))
  expect kept_recipe(tab) == named("Walnut") and tab.count(role(:menu)) == 0
}

test "a wire that's pulled out goes back from over the preview, and is removed on the bare board" {
  tab = open_example("Walnut")
  drag_to(tab, "#inlet-0-0", middle_of(tab, ".verdict"))
  expect kept_recipe(tab) == named("Walnut") and tab.count(css(".wire")) == 5
  drag(tab, "#inlet-0-0", "#board")
  expect inputs(kept_recipe(tab), [0]) == [[none, none, none]]
}

test "a socket takes a wire even where a neighbor's output overlaps it" {
  tab = open_walnut_moving(5, ["right", "right"])
  drag_to(tab, "#outlet-3", middle_of(tab, "#inlet-0-0"))
  expect inputs(kept_recipe(tab), [0, 5]) == [[3, none, none], [4, none, none]]
}

test "a wire goes to what's under it after the board has been scrolled, not to what was" {
  tab = open_example("Walnut")
  (left, right) = (middle_of(tab, "#box-5"), middle_of(tab, "#box-0"))
  board = tab.bounding_box(css("#board"))
  (x, y) = middle_of(tab, "#board")
  tab.scroll_by(css("#board"), left.0 - x, left.1 - y)
  pull(tab, "#outlet-3", "#board", x: board.width / 2.0, y: board.height / 2.0)
  tab.scroll_by(css("#board"), right.0 - left.0, 0.0)
  tab.pointer_up()
  expect inputs(kept_recipe(tab), [0, 5]) == [[3, none, none], [4, none, none]]
}

test "no wire does anything when it's let go on something other than the board" {
  set_time_limit(120s)
  tab = open_example("Walnut")
  enter(tab, "Seed", "none")
  for _ in 0..2 { tab.click("Zoom in") }
  others = [notices, ".zoom", ".shelves", ".seed", ".grid", "#settings"]
  for held in ["#outlet-3", "#inlet-4-0", "#inlet-4-2"] {
    for other in others {
      drag_to(tab, held, middle_of(tab, other))
      expect kept_recipe(tab) == named("Walnut") and tab.count(css(".loose, [role=menu]")) == 0
    }
  }
}

test "in a crowd of boxes, a wire goes to the socket or the box that shows under it" {
  set_time_limit(240s)
  var rng = random.new(each(1, 2, 3))
  is_forward = each(true, false)
  tab = open_crowd(edit rng)
  for (point, seen) in sights(tab, edit rng) {
    drag_to(tab, if is_forward { "#outlet-2" } else { "#inlet-2-0" }, point)
    var wires = List<(Id, Id, Int)>()
    for node in kept_recipe(tab).graph.nodes {
      for socket, input in node.inputs { wires.push((input else continue, node.id, socket)) }
    }

    if seen.node == 2 or (seen.node == final_id and not is_forward) {
      expect wires == []
      continue
    }

    socket = if seen.is_outlet { none } else { seen.socket }
    expect wires is [(from, to, at)]
      and if is_forward {
        (from, to) == (2, seen.node) and at == (socket else at)
      } else {
        (from, to, at) == (seen.node, 2, 0)
      }

    tab.press("ctrl+z")
  }
}
