// In the Walnut example, Noise 1 feeds Bands 2. That and Noise 3 feed Blend 4, and then come
// Colorize 5 and the final tile.
import test_tabs { BrowserTab, css }
import ../steps { drag, open_example, pull, thumbnail, verdict }

with test_tabs

fn is_wired(tab: BrowserTab, inlet: Str) -> Bool { tab.count(css("{inlet}:not(.unwired)")) == 1 }

test "a wire that's dragged to a socket replaces the one that was there" {
  tab = open_example("Walnut")
  expect thumbnail(tab, 0) != thumbnail(tab, 2)
  drag(tab, "#outlet-2", "#inlet-0-0")
  expect thumbnail(tab, 0) == thumbnail(tab, 2) and tab.count(css(".wire")) == 5
}

test "a wire that's dropped on a box goes to its empty socket, and can be drawn backward too" {
  tab = open_example("Walnut")
  drag(tab, "#outlet-1", "#box-4", x: 70.0)
  expect is_wired(tab, "#inlet-4-2")
  tab.click("Undo")
  expect not is_wired(tab, "#inlet-4-2")
  drag(tab, "#inlet-4-2", "#box-1")
  expect is_wired(tab, "#inlet-4-2")
}

test "only the sockets that would take a wire stand out" {
  tab = open_example("Walnut")
  pull(tab, "#outlet-4", "#board")
  expect tab.count(css(".willing")) == 2
  expect tab.count(css("#inlet-5-0.willing, #inlet-0-0.willing")) == 2
}

test "a loop and a wire of the wrong medium are refused, with the reason" {
  tab = open_example("Dunes with a seam")
  drag(tab, "#outlet-4", "#inlet-3-0")
  expect tab.is_visible("That wire would make a loop.")
  drag(tab, "#inlet-5-0", "#inlet-5-1")
  expect tab.has_text(css(".toasts"), "Gray and color sockets don't join.")
  expect tab.count(css(".wire")) == 6
}

test "a wire that's pulled off is removed, and one that's only clicked stays" {
  tab = open_example("Walnut")
  tab.click(css("#inlet-0-0"))
  expect is_wired(tab, "#inlet-0-0")
  drag(tab, "#inlet-0-0", "#board")
  expect not is_wired(tab, "#inlet-0-0") and verdict(tab) == "There's no tile yet."
}

test "a box follows the pointer at any zoom, and its move can be undone" {
  tab = open_example("Walnut")
  tab.click("Zoom out")
  before = tab.bounding_box(css("#box-5"))
  drag(tab, "#box-5", "#box-5", x: before.width / 2.0, y: before.height / 2.0 + 150.0)
  expect (tab.bounding_box(css("#box-5")).y - before.y - 150.0).abs() < 2.0
  tab.click("Undo")
  expect tab.bounding_box(css("#box-5")) == before
}

test "Escape calls off a drag, and the rest of that drag does nothing" {
  tab = open_example("Walnut")
  before = tab.bounding_box(css("#box-5"))
  for held in ["#box-5", "#inlet-5-0"] {
    pull(tab, held, "#board")
    tab.press("escape")
    tab.point_at(css("#board"), 90.0, 30.0)
    tab.pointer_up()
    expect tab.bounding_box(css("#box-5")) == before and is_wired(tab, "#inlet-5-0")
  }
}

test "a touch that's canceled, or joined by another finger, puts the wire back" {
  tab = open_example("Walnut")
  tab.finger_down(css("#inlet-5-0"), 15.0, 15.0)
  tab.finger_move(css("#board"), 50.0, 50.0)
  expect not is_wired(tab, "#inlet-5-0")
  if each(true, false) {
    tab.cancel_touch()
  } else {
    tab.finger_down(css("#board"), 200.0, 20.0, finger: 2)
  }

  expect is_wired(tab, "#inlet-5-0") and tab.count(css(".loose")) == 0
}

test "a wire that's moved to another socket leaves the first" {
  tab = open_example("Walnut")
  drag(tab, "#inlet-4-1", "#inlet-4-2")
  expect is_wired(tab, "#inlet-4-2") and not is_wired(tab, "#inlet-4-1")
}
