import test_tabs { css, role, wait }
import ../steps {
  choose_box, drag, guaranteed, healed, open_example, open_page, right_click_board, saved_recipe,
  select, thumbnail, verdict,
}

with test_tabs

test "a texture is built from nothing, spoiled by a gradient, and healed" {
  tab = open_example("New texture")
  expect verdict(tab) == "There's no tile yet."
  tab.click("Add Gradient")
  drag(tab, "#outlet-2", "#box-0")
  expect verdict(tab) == "Gradient 2 breaks the guarantee."
  expect (thumbnail(tab, 0, across: 0.8).r - 204).abs() <= 2

  tab.click("Add Heal edges")
  tab.type("Source", "Gradient 2")
  select(tab, 0)
  tab.type("Source", "Heal edges 3")
  wait(1s)
  expect verdict(tab) == healed
  expect (thumbnail(tab, 0, across: 0.005).r - thumbnail(tab, 0, across: 0.995).r).abs() <= 4
}

test "a wire that's dropped on the board offers the boxes that would take it" {
  tab = open_example("Walnut")
  drag(tab, "#outlet-5", "#board", x: 700.0, y: 120.0)
  expect tab.texts(role(:menuitem))
    == ["Blend", "Warp", "Blur", "Transform", "Heal edges", "Light", "Grayscale"]
  choose_box(tab, "Transform")
  expect tab.texts(css("#box-6 .name")) == ["Transform 6"] and tab.value("Source") == "5"
}

test "a box that's picked for a wire is still added after Undo has taken the wire's source" {
  tab = open_example("New texture")
  tab.click("Add Dots")
  drag(tab, "#outlet-2", "#board")
  tab.press("ctrl+z")
  choose_box(tab, "Blur")
  expect not tab.is_visible("That wire would make a loop.")
  expect tab.texts(css(".box .name")) == ["Final tile", "Noise 1", "Blur 2"]
}

test "a right click adds a box where the pointer is" {
  tab = open_example("Walnut")
  right_click_board(tab, 700.0, 120.0)
  choose_box(tab, "Dots")
  expect (tab.bounding_box(css("#box-6")).x - 700.0).abs() < 2.0
}

test "every kind of box can be added, lands in view and covers no other" {
  set_time_limit(120s)
  tab = open_page()
  for index, kind in Kind.all.filter(it => it != :output) {
    tab.click("Add {kind.label}")
    (board, added) = (tab.bounding_box(css("#board")), tab.bounding_box(css("#box-{11 + index}")))
    expect board.x <= added.x and added.x + added.width <= board.x + board.width
    expect board.y <= added.y and added.y + added.height <= board.y + board.height
    last = tab.bounding_box(css("#box-{10 + index}"))
    expect (added.x - last.x).abs() > last.width or (added.y - last.y).abs() > last.height
  }
}

test "a box from the top row doesn't land on a wire" {
  tab = open_page()
  tab.click("Add Dots")
  graph = saved_recipe(tab).graph
  expect graph.get(11) is some(dots) and not layout.covers_a_wire(dots, graph.nodes)
}

test "a duplicate doesn't land on another box's wire" {
  set_time_limit(120s)
  tab = open_page()
  select(tab, 7)
  tab.click("Duplicate this box")
  graph = saved_recipe(tab).graph
  others = graph.nodes.filter(node => node.id != 11)
  expect graph.get(11) is some(duplicate) and not layout.covers_a_wire(duplicate, others)
}

test "a duplicate has the same settings and inputs, and deleting a box takes its wires" {
  tab = open_example("Walnut")
  select(tab, 2)
  tab.click("Duplicate this box")
  expect tab.value("Count") == "20" and tab.count(css(".wire")) == 6
  select(tab, 1)
  tab.click("Delete this box")
  expect tab.count(css(".box")) == 6 and tab.count(css(".wire")) == 4
  select(tab, 0)
  expect not tab.is_visible("Delete this box")
}

test "a socket's list leaves out boxes that would make a loop or have the wrong medium" {
  tab = open_example("Dunes with a seam")
  select(tab, 3)
  expect tab.texts(css("label:last-of-type option")) == ["Nothing", "Stripes 1", "Noise 2"]
  tab.type("Source", "Nothing")
  expect verdict(tab) == guaranteed
}
