// Where a wire goes when it's let go.
import test_tabs { BrowserTab, css, role }
import ./examples { named }
import ./graph/node { Id }
import ./graph/recipe { Recipe }
import ./steps { drag, middle_of, open_example, select }

with test_tabs

fn kept_recipe(tab: BrowserTab) -> Recipe {
  recipe.from_file(tab.stored(:unsent, "recipe") else "") else panic("a recipe should be kept")
}

fn inputs(tab: BrowserTab, id: Id) -> [Id?; 3] {
  kept_recipe(tab).graph.get(id)?.inputs else panic("the box should be there")
}

// Drags from the middle of an element to a point of the window.
fn drag_to(tab: BrowserTab, from: Str, to: (F64, F64)) {
  board = tab.bounding_box(css("#board"))
  drag(tab, from, "#board", x: to.0 - board.x, y: to.1 - board.y)
}

fn open_walnut_moving(id: Id, keys: [Str]) -> BrowserTab {
  tab = open_example("Walnut")
  select(tab, id)
  for key in keys { tab.press(key) }
  tab
}

test "a wire that's dropped on a socket doesn't go to the box beside it" {
  tab = open_walnut_moving(5, ["right", "right", "up", "up"])
  drag_to(tab, "#outlet-3", middle_of(tab, "#inlet-0-0"))
  expect inputs(tab, 0) == [3, none, none] and inputs(tab, 5) == [4, none, none]
}

test "nor does one that's drawn backward" {
  tab = open_walnut_moving(2, ["left", "left", "up", "up"])
  drag_to(tab, "#inlet-4-2", middle_of(tab, "#outlet-1"))
  expect inputs(tab, 4) == [2, 3, 1]
}

test "a wire that's let go over the preview doesn't go to a box that's hidden behind it" {
  tab = open_example("Walnut")
  for _ in 0..2 { tab.click("Zoom in") }
  (note, hidden) = (tab.bounding_box(css(".verdict")), tab.bounding_box(css("#box-0")))
  expect note.overlaps(hidden)
  drag_to(tab, "#outlet-3", (hidden.x + hidden.width / 2.0, note.y + note.height / 2.0))
  expect kept_recipe(tab) == named("Walnut") and tab.count(role(:menu)) == 0
}

test "a wire that's pulled out goes back from over the preview, and is removed on the bare board" {
  tab = open_example("Walnut")
  drag_to(tab, "#inlet-0-0", middle_of(tab, ".verdict"))
  expect kept_recipe(tab) == named("Walnut") and tab.count(css(".wire")) == 5
  drag(tab, "#inlet-0-0", "#board")
  expect inputs(tab, 0) == [none, none, none]
}
