import test_tabs { BrowserTab, css, role }
import ../examples { named }
import ../graph/node { Node }
import ../steps {
  click_wire, drag, enter, guaranteed, open_example, pull, right_click_board, saved_recipe, select,
  verdict,
}

with test_tabs

test "keys duplicate, move and delete a box, and undo that" {
  tab = open_example("Walnut")
  select(tab, 1)
  tab.press("d")
  before = tab.bounding_box(css("#box-6"))
  tab.press("down")
  expect tab.bounding_box(css("#box-6")).y > before.y
  tab.press("backspace")
  expect tab.count(css(".box")) == 6
  tab.press("ctrl+z")
  expect tab.count(css(".box")) == 7
}

test "deleting Old wall's Warp leaves a tile, moves nothing, and is one step to undo" {
  set_time_limit(120s)
  tab = open_example("Old wall")
  before = saved_recipe(tab)
  select(tab, 7)
  tab.press("delete")
  expect verdict(tab) == guaranteed
  expect saved_recipe(tab).graph.nodes.all(node => {
    before.graph.get(node.id)
      == if node.id == 0 { Node { ..node, inputs: [7, none, none] } } else { node }
  })

  select(tab, 0)
  expect tab.value("Source") == "6"
  tab.click("Undo")
  expect saved_recipe(tab) == before
}

test "Delete spares the final tile, and a box whose number is being typed" {
  tab = open_example("Walnut")
  select(tab, 0)
  tab.press("delete")
  select(tab, 1)
  tab.press_in("Rows, exactly", "delete")
  expect tab.count(css(".box")) == 6
}

test "Enter goes from a box to its settings" {
  tab = open_example("Walnut")
  select(tab, 1)
  tab.press("enter")
  tab.press("tab")
  expect tab.is_focused(role(:button, "Duplicate this box"))
}

test "deleting a box while its wire is held drops the wire" {
  tab = open_example("Walnut")
  pull(tab, "#outlet-3", "#board")
  tab.press("delete")
  tab.pointer_up()
  expect tab.count(css(".box")) == 5 and tab.count(css(".loose, [role=menu]")) == 0
}

test "a letter that picks from a menu or a list isn't taken as a shortcut" {
  tab = open_example("Walnut")
  select(tab, 2)
  tab.press_in("Mask", "d")
  expect tab.count(css(".box")) == 6
  tab.click("Examples")
  tab.press("d")
  tab.press("r")
  expect tab.count(css(".box")) == 6 and tab.value("Seed") == "12"
}

type Menu = insert_after | examples | right_click | dropped_wire | wire | input

// Leaves Bands 2 selected, unless the way to the menu is a click on the board.
fn open_walnut_at(menu: Menu) -> BrowserTab {
  tab = open_example("Walnut")
  select(tab, 2)
  match menu {
    :insert_after => tab.click("Insert after")
    :examples => tab.click("Examples")
    :right_click => right_click_board(tab, 700.0, 120.0)
    :dropped_wire => drag(tab, "#outlet-2", "#board")
    :wire => click_wire(tab, 2, 4, 0)
    :input => tab.click("Insert a box into the wire to Mask")
  }

  expect tab.count(role(:menu)) == 1
  tab
}

test "Delete and Backspace spare the box behind a menu, and take it once the menu has closed" {
  set_time_limit(240s)
  tab = open_walnut_at(each(Menu.all))
  for key in ["delete", "t", "backspace"] { tab.press(key) }
  expect tab.count(css(".box")) == 6 and tab.count(css(".wire")) == 5
  tab.press("escape")
  select(tab, 2)
  tab.press("delete")
  select(tab, 4)
  expect tab.count(css(".box")) == 5 and tab.value("Base") == "1"
}

// A shortcut that's added later is tried too. Those with Ctrl mean the same everywhere.
test "no plain key reaches the recipe from any menu" {
  set_time_limit(240s)
  tab = open_walnut_at(each(Menu.all))
  plain = (commands + unlisted).map(it => it.keys).filter(keys => not keys.starts_with("mod+"))
  for key in plain + ["left", "right", "up", "down"] {
    tab.press(key)
    expect tab.count(role(:menu)) == 1
  }

  tab.press("escape")
  expect saved_recipe(tab) == named("Walnut")
}

test "undo and redo work while a menu is open, and leave it open" {
  tab = open_example("Walnut")
  enter(tab, "Seed", "777")
  tab.click("Examples")
  for (keys, seed) in [("ctrl+z", "12"), ("ctrl+shift+z", "777")] {
    tab.press(keys)
    expect tab.value("Seed") == seed and tab.count(role(:menu)) == 1
  }
}

test "undo works while a slider has the focus" {
  tab = open_example("Walnut")
  select(tab, 2)
  tab.press_in("Count", "right")
  expect tab.value("Count") == "21"
  tab.press("ctrl+z")
  expect tab.value("Count") == "20"
}

test "a box that's moved by the arrows stays in view" {
  set_time_limit(120s)
  tab = open_example("New texture")
  board = tab.bounding_box(css("#board"))
  select(tab, 1)
  for key in ["left", "up", "right", "down"] {
    for _ in 0..40 { tab.press(key) }
    box = tab.bounding_box(css("#box-1"))
    expect board.x <= box.x and box.x + box.width <= board.x + board.width
    expect board.y <= box.y and box.y + box.height <= board.y + board.height
  }
}
