import test_tabs { css, open_blank_tab }
import ../steps { enter, open_example, open_page, saved_recipe }

with test_tabs

test "the work is still there after a reload, as it was after the last undo" {
  tab = open_example("Walnut")
  enter(tab, "Seed", "31")
  enter(tab, "Seed", "32")
  tab.click("Undo")
  tab.reload()
  expect tab.value("Seed") == "31" and tab.count(css(".box")) == 6
}

test "two tabs edit the same recipe, and neither undoes the other's work" {
  set_time_limit(120s)
  (first, second) = (open_example("New texture"), open_page())
  first.click("Add Dots")
  enter(second, "Seed", "31")
  expect first.value("Seed") == "31" and first.is_disabled("Undo")
  expect [first, second].all(tab => tab.count(css(".box")) == 3)
}

test "the page works when its storage is damaged or full" {
  tab = open_page()
  tab.store(each(:local, :unsent), "recipe", "not a recipe")
  tab.reload()
  tab.set_storage_full(true)
  tab.click("Add Dots")
  expect tab.count(css(".box")) == 12
}

// A test can't kill the browser, so this looks in the one area that outlasts a crash.
test "each change is kept where a crash can't take it" {
  tab = open_example("New texture")
  for control in ["Add Dots", "Undo", "Redo"] {
    tab.click(control)
    expect tab.stored(:unsent, "recipe") == saved_recipe(tab).to_json()
  }
}

test "work that an older version of the page kept is found, and gives way to later edits" {
  tab = open_blank_tab()
  tab.store(:local, "recipe", Recipe { ..blank, seed: 31 }.to_json())
  tab.visit("/")
  expect tab.value("Seed") == "31"
  enter(tab, "Seed", "32")
  tab.reload()
  expect tab.value("Seed") == "32"
}
