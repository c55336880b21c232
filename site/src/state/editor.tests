import test_tabs { BrowserTab, css, open_blank_tab, wait }
import ../steps { enter, open_example, open_page, saved_recipe }

with test_tabs

test "the work is still there after a reload, as it was after the last undo" {
  tab = open_example("Walnut")
  enter(tab, "Seed", "31")
  enter(tab, "Seed", "32")
  tab.click("Undo")
  tab.reload()
  expect tab.value("Seed") == "31" and tab.count(css(".box")) == 6
}

test "opening an example over one's own work can be undone, and the page says so" {
  tab = open_page()
  enter(tab, "Seed", "31")
  tab.click("Examples")
  tab.click("Walnut")
  expect tab.is_visible("Undo will bring back the texture that you had.")
  tab.click("Undo")
  expect tab.value("Seed") == "31" and tab.count(css(".box")) == 11
}

test "two tabs edit the same recipe, and neither undoes the other's work" {
  (first, second) = (open_example("New texture"), open_page())
  first.click("Add Dots")
  enter(second, "Seed", "31")
  expect first.value("Seed") == "31" and first.is_disabled("Undo")
  expect [first, second].all(tab => tab.count(css(".box")) == 3)
}

// The textures of one's own that the page offers to open again.
fn earlier_textures(tab: BrowserTab) -> List<Text> {
  tab.click("Examples")
  offered = tab.texts(css("[aria-label='Your earlier textures'] [role=menuitem]"))
  tab.press("escape")
  offered
}

test "one's own work can be had back after an example is opened in another tab" {
  tab = open_page()
  enter(tab, "Seed", "31")
  work = saved_recipe(tab)
  open_example("Walnut").close()
  expect tab.value("Seed") == "12" and tab.is_disabled("Undo")
  expect earlier_textures(tab) == ["Cobblestones, seed 31, 11 boxes"]
  tab.click("Examples")
  tab.click("Cobblestones, seed 31, 11 boxes")
  expect saved_recipe(tab) == work
}

test "the page works when its storage is damaged or full" {
  tab = open_blank_tab()
  tab.store(:local, "recipe", "not a recipe")
  tab.visit("/")
  tab.set_storage_full(true)
  tab.click("Add Dots")
  expect tab.count(css(".box")) == 12
}
