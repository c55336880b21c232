import random
import test_tabs { css, open_blank_tab, wait }
import ../steps {
  choose_example, drop_recipe, earlier_textures, enter, open_example, open_page, saved_recipe,
}

with test_tabs

test "the work is still there after a reload, as it was after the last undo" {
  tab = open_example("Walnut")
  enter(tab, "Seed", "31")
  enter(tab, "Seed", "32")
  tab.click("Undo")
  tab.reload()
  expect tab.value("Seed") == "31" and tab.count(css(".box")) == 6
}

test "opening an example over one's own work can be undone, and the page says so" {
  tab = open_page()
  enter(tab, "Seed", "31")
  choose_example(tab, "Walnut")
  expect tab.is_visible(
    "The texture that you had is kept under Examples. Undo also brings it back."
  )
  tab.click("Undo")
  expect tab.value("Seed") == "31" and tab.count(css(".box")) == 11
}

test "two tabs edit the same recipe, and neither undoes the other's work" {
  set_time_limit(120s)
  (first, second) = (open_example("New texture"), open_page())
  first.click("Add Dots")
  enter(second, "Seed", "31")
  expect first.value("Seed") == "31" and first.is_disabled("Undo")
  expect [first, second].all(tab => tab.count(css(".box")) == 3)
}

test "one's own work can be had back after an example is opened in another tab" {
  set_time_limit(120s)
  tab = open_page()
  enter(tab, "Seed", "31")
  work = saved_recipe(tab)
  open_example("Walnut").close()
  expect tab.value("Seed") == "12" and tab.is_disabled("Undo")
  expect earlier_textures(tab) == ["Cobblestones, seed 31, 11 boxes"]
  choose_example(tab, "Cobblestones, seed 31, 11 boxes")
  expect saved_recipe(tab) == work
}

// No example has a seed this high, so such a seed marks one's own work.
const own_seed = 100

test "whatever is done in two tabs, all the work that was opened over is on offer, and only once" {
  set_time_limit(240s)
  var rng = random.new(each(1, 2)), replaced = Set<Text>()
  tabs = [open_example("New texture"), open_page()]
  for step in 0..30 {
    tab = tabs[rng.below(2)]
    seed = tab.value("Seed").to_int() else panic("the seed is a number")
    choice = rng.below(7)
    if choice <= 1 and seed >= own_seed { replaced.add("New texture, seed {seed}, 2 boxes") }
    match choice {
      0 => choose_example(tab, "New texture")
      1 => drop_recipe(tab, Recipe { ..blank, seed: own_seed + step })
      2 => tab.reload()
      3 | 4 => if tab.is_enabled("Undo") { tab.click("Undo") }
      else => enter(tab, "Seed", "{own_seed + step}")
    }

    wait(1s)
  }

  expect replaced.size >= 3
  for tab in tabs { expect earlier_textures(tab) == replaced.keys().reversed() }
}

test "the page works when its storage is damaged or full" {
  tab = open_page()
  tab.store(each(:local, :unsent), "recipe", "not a recipe")
  tab.reload()
  tab.set_storage_full(true)
  tab.click("Add Dots")
  expect tab.count(css(".box")) == 12
}

// A test can't kill the browser, so this looks in the one area that outlasts a crash.
test "each change is kept where a crash can't take it" {
  tab = open_example("New texture")
  for control in ["Add Dots", "Undo", "Redo"] {
    tab.click(control)
    expect tab.stored(:unsent, "recipe") == saved_recipe(tab).to_json()
  }
}

test "work that an older version of the page kept is found, and gives way to later edits" {
  tab = open_blank_tab()
  tab.store(:local, "recipe", Recipe { ..blank, seed: 31 }.to_json())
  tab.visit("/")
  expect tab.value("Seed") == "31"
  enter(tab, "Seed", "32")
  tab.reload()
  expect tab.value("Seed") == "32"
}
