// Opening something over a texture of one's own, which is kept first or else asked about.
import random
import test_tabs { BrowserTab, css, wait }
import ../../examples { blank, named }
import ../../graph/recipe { Recipe }
import ../../steps {
  choose_example, drop_recipe, earlier_textures, enter, open_by_button, open_example, open_page,
  saved_recipe,
}

with test_tabs

const question = "Your texture can't be kept"
const own_label = "Walnut, seed 777, 6 boxes"

fn own_walnut() -> Recipe { Recipe { ..named("Walnut"), seed: 777 } }

fn open_own_walnut() -> BrowserTab {
  tab = open_example("Walnut")
  enter(tab, "Seed", "777")
  tab
}

fn is_asked(tab: BrowserTab) -> Bool {
  wait(1s)
  tab.count(css("dialog"), showing: question) == 1
}

fn says_kept(tab: BrowserTab) -> Bool { tab.screen().contains("is kept") }

test "opening an example over one's own work can be undone, and the page says so" {
  tab = open_page()
  enter(tab, "Seed", "31")
  choose_example(tab, "Walnut")
  expect tab.is_visible(
    "The texture that you had is kept under Examples. Undo also brings it back."
  )
  tab.click("Undo")
  expect tab.value("Seed") == "31" and tab.count(css(".box")) == 11
}

test "one's own work can be had back after an example is opened in another tab" {
  set_time_limit(120s)
  tab = open_page()
  enter(tab, "Seed", "31")
  work = saved_recipe(tab)
  open_example("Walnut").close()
  expect tab.value("Seed") == "12" and tab.is_disabled("Undo")
  expect earlier_textures(tab) == ["Cobblestones, seed 31, 11 boxes"]
  choose_example(tab, "Cobblestones, seed 31, 11 boxes")
  expect saved_recipe(tab) == work
}

type Way = menu | drop | button

test "with storage full the page asks, and Cancel leaves the texture open" {
  set_time_limit(120s)
  tab = open_own_walnut()
  tab.set_storage_full(true)
  match each(Way.all) {
    :menu => choose_example(tab, "Cobblestones")
    :drop => drop_recipe(tab, named("Cobblestones"))
    :button => open_by_button(tab, named("Cobblestones"))
  }

  expect is_asked(tab) and not says_kept(tab)
  tab.click("Cancel")
  expect saved_recipe(tab) == own_walnut() and earlier_textures(tab) == [] and not says_kept(tab)

  tab.reload()
  expect saved_recipe(tab) == own_walnut() and earlier_textures(tab) == []
}

test "Escape at the question leaves the texture open, and with room again it's kept" {
  set_time_limit(120s)
  tab = open_own_walnut()
  tab.set_storage_full(true)
  choose_example(tab, "Cobblestones")
  expect is_asked(tab)
  tab.press("escape")
  expect tab.value("Seed") == "777" and earlier_textures(tab) == []

  tab.set_storage_full(false)
  choose_example(tab, "Cobblestones")
  expect not is_asked(tab) and saved_recipe(tab) == named("Cobblestones")
  expect earlier_textures(tab) == [own_label]
}

test "Open anyway calls nothing kept and can be undone, and with room again nothing is asked" {
  set_time_limit(120s)
  tab = open_own_walnut()
  tab.set_storage_full(true)
  choose_example(tab, "Cobblestones")
  expect is_asked(tab)
  tab.click("Open anyway")
  expect saved_recipe(tab) == named("Cobblestones")
  expect earlier_textures(tab) == [] and not says_kept(tab)
  tab.click("Undo")
  expect saved_recipe(tab) == own_walnut()

  tab.set_storage_full(false)
  choose_example(tab, "Cobblestones")
  expect not is_asked(tab) and says_kept(tab)
  tab.reload()
  expect saved_recipe(tab) == named("Cobblestones") and earlier_textures(tab) == [own_label]
}

test "opening something over an unchanged example asks nothing, even with storage full" {
  tab = open_example("Walnut")
  tab.set_storage_full(true)
  choose_example(tab, "Cobblestones")
  expect not is_asked(tab) and saved_recipe(tab) == named("Cobblestones")
}

test "a reload just after opening something finds the texture open or listed" {
  set_time_limit(120s)
  tab = open_own_walnut()
  choose_example(tab, "Cobblestones")
  tab.reload()
  wait(1s)
  expect saved_recipe(tab) == own_walnut() or earlier_textures(tab) == [own_label]
}

test "a texture that's already kept isn't asked about, even with storage full" {
  set_time_limit(120s)
  tab = open_own_walnut()
  choose_example(tab, "Cobblestones")
  tab.click("Undo")
  tab.set_storage_full(true)
  choose_example(tab, "Cobblestones")
  expect not is_asked(tab) and earlier_textures(tab) == [own_label]
}

test "Open anyway doesn't give up a texture that another tab has made meanwhile" {
  set_time_limit(120s)
  tab = open_own_walnut()
  tab.set_storage_full(true)
  choose_example(tab, "Cobblestones")
  expect is_asked(tab)
  tab.set_storage_full(false)
  enter(open_page(), "Seed", "778")
  tab.click("Open anyway")
  wait(1s)
  expect saved_recipe(tab) == named("Cobblestones")
  expect earlier_textures(tab) == ["Walnut, seed 778, 6 boxes"]
}

test "a file that's dropped on the question doesn't get round it" {
  set_time_limit(120s)
  tab = open_own_walnut()
  tab.set_storage_full(true)
  choose_example(tab, "Cobblestones")
  expect is_asked(tab)
  drop_recipe(tab, blank, on: "dialog")
  tab.click("Cancel")
  wait(1s)
  expect saved_recipe(tab) == own_walnut()
}

// No example has a seed this high, so such a seed marks one's own work.
const own_seed = 100

test "whatever is done in two tabs, all the work that was opened over is on offer, and only once" {
  set_time_limit(240s)
  var rng = random.new(each(1, 2)), replaced = Set<Text>()
  tabs = [open_example("New texture"), open_page()]
  for step in 0..30 {
    tab = tabs[rng.below(2)]
    seed = tab.value("Seed").to_int() else panic("the seed is a number")
    choice = rng.below(7)
    if choice <= 1 and seed >= own_seed { replaced.add("New texture, seed {seed}, 2 boxes") }
    match choice {
      0 => choose_example(tab, "New texture")
      1 => drop_recipe(tab, Recipe { ..blank, seed: own_seed + step })
      2 => tab.reload()
      3 | 4 => if tab.is_enabled("Undo") { tab.click("Undo") }
      else => enter(tab, "Seed", "{own_seed + step}")
    }

    wait(1s)
  }

  expect replaced.size >= 3
  for tab in tabs { expect earlier_textures(tab) == replaced.keys().reversed() }
}

test "however storage fills and empties, her work is kept or asked about, and what's listed lasts" {
  set_time_limit(240s)
  var rng = random.new(each(1, 2)), kept = Set<Text>(), is_full = false, questions = 0
  tab = open_example("New texture")
  for step in 0..40 {
    seed = tab.value("Seed").to_int() else panic("the seed is a number")
    label = "New texture, seed {seed}, 2 boxes"
    match rng.below(10) {
      0..=3 => {
        opened = if rng.below(2) == 0 { blank } else { Recipe { ..blank, seed: own_seed + step } }
        if opened == blank { choose_example(tab, blank.name) } else { drop_recipe(tab, opened) }
        is_at_risk = seed >= own_seed and is_full and not kept.has(label)
        expect is_asked(tab) == is_at_risk
        cancels = is_at_risk and rng.below(2) == 0
        if is_at_risk {
          questions += 1
          tab.click(if cancels { "Cancel" } else { "Open anyway" })
        } else if seed >= own_seed {
          kept.add(label)
        }

        expect tab.value("Seed") == "{if cancels { seed } else { opened.seed }}"
        expect earlier_textures(tab) == kept.keys().reversed()
      }
      4 | 5 => {
        is_full = not is_full
        tab.set_storage_full(is_full)
      }
      6 => {
        tab.reload()
        tab.set_storage_full(is_full)
      }
      7 => if tab.is_enabled("Undo") { tab.click("Undo") }
      else => enter(tab, "Seed", "{own_seed + step}")
    }

    wait(1s)
  }

  tab.reload()
  expect earlier_textures(tab) == kept.keys().reversed() and kept.size >= 2 and questions >= 2
}
