import test_tabs { BrowserTab, css, open_blank_tab, wait }
import ../../examples { blank, examples }
import ../../steps { choose_example, enter, open_example, open_page, saved_recipe }

with test_tabs

test "the work is still there after a reload, as it was after the last undo" {
  tab = open_example("Walnut")
  enter(tab, "Seed", "31")
  enter(tab, "Seed", "32")
  tab.click("Undo")
  tab.reload()
  expect tab.value("Seed") == "31" and tab.count(css(".box")) == 6
}

test "two tabs edit the same recipe, and neither undoes the other's work" {
  set_time_limit(120s)
  (first, second) = (open_example("New texture"), open_page())
  first.click("Add Dots")
  enter(second, "Seed", "31")
  expect first.value("Seed") == "31" and first.is_disabled("Undo")
  expect [first, second].all(tab => tab.count(css(".box")) == 3)
}

test "the page works when its storage is damaged or full" {
  tab = open_page()
  tab.store(each(:local, :unsent), "recipe", "not a recipe")
  tab.reload()
  tab.set_storage_full(true)
  tab.click("Add Dots")
  expect tab.count(css(".box")) == 12
}

// A test can't kill the browser, so this looks in the one area that outlasts a crash.
test "each change is kept where a crash can't take it" {
  tab = open_example("New texture")
  for control in ["Add Dots", "Undo", "Redo"] {
    tab.click(control)
    expect tab.stored(:unsent, "recipe") == saved_recipe(tab).to_json()
  }
}

test "work that an older version of the page kept is found, and gives way to later edits" {
  tab = open_blank_tab()
  tab.store(:local, "recipe", Recipe { ..blank, seed: 31 }.to_json())
  tab.visit("/")
  expect tab.value("Seed") == "31"
  enter(tab, "Seed", "32")
  tab.reload()
  expect tab.value("Seed") == "32"
}

const notice = "The texture that this browser kept couldn't be read."

// Older versions of the page kept the recipe in another area.
fn open_with(kept: Str?, older: Str? = none) -> BrowserTab {
  tab = open_page()
  tab.store(:unsent, "recipe", kept, is_heard: false)
  tab.store(:local, "recipe", older, is_heard: false)
  tab.reload()
  wait(1s)
  tab
}

// What the notice downloads, or none if there's no notice.
fn offered(tab: BrowserTab) -> Text? {
  if not tab.is_visible(notice) { return none }
  before = tab.downloads().size
  tab.click("Download its text")
  wait(1s)
  [file] = tab.downloads()[before..] else panic("one file should be saved")
  expect file.name == "unread-recipe.txt"
  file.body.utf8() else panic("it should be text")
}

test "a kept recipe that can't be read is offered for download, even after an edit" {
  tab = open_with("not a recipe")
  expect tab.count(css(".box")) == 11 and tab.is_visible(notice)
  tab.click("Add Dots")
  expect offered(tab) == "not a recipe"
  tab.reload()
  wait(1s)
  expect tab.count(css(".box")) == 12 and offered(tab) is none
}

type Kept = nothing | readable | damaged

fn as_stored(kept: Kept, text: Str) -> Str? {
  match kept {
    :nothing => none
    :readable => text
    :damaged => text[..text.size / 2]
  }
}

test "whatever is kept in either area, the newest is opened, or else offered as it is" {
  set_time_limit(240s)
  (kept, older) = (each(Kept.all), each(Kept.all))
  (walnut, new_texture) = (examples[1].to_json(), blank.to_json())
  (kept_text, older_text) = (as_stored(kept, walnut), as_stored(older, new_texture))
  tab = open_with(kept_text, older: older_text)
  opened = saved_recipe(tab)
  expect opened == match (kept, older) {
    (:readable, _) => examples[1]
    (_, :readable) => blank
    else => examples[0]
  }

  newest = if kept == :nothing { older_text } else { kept_text }
  expect offered(tab) == (if newest == opened.to_json() { none } else { newest })
}

test "any text that isn't a recipe is offered exactly, whether it's there at first or comes later" {
  set_time_limit(240s)
  from_a_later_version = blank.to_json().replace("noise", "plaid")
  tab = open_page()
  for text in ["", "null", "\u{feff} chêne 🪵\r\n\t\n", from_a_later_version] {
    // This is how another tab's work arrives, and so does what a crash had taken.
    tab.store(:unsent, "recipe", text)
    expect offered(tab) == text
    tab.reload()
    expect offered(tab) == text
    tab.click("Dismiss")
    tab.hide()
    tab.show()
    wait(1s)
    expect offered(tab) is none
  }
}

test "the notice outlasts time, downloads, other notices and another tab's work" {
  set_time_limit(120s)
  tab = open_with("not a recipe")
  expect offered(tab) == "not a recipe"
  for _ in 0..4 {
    tab.click("Try another seed")
    choose_example(tab, "New texture")
  }

  tab.store(:unsent, "recipe", "nor is this")
  tab.store(:unsent, "recipe", examples[1].to_json())
  tab.press("escape")
  tab.resize(390, 800)
  wait(10m)
  expect offered(tab) == "not a recipe"
}

test "a dismissed notice doesn't come back with an edit, even one that there's no room to keep" {
  tab = open_with("not a recipe")
  tab.click("Dismiss")
  tab.set_storage_full(true)
  tab.click("Add Dots")
  wait(1s)
  expect offered(tab) is none
}
