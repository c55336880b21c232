import test_tabs { BrowserTab, css, wait }
import ../examples { blank, examples }
import ../steps { choose_example, open_page, saved_recipe }

with test_tabs

const notice = "The texture that this browser kept couldn't be read."

// Older versions of the page kept the recipe in another area.
fn open_with(kept: Str?, older: Str? = none) -> BrowserTab {
  tab = open_page()
  tab.store(:unsent, "recipe", kept, is_heard: false)
  tab.store(:local, "recipe", older, is_heard: false)
  tab.reload()
  wait(1s)
  tab
}

// What the notice downloads, or none if there's no notice.
fn offered(tab: BrowserTab) -> Text? {
  if not tab.is_visible(notice) { return none }
  before = tab.downloads().size
  tab.click("Download its text")
  wait(1s)
  [file] = tab.downloads()[before..] else panic("one file should be saved")
  expect file.name == "unread-recipe.txt"
  file.body.utf8() else panic("it should be text")
}

test "a kept recipe that can't be read is offered for download, even after an edit" {
  tab = open_with("not a recipe")
  expect tab.count(css(".box")) == 11 and tab.is_visible(notice)
  tab.click("Add Dots")
  expect offered(tab) == "not a recipe"
  tab.reload()
  wait(1s)
  expect tab.count(css(".box")) == 12 and offered(tab) is none
}

type Kept = nothing | readable | damaged

fn as_stored(kept: Kept, text: Str) -> Str? {
  match kept {
    :nothing => none
    :readable => text
    :damaged => text[..text.size / 2]
  }
}

test "whatever is kept in either area, the newest is opened, or else offered as it is" {
  set_time_limit(240s)
  (kept, older) = (each(Kept.all), each(Kept.all))
  (walnut, new_texture) = (examples[1].to_json(), blank.to_json())
  (kept_text, older_text) = (as_stored(kept, walnut), as_stored(older, new_texture))
  tab = open_with(kept_text, older: older_text)
  opened = saved_recipe(tab)
  expect opened == match (kept, older) {
    (:readable, _) => examples[1]
    (_, :readable) => blank
    else => examples[0]
  }

  newest = if kept == :nothing { older_text } else { kept_text }
  expect offered(tab) == (if newest == opened.to_json() { none } else { newest })
}

test "any text that isn't a recipe is offered exactly, whether it's there at first or comes later" {
  set_time_limit(240s)
  from_a_later_version = blank.to_json().replace("noise", "plaid")
  tab = open_page()
  for text in ["", "null", "\u{feff} chêne 🪵\r\n\t\n", from_a_later_version] {
    // This is how another tab's work arrives, and so does what a crash had taken.
    tab.store(:unsent, "recipe", text)
    expect offered(tab) == text
    tab.reload()
    expect offered(tab) == text
    tab.click("Dismiss")
    tab.hide()
    tab.show()
    wait(1s)
    expect offered(tab) is none
  }
}

test "the notice outlasts time, downloads, other notices and another tab's work" {
  set_time_limit(120s)
  tab = open_with("not a recipe")
  expect offered(tab) == "not a recipe"
  for _ in 0..4 {
    tab.click("Try another seed")
    choose_example(tab, "New texture")
  }

  tab.store(:unsent, "recipe", "nor is this")
  tab.store(:unsent, "recipe", examples[1].to_json())
  tab.press("escape")
  tab.resize(390, 800)
  wait(10m)
  expect offered(tab) == "not a recipe"
}

test "a dismissed notice doesn't come back with an edit, even one that there's no room to keep" {
  tab = open_with("not a recipe")
  tab.click("Dismiss")
  tab.set_storage_full(true)
  tab.click("Add Dots")
  wait(1s)
  expect offered(tab) is none
}
