import test_tabs { BrowserTab, css, wait }
import ../steps { open_page }

with test_tabs

const notice = "The texture that this browser kept couldn't be read."

// Older versions of the page kept the recipe in another area.
fn open_with(kept: Str?, older: Str? = none) -> BrowserTab {
  tab = open_page()
  tab.store(:unsent, "recipe", kept, is_heard: false)
  tab.store(:local, "recipe", older, is_heard: false)
  tab.reload()
  wait(1s)
  tab
}

// What the notice downloads, or none if there's no notice.
fn offered(tab: BrowserTab) -> Text? {
  if not tab.is_visible(notice) { return none }
  before = tab.downloads().size
  tab.click("Download its text")
  wait(1s)
  [file] = tab.downloads()[before..] else panic("one file should be saved")
  expect file.name == "unread-recipe.txt"
  file.body.utf8() else panic("it should be text")
}

test "a kept recipe that can't be read is offered for download, even after an edit" {
  tab = open_with("not a recipe")
  expect tab.count(css(".box")) == 11 and tab.is_visible(notice)
  tab.click("Add Dots")
  expect offered(tab) == "not a recipe"
  tab.reload()
  wait(1s)
  expect tab.count(css(".box")) == 12 and offered(tab) is none
}
