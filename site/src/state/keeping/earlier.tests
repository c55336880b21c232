import test_tabs { BrowserTab, css, role, wait }
import ../../examples { blank }
import ../../steps {
  choose_example, earlier_textures, enter, open_on_touch_screen, open_page, saved_recipe, select,
}

with test_tabs

// The bin of an entry, counting from 0 for the newest.
fn bin(place: Int) -> Text { css(".entry:nth-of-type({place + 1}) [aria-label^=Remove]") }

// These are kept as if by another tab, from the oldest to the newest.
fn store_earlier(tab: BrowserTab, works: [Recipe]) {
  for age, work in works {
    tab.store_file("earlier/{age.zero_pad(15)} test", work.to_json())
  }

  wait(1s)
}

fn numbered(count: Int) -> List<Recipe> { List.filled_by(count, seed => Recipe { ..blank, seed }) }

fn label(seed: Int) -> Text { "New texture, seed {seed}, 2 boxes" }

test "of two entries with one label, just the chosen one goes, in every tab and for good" {
  set_time_limit(120s)
  twin = "Cobblestones, seed 31, 11 boxes"
  tab = open_page()
  enter(tab, "Seed", "31")
  choose_example(tab, "Walnut")
  choose_example(tab, "Cobblestones")
  enter(tab, "Seed", "31")
  select(tab, 4)
  enter(tab, "Amount, exactly", "40")
  choose_example(tab, "Walnut")
  second = open_page()

  choose_example(tab, bin(0))
  expect tab.has_text(css("dialog"), twin)
  tab.click("Cancel")
  expect earlier_textures(tab) == [twin, twin]

  choose_example(tab, bin(0))
  tab.click("Remove")
  wait(1s)
  expect saved_recipe(tab).name == "Walnut"
  expect earlier_textures(tab) == [twin] and earlier_textures(second) == [twin]

  tab.reload()
  expect earlier_textures(tab) == [twin]
  choose_example(tab, twin)
  select(tab, 4)
  expect tab.value("Amount") == "16"
}

test "keys remove the last entry and its heading, and leave the open recipe and its history" {
  set_time_limit(120s)
  tab = open_page()
  store_earlier(tab, numbered(1))
  choose_example(tab, label(0))
  enter(tab, "Seed", "31")
  tab.click("Undo")

  // Delete mustn't take this box instead.
  select(tab, 1)
  tab.press_in("Examples", "enter")
  expect tab.has_text(role(:menu), "Your earlier textures")
  for key in ["end", each("enter", "delete", "backspace"), "tab", "enter"] { tab.press(key) }
  expect tab.is_focused("Examples")
  tab.press("enter")
  expect not tab.has_text(role(:menu), "Your earlier textures")
  tab.press("escape")

  expect saved_recipe(tab) == numbered(1)[0]
  tab.click("Redo")
  expect tab.value("Seed") == "31"
  for _ in 0..2 { tab.click("Undo") }
  expect saved_recipe(tab).name == "Cobblestones" and earlier_textures(tab) == []
}

test "on a phone, a finger can remove the oldest of many, however long its name" {
  set_time_limit(120s)
  tab = open_on_touch_screen(height: 800)
  store_earlier(tab, [Recipe { ..blank, name: "Oak".repeat(40) }] + numbered(30))
  tab.tap("Examples")
  oldest = tab.bounding_box(bin(30))
  expect oldest.x + oldest.width <= 390.0 and not tab.overflows_horizontally(css(".entry > *"))
  tab.tap(bin(30))
  expect not tab.overflows_horizontally(css("dialog"))
  tab.tap("Remove")
  expect earlier_textures(tab) == List.filled_by(30, seed => label(seed)).reversed()
}

test "a yes takes the entry that was asked about, whatever another tab has done meanwhile" {
  set_time_limit(240s)
  (tab, other) = (open_page(), open_page())
  store_earlier(tab, numbered(3))
  choose_example(tab, "Remove {label(1)}")

  also_removed = each(0..3)
  choose_example(other, "Remove {label(also_removed)}")
  other.click("Remove")
  choose_example(other, "New texture")
  enter(other, "Seed", "3")
  choose_example(other, "Walnut")

  tab.click("Remove")
  wait(1s)
  left = [3, 2, 0].filter(seed => seed != also_removed).map(seed => label(seed))
  expect earlier_textures(tab) == left and earlier_textures(other) == left
}

test "a texture that's still open when its entry goes is kept afresh if it's opened over" {
  tab = open_page()
  store_earlier(tab, numbered(1))
  choose_example(tab, label(0))
  choose_example(tab, bin(0))
  tab.click("Remove")
  expect earlier_textures(tab) == []
  choose_example(tab, "Walnut")
  expect earlier_textures(tab) == [label(0)]
}

test "an earlier texture that can't be read keeps its place, to be downloaded or removed" {
  set_time_limit(120s)
  unread = "Unreadable texture, to download"
  text = each("not a recipe", blank.to_json().replace("noise", "plaid"))
  tab = open_page()
  store_earlier(tab, numbered(3))
  tab.store_file("earlier/{1.zero_pad(15)} test", text)
  tab.reload()
  expect earlier_textures(tab) == [label(2), unread, label(0)]

  choose_example(tab, unread)
  [file] = tab.downloads() else panic("one file should be saved")
  expect file.name == "unread-recipe.txt" and file.text() == text

  choose_example(tab, bin(1))
  tab.click("Remove")
  expect earlier_textures(tab) == [label(2), label(0)]
  tab.reload()
  expect earlier_textures(tab) == [label(2), label(0)]
}
