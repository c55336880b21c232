// Steps and questions that the page tests share.
import test_tabs { BrowserTab, TestColor, css, open_blank_tab, wait }
import ./graph/recipe { Recipe }

pub fn open_page() -> BrowserTab {
  tab = open_blank_tab()
  tab.resize(1440, 900)
  tab.visit("/")
  wait(1s)
  tab
}

pub fn open_example(name: Str) -> BrowserTab {
  tab = open_page()
  tab.click("Examples")
  tab.click(name)
  wait(1s)
  tab
}

pub fn open_recipe(opened: Recipe) -> BrowserTab {
  tab = open_page()
  tab.add_file("recipe.json", "application/json", opened.to_json())
  tab.drop_files(css("#board"), ["recipe.json"])
  wait(1s)
  tab
}

pub const guaranteed = "Guaranteed to repeat cleanly."
pub const healed = "Healed, but not guaranteed."

pub fn verdict(tab: BrowserTab) -> Text { tab.texts(css(".verdict strong")).join(" ") }

pub fn work_done(tab: BrowserTab) -> Text { tab.texts(css(".effort")).join("") }

pub fn selected(tab: BrowserTab) -> Text {
  tab.texts(css(".box[aria-current=true] .name")).join("")
}

pub fn mark(tab: BrowserTab, id: Int) -> Text {
  tab.attribute(css("#box-{id} .mark"), "aria-label") else panic("every box has a mark")
}

// The color in a box's thumbnail, at a fraction of the way across and down.
pub fn thumbnail(tab: BrowserTab, id: Int, across: F64 = 0.3, down: F64 = 0.3) -> TestColor {
  canvas = css("#box-{id} canvas")
  side = tab.bounding_box(canvas).width
  tab.color_at(canvas, across * side, down * side)
}

pub fn select(tab: BrowserTab, id: Int) { tab.click(css("#box-{id} header")) }

pub fn enter(tab: BrowserTab, field: Str, text: Str) {
  tab.type(field, text)
  tab.press("enter")
  wait(1s)
}

// Presses on the middle of one element, and drags to a point of another, without letting go.
pub fn pull(tab: BrowserTab, from: Str, to: Str, x: F64 = 12.0, y: F64 = 12.0) {
  tab.hover(css(from))
  tab.pointer_down()
  tab.point_at(css(to), x, y)
}

pub fn drag(tab: BrowserTab, from: Str, to: Str, x: F64 = 12.0, y: F64 = 12.0) {
  pull(tab, from, to, x: x, y: y)
  tab.pointer_up()
  wait(1s)
}

// In the window's pixels.
pub fn middle_of(tab: BrowserTab, selector: Str) -> (F64, F64) {
  box = tab.bounding_box(css(selector))
  (box.x + box.width / 2.0, box.y + box.height / 2.0)
}

// A wire's middle is halfway between its two sockets. This gives that in the board's own pixels.
pub fn middle_of_wire(tab: BrowserTab, from: Int, to: Int, socket: Int) -> (F64, F64) {
  board = tab.bounding_box(css("#board"))
  (a, b) = (tab.bounding_box(css("#outlet-{from}")), tab.bounding_box(css("#inlet-{to}-{socket}")))
  ((a.x + b.x + a.width) / 2.0 - board.x, (a.y + b.y + a.height) / 2.0 - board.y)
}

pub fn point_at_wire(tab: BrowserTab, from: Int, to: Int, socket: Int) {
  (x, y) = middle_of_wire(tab, from, to, socket)
  tab.point_at(css("#board"), x, y)
}

pub fn click_wire(tab: BrowserTab, from: Int, to: Int, socket: Int) {
  point_at_wire(tab, from, to, socket)
  tab.pointer_down()
  tab.pointer_up()
}

pub fn save_png(tab: BrowserTab) -> List<u8> {
  tab.click("Save")
  tab.type("Size", "256 × 256 pixels")
  tab.click("Save PNG")
  wait(2s)
  tab.downloads().last()?.body else panic("a tile should be saved")
}

pub fn saved_recipe(tab: BrowserTab) -> Recipe {
  tab.click("Save")
  tab.click("Recipe only")
  recipe.from_file(tab.downloads().last()?.body else []) else panic("a recipe should be saved")
}

// This reads the recipe without touching the page.
pub fn kept_recipe(tab: BrowserTab) -> Recipe {
  recipe.from_file(tab.stored(:unsent, "recipe") else "") else panic("a recipe should be kept")
}

// The textures of one's own that the page offers to open again.
pub fn earlier_textures(tab: BrowserTab) -> List<Text> {
  tab.click("Examples")
  offered = tab.texts(css("[aria-label='Your earlier textures'] .entry"))
  tab.press("escape")
  offered
}
