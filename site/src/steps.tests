// Steps and questions that the page tests share.
import test_tabs { BrowserTab, TestColor, TestFile, becomes_true, css, open_blank_tab, role, wait }
import ./graph/graph { Graph }
import ./graph/node { Id, Node, Wires }
import ./graph/recipe { Recipe }
import ./layout { column_spacing }
import ./texture/plane { Side }

pub fn open_page() -> BrowserTab {
  tab = open_blank_tab()
  tab.resize(1440, 900)
  tab.visit("/")
  wait(1s)
  tab
}

pub fn open_example(name: Str) -> BrowserTab {
  tab = open_page()
  choose_example(tab, name)
  wait(1s)
  tab
}

pub fn open_recipe(opened: Recipe) -> BrowserTab {
  tab = open_page()
  drop_recipe(tab, opened)
  tab
}

// Opens a graph with its boxes in a row.
pub fn open_row(graph: Graph) -> BrowserTab {
  nodes = List.filled_by(graph.nodes.size, at => Node { ..graph.nodes[at], x: column_spacing * at })
  open_recipe(Recipe { name: "Row", seed: 1, graph: Graph.of(nodes) })
}

// This is a phone, unless it's given another size.
pub fn open_on_touch_screen(
  example: Str? = none,
  width: Int = 390,
  height: Int = 844,
) -> BrowserTab {
  tab = open_blank_tab()
  tab.add_touch_screen()
  tab.resize(width, height)
  tab.visit("/")
  if example is some(name) {
    tab.tap("Examples")
    tab.tap(name)
  }

  wait(1s)
  tab
}

// Clicks anything in the Examples menu. This doesn't wait, so that a test can act straight after.
pub fn choose_example(tab: BrowserTab, item: Str) {
  tab.click("Examples")
  tab.click(item)
}

// Picks from a menu of boxes that's already open.
pub fn choose_box(tab: BrowserTab, kind: Str) {
  tab.click(role(:menuitem, kind))
  wait(1s)
}

fn add_file(tab: BrowserTab, name: Str, contents: [u8]) {
  content_type = match name.cut_last('.').1 {
    some("json") => "application/json"
    some("png") => "image/png"
    else => "application/octet-stream"
  }

  tab.add_file(name, content_type, contents)
}

pub fn drop_file(tab: BrowserTab, name: Str, contents: [u8], on: Str = "#board") {
  add_file(tab, name, contents)
  tab.drop_files(css(on), [name])
  wait(1s)
}

pub fn drop_recipe(tab: BrowserTab, dropped: Recipe, on: Str = "#board") {
  drop_file(tab, "recipe.json", dropped.to_json(), on: on)
}

pub fn open_by_button(tab: BrowserTab, opened: Recipe) {
  add_file(tab, "recipe.json", opened.to_json())
  tab.click("Open")
  tab.type(css("input[type=file]"), "recipe.json")
  wait(1s)
}

pub const guaranteed = "Guaranteed to repeat cleanly."
pub const healed = "Healed, but not guaranteed."

pub fn verdict(tab: BrowserTab) -> Text { tab.texts(css(".verdict strong")).join(" ") }

pub fn work_done(tab: BrowserTab) -> Text { tab.texts(css(".effort")).join("") }

pub fn selected(tab: BrowserTab) -> Text {
  tab.texts(css(".box[aria-current=true] .name")).join("")
}

pub fn mark(tab: BrowserTab, id: Int) -> Text {
  tab.attribute(css("#box-{id} .mark"), "aria-label") else panic("every box has a mark")
}

// The color in a box's thumbnail, at a fraction of the way across and down.
pub fn thumbnail(tab: BrowserTab, id: Int, across: F64 = 0.3, down: F64 = 0.3) -> TestColor {
  canvas = css("#box-{id} canvas")
  side = tab.bounding_box(canvas).width
  tab.color_at(canvas, across * side, down * side)
}

pub fn select(tab: BrowserTab, id: Int) { tab.click(css("#box-{id} header")) }

pub fn is_wired(tab: BrowserTab, inlet: Str) -> Bool {
  tab.count(css("{inlet}:not(.unwired)")) == 1
}

pub fn enter(tab: BrowserTab, field: Str, text: Str) {
  tab.type(field, text)
  tab.press("enter")
  wait(1s)
}

// Presses on the middle of one element, and drags to a point of another, without letting go.
pub fn pull(tab: BrowserTab, from: Str, to: Str, x: F64 = 12.0, y: F64 = 12.0) {
  tab.hover(css(from))
  tab.pointer_down()
  tab.point_at(css(to), x, y)
}

pub fn drag(tab: BrowserTab, from: Str, to: Str, x: F64 = 12.0, y: F64 = 12.0) {
  pull(tab, from, to, x: x, y: y)
  tab.pointer_up()
  wait(1s)
}

// In the window's pixels.
pub fn middle_of(tab: BrowserTab, selector: Str) -> (F64, F64) {
  box = tab.bounding_box(css(selector))
  (box.x + box.width / 2.0, box.y + box.height / 2.0)
}

// A wire's middle is halfway between its two sockets. This gives that in the board's own pixels.
pub fn middle_of_wire(tab: BrowserTab, from: Int, to: Int, socket: Int) -> (F64, F64) {
  board = tab.bounding_box(css("#board"))
  (a, b) = (tab.bounding_box(css("#outlet-{from}")), tab.bounding_box(css("#inlet-{to}-{socket}")))
  ((a.x + b.x + a.width) / 2.0 - board.x, (a.y + b.y + a.height) / 2.0 - board.y)
}

pub fn point_at_wire(tab: BrowserTab, from: Int, to: Int, socket: Int) {
  (x, y) = middle_of_wire(tab, from, to, socket)
  tab.point_at(css("#board"), x, y)
}

pub fn click_wire(tab: BrowserTab, from: Int, to: Int, socket: Int) {
  point_at_wire(tab, from, to, socket)
  tab.pointer_down()
  tab.pointer_up()
}

pub fn right_click_board(tab: BrowserTab, x: F64, y: F64) {
  tab.point_at(css("#board"), x, y)
  tab.right_click(css("#board"))
}

// Drags the board to the right, from a point in its own pixels.
pub fn pan_from(tab: BrowserTab, at: (F64, F64), across: F64) {
  tab.point_at(css("#board"), at.0, at.1)
  tab.pointer_down()
  tab.point_at(css("#board"), at.0 + across, at.1)
  tab.pointer_up()
}

// Fingers go by the window's pixels.
pub fn put_down(tab: BrowserTab, at: (F64, F64), finger: Int = 1) {
  tab.finger_down(css(".studio"), at.0, at.1, finger: finger)
}

pub fn slide(tab: BrowserTab, to: (F64, F64), finger: Int = 1) {
  tab.finger_move(css(".studio"), to.0, to.1, finger: finger)
}

pub fn tap_at(tab: BrowserTab, at: (F64, F64)) {
  put_down(tab, at)
  tab.finger_up()
}

pub fn tap_wire(tab: BrowserTab, from: Int, to: Int, socket: Int, above_by: F64 = 0.0) {
  (x, y) = middle_of_wire(tab, from, to, socket)
  tab.finger_down(css("#board"), x, y - above_by)
  tab.finger_up()
  wait(1s)
}

// Saves from the Save dialog, whose button has to download just one file and close it.
fn save_by(tab: BrowserTab, button: Str) -> TestFile {
  before = tab.downloads().size
  tab.click(button)
  expect becomes_true(2s, () => tab.count(css("dialog")) == 0)
  [file] = tab.downloads()[before..] else panic("one file should be saved")
  file
}

fn begin_saving(tab: BrowserTab, name: Str?) {
  tab.click("Save")
  if name is some(typed) { tab.type("Name", typed) }
}

pub fn save_png(tab: BrowserTab, side: Side = 256, name: Str? = none) -> TestFile {
  begin_saving(tab, name)
  tab.type("Size", "{side} × {side} pixels")
  save_by(tab, "Save PNG")
}

pub fn save_json(tab: BrowserTab, name: Str? = none) -> TestFile {
  begin_saving(tab, name)
  save_by(tab, "Recipe only")
}

pub fn saved_recipe(tab: BrowserTab) -> Recipe {
  recipe.from_file(save_json(tab).body) else panic("a recipe should be saved")
}

// What the Save dialog says of the tile.
pub fn save_warnings(tab: BrowserTab) -> List<Text> {
  tab.click("Save")
  warnings = tab.texts(css("dialog .alert"))
  tab.click("Cancel")
  warnings
}

// This reads the recipe without touching the page.
pub fn kept_recipe(tab: BrowserTab) -> Recipe {
  recipe.from_file(tab.stored(:unsent, "recipe") else "") else panic("a recipe should be kept")
}

// What feeds each socket of these boxes.
pub fn inputs(recipe: Recipe, ids: [Id]) -> List<Wires> {
  ids.map(id => recipe.graph.get(id)?.inputs else panic("the box should be there"))
}

// The textures of one's own that the page offers to open again.
pub fn earlier_textures(tab: BrowserTab) -> List<Text> {
  tab.click("Examples")
  offered = tab.texts(css("[aria-label='Your earlier textures'] .entry"))
  tab.press("escape")
  offered
}
