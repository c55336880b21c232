// Moving a box, and calling off a drag. Where a wire goes is in dropping.tests.
import test_tabs { BrowserTab, css, role, wait }
import ../examples { blank, named }
import ../steps {
  drag, is_wired, kept_recipe, middle_of, open_example, open_on_touch_screen, pull, put_down,
  saved_recipe, slide,
}

with test_tabs

test "a box follows the pointer at any zoom, and its move can be undone" {
  tab = open_example("Walnut")
  tab.click("Zoom out")
  before = tab.bounding_box(css("#box-5"))
  drag(tab, "#box-5", "#box-5", x: before.width / 2.0, y: before.height / 2.0 + 150.0)
  expect (tab.bounding_box(css("#box-5")).y - before.y - 150.0).abs() < 2.0
  tab.click("Undo")
  expect tab.bounding_box(css("#box-5")) == before
}

test "Escape calls off a drag, and the rest of that drag does nothing" {
  tab = open_example("Walnut")
  before = tab.bounding_box(css("#box-5"))
  for held in ["#box-5", "#inlet-5-0"] {
    pull(tab, held, "#board")
    tab.press("escape")
    tab.point_at(css("#board"), 90.0, 30.0)
    tab.pointer_up()
    expect tab.bounding_box(css("#box-5")) == before and is_wired(tab, "#inlet-5-0")
  }
}

test "resizing the window puts back a wire that the mouse has pulled out" {
  tab = open_example("Walnut")
  pull(tab, "#inlet-0-0", "#board")
  expect tab.count(css(".loose")) == 1 and not is_wired(tab, "#inlet-0-0")
  tab.resize(1200, 800)
  wait(1s)
  tab.pointer_up()
  expect tab.count(css(".loose")) == 0 and tab.count(css(".wire")) == 5
  expect saved_recipe(tab) == named("Walnut")
}

test "a touch that's canceled, or joined by another finger, puts the wire back" {
  tab = open_example("Walnut")
  tab.finger_down(css("#inlet-5-0"), 15.0, 15.0)
  tab.finger_move(css("#board"), 50.0, 50.0)
  expect not is_wired(tab, "#inlet-5-0")
  if each(true, false) {
    tab.cancel_touch()
  } else {
    tab.finger_down(css("#board"), 200.0, 20.0, finger: 2)
  }

  expect is_wired(tab, "#inlet-5-0") and tab.count(css(".loose")) == 0
}

// Drags Bands 2 down, and expects that it alone moves.
fn expect_drag_to_work(tab: BrowserTab) {
  var wanted = tab.bounding_boxes(css(".box"))
  wanted[2].y += 30.0
  (x, y) = middle_of(tab, "#box-2")
  put_down(tab, (x, y))
  slide(tab, (x, y + 30.0))
  tab.finger_up()
  wait(1s)
  for id, box in tab.bounding_boxes(css(".box")) {
    if id == 2 {
      expect (box.x - wanted[id].x).abs() < 2.0 and (box.y - wanted[id].y).abs() < 2.0
    } else {
      expect box == wanted[id]
    }
  }
}

fn expect_pinch_to_work(tab: BrowserTab) {
  before = tab.bounding_box(css("#box-2")).width
  (x, y) = middle_of(tab, "#board")
  put_down(tab, (x - 40.0, y))
  put_down(tab, (x + 40.0, y), finger: 2)
  slide(tab, (x + 120.0, y), finger: 2)
  for finger in [1, 2] { tab.finger_up(finger: finger) }
  expect (tab.bounding_box(css("#box-2")).width - 2.0 * before).abs() < 2.0
}

test "after a phone is turned with a finger on the board, a box can be dragged, and two fingers zoom" {
  set_time_limit(120s)
  tab = open_on_touch_screen(example: "Walnut")
  put_down(tab, (200.0, 420.0))
  tab.resize(844, 390)
  wait(1s)
  if each(true, false) { tab.finger_up() } else { tab.cancel_touch() }
  expect_drag_to_work(tab)
  expect_pinch_to_work(tab)
}

type Interruption = turn_phone | turn_tablet | dialog | other_tab

test "whatever interrupts whatever a finger holds, nothing changes and the next drag works" {
  set_time_limit(300s)
  interruption = each(Interruption.all)
  var size = if interruption == :turn_tablet { (1180, 820) } else { (390, 844) }
  tab = open_on_touch_screen(example: "Walnut", width: size.0, height: size.1)
  for held in ["#board", "#box-2", "#outlet-2", "#inlet-2-0"] {
    for is_canceled in [false, true] {
      tab.tap("Show the whole graph")
      board = tab.bounding_box(css("#board"))
      bare = (board.x + board.width / 2.0, board.y + 25.0)
      put_down(tab, if held == "#board" { (bare.0 - 40.0, bare.1) } else { middle_of(tab, held) })
      slide(tab, bare)
      match interruption {
        :turn_phone | :turn_tablet => {
          size = (size.1, size.0)
          tab.resize(size.0, size.1)
        }
        :dialog => tab.press("ctrl+s")
        :other_tab => tab.store(:unsent, "recipe", blank.to_json())
      }

      wait(1s)
      if is_canceled { tab.cancel_touch() } else { tab.finger_up() }

      // Another tab only takes the box away, so a new wire is still dropped, and offers boxes.
      is_dropped = interruption == :other_tab and held == "#outlet-2" and not is_canceled
      expect tab.count(css(".loose")) == 0 and (tab.count(role(:menu)) == 1) == is_dropped
      expect kept_recipe(tab) == if interruption == :other_tab { blank } else { named("Walnut") }
      if interruption == :dialog or is_dropped { tab.press("escape") }
      tab.store(:unsent, "recipe", named("Walnut").to_json())
      tab.tap("Show the whole graph")
      expect_drag_to_work(tab)
      tab.tap("Undo")
    }
  }
}
