// Fingers on the board.
import test_tabs { BrowserTab, css, role, wait }
import ./examples { blank, named }
import ./graph/node { Node }
import ./layout { Place, box_height, box_width, places_along }
import ./steps {
  kept_recipe, middle_of, open_on_touch_screen, put_down, saved_recipe, selected, slide, tap_at,
  tap_wire,
}

with test_tabs

test "on a phone, a tap on each of Walnut's wires opens that wire's menu, and selects nothing" {
  set_time_limit(120s)
  tab = open_on_touch_screen(example: "Walnut")
  for index, (from, to, socket) in [(1, 2, 0), (2, 4, 0), (3, 4, 1), (4, 5, 0), (5, 0, 0)] {
    tap_wire(tab, from, to, socket)
    expect tab.count(role(:menu)) == 1 and tab.count(css(".wire:nth-child({index + 1}).lit")) == 1
    tab.press("escape")
    expect selected(tab) == ""
  }

  tap_wire(tab, 4, 5, 0)
  tab.tap(role(:menuitem, "Blur"))
  expect selected(tab) == "Blur 6"
  graph = saved_recipe(tab).graph
  expect graph.get(6)?.inputs[0] == 4 and graph.get(5)?.inputs[0] == 6
}

test "on a phone, a tap selects a box and a finger drags a wire, even at the smallest zoom" {
  set_time_limit(120s)
  tab = open_on_touch_screen(example: "Walnut")
  for _ in 0..each(0, 5) { tab.tap("Zoom out") }
  tap_at(tab, middle_of(tab, "#box-2 .thumbnail"))
  expect selected(tab) == "Bands 2" and tab.count(role(:menu)) == 0
  put_down(tab, middle_of(tab, "#outlet-3"))
  slide(tab, middle_of(tab, "#inlet-0-0"))
  tab.finger_up()
  expect saved_recipe(tab).graph.get(0)?.inputs[0] == 3
}

fn is_near(a: Place, b: Place, by_at_most: Int) -> Bool {
  (a.x - b.x).pow(2) + (a.y - b.y).pow(2) <= by_at_most.pow(2)
}

fn is_clear_of(node: Node, at: Place) -> Bool {
  sockets = node.inlets().map(it => layout.inlet(node, it.socket)) + [layout.outlet(node)]
  not (-2 <= at.x - node.x <= box_width + 2 and -2 <= at.y - node.y <= box_height + 2)
    and not sockets.any(socket => is_near(socket, at, 11))
}

test "at any zoom, a tap opens the menu of the wire that it's on, or selects the box that it's on" {
  set_time_limit(300s)
  (example, width, height, zooms_out) =
    each(("Cobblestones", 390, 844, 0), ("Walnut", 390, 844, 5), ("Walnut", 1024, 768, 0))
  tab = open_on_touch_screen(example: example, width: width, height: height)
  for _ in 0..zooms_out { tab.tap("Zoom out") }
  nodes = named(example).graph.nodes

  // Box 1 is at the board's origin.
  origin = tab.bounding_box(css("#box-1"))
  scale = origin.width / F64(box_width)
  for (_, curve) in layout.wires(nodes) {
    clear = places_along(curve.path()).filter(at => nodes.all(node => is_clear_of(node, at)))
    for at in [clear[0], clear[clear.size / 2], clear[clear.size - 1]] {
      tap_at(tab, (origin.x + F64(at.x) * scale, origin.y + F64(at.y) * scale))
      expect tab.count(role(:menu)) == 1

      // Where two wires cross, either will do.
      lit = tab.attribute(css(".wire.lit"), "d") else panic("a wire has a path")
      expect places_along(lit).any(place => is_near(place, at, 3))
      tab.press("escape")
      expect selected(tab) == ""
      wait(1s)
    }
  }

  for node in nodes {
    for (x, y) in [(4, 40), (64, 92), (124, 140)] {
      tap_at(tab, (origin.x + F64(node.x + x) * scale, origin.y + F64(node.y + y) * scale))
      expect selected(tab) == node.name() and tab.count(role(:menu)) == 0
      wait(1s)
    }
  }
}

// Drags Bands 2 down, and expects that it alone moves.
fn expect_drag_to_work(tab: BrowserTab) {
  var wanted = tab.bounding_boxes(css(".box"))
  wanted[2].y += 30.0
  (x, y) = middle_of(tab, "#box-2")
  put_down(tab, (x, y))
  slide(tab, (x, y + 30.0))
  tab.finger_up()
  wait(1s)
  for id, box in tab.bounding_boxes(css(".box")) {
    if id == 2 {
      expect (box.x - wanted[id].x).abs() < 2.0 and (box.y - wanted[id].y).abs() < 2.0
    } else {
      expect box == wanted[id]
    }
  }
}

fn expect_pinch_to_work(tab: BrowserTab) {
  before = tab.bounding_box(css("#box-2")).width
  (x, y) = middle_of(tab, "#board")
  put_down(tab, (x - 40.0, y))
  put_down(tab, (x + 40.0, y), finger: 2)
  slide(tab, (x + 120.0, y), finger: 2)
  for finger in [1, 2] { tab.finger_up(finger: finger) }
  expect (tab.bounding_box(css("#box-2")).width - 2.0 * before).abs() < 2.0
}

test "after a phone is turned with a finger on the board, a box can be dragged, and two fingers zoom" {
  set_time_limit(120s)
  tab = open_on_touch_screen(example: "Walnut")
  put_down(tab, (200.0, 420.0))
  tab.resize(844, 390)
  wait(1s)
  if each(true, false) { tab.finger_up() } else { tab.cancel_touch() }
  expect_drag_to_work(tab)
  expect_pinch_to_work(tab)
}

type Interruption = turn_phone | turn_tablet | dialog | other_tab

test "whatever interrupts whatever a finger holds, nothing changes and the next drag works" {
  set_time_limit(300s)
  interruption = each(Interruption.all)
  var size = if interruption == :turn_tablet { (1180, 820) } else { (390, 844) }
  tab = open_on_touch_screen(example: "Walnut", width: size.0, height: size.1)
  for held in ["#board", "#box-2", "#outlet-2", "#inlet-2-0"] {
    for is_canceled in [false, true] {
      tab.tap("Show the whole graph")
      board = tab.bounding_box(css("#board"))
      bare = (board.x + board.width / 2.0, board.y + 25.0)
      put_down(tab, if held == "#board" { (bare.0 - 40.0, bare.1) } else { middle_of(tab, held) })
      slide(tab, bare)
      match interruption {
        :turn_phone | :turn_tablet => {
          size = (size.1, size.0)
          tab.resize(size.0, size.1)
        }
        :dialog => tab.press("ctrl+s")
        :other_tab => tab.store(:unsent, "recipe", blank.to_json())
      }

      wait(1s)
      if is_canceled { tab.cancel_touch() } else { tab.finger_up() }

      // Another tab only takes the box away, so a new wire is still dropped, and offers boxes.
      is_dropped = interruption == :other_tab and held == "#outlet-2" and not is_canceled
      expect tab.count(css(".loose")) == 0 and (tab.count(role(:menu)) == 1) == is_dropped
      expect kept_recipe(tab) == if interruption == :other_tab { blank } else { named("Walnut") }
      if interruption == :dialog or is_dropped { tab.press("escape") }
      tab.store(:unsent, "recipe", named("Walnut").to_json())
      tab.tap("Show the whole graph")
      expect_drag_to_work(tab)
      tab.tap("Undo")
    }
  }
}
