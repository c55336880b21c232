// What a press on the board means, from the pointer going down to the click that may follow.
//
// The browser hands each press to an element, and is generous about it: a socket's element is
// larger than it looks, and a finger goes to a box that's only near. That makes small things easy
// to grab, so its choice stands, unless another box or a tapped wire shows right under the pointer.
import browser
import extra/gestures
import ../hits { Part }
import ./camera
import ./dragging
import ./editor
import ./pointing
import ./typing

// A tap on the board waits for its click, which could otherwise land on the menu that it opens.
type Gesture = pan | drag | tap(PointerEvent)

data Meaning {
  part: Part? = none,  // This is none for the board itself.
  gesture: Gesture = :pan,
  // The focus selects a box, so it can't be left to the browser if that chose the wrong one.
  takes_focus: Bool = false,
}

var pointers = gestures.Pointers.new()
var meaning = Meaning {}

// The browser's choice, until the press reaches the board.
var handed: Part? = none

// What a press means as it goes down.
fn meaning_of_press(event: PointerEvent, chosen: Part?) -> Meaning {
  given = chosen else return Meaning {}
  part = if part_under(event) is some(seen) and seen.node() != given.node() { seen } else { given }

  // The middle button always pans, and a second finger turns any drag into a pinch.
  is_drag = event.button == 0 and @pointers.count() == 1
  Meaning { part, gesture: if is_drag { :drag } else { :pan }, takes_focus: part != given }
}

// What it means after all, if it's lifted without having gone anywhere.
fn meaning_of_tap(event: PointerEvent) -> Meaning {
  is_for_board = @meaning.gesture is not :drag
    or (event.touch and part_under(event) is none and pointing.wire_under(event) is not none)
  if is_for_board { Meaning { gesture: :tap(event), takes_focus: true } } else { @meaning }
}

fn part_under(event: PointerEvent) -> Part? {
  hits.part_at(dragging.stack(), camera.place_at(event.x, event.y))
}

// The rest carries that out, in the order in which the events come.

// A socket hears of a press ahead of its box.
pub fn hand_to(part: Part) { @handed = @handed else part }

pub fn press(event: PointerEvent) {
  chosen = @handed.take()
  @meaning.takes_focus = false
  if event.button > 1 { return }
  typing.finish()
  pointing.follow(none)
  dragging.cancel()
  @pointers.press(event)
  @meaning = meaning_of_press(event, chosen)
  if @meaning.gesture is :drag and @meaning.part is some(held) {
    dragging.begin(held, camera.place_at(event.x, event.y))
  }
}

pub fn move(event: PointerEvent) {
  pointing.follow(if event.target_is_self and @pointers.count() == 0 { event } else { none })
  motion = @pointers.move(event) else return
  if @meaning.gesture is :drag {
    dragging.move_to(camera.place_at(event.x, event.y))
  } else {
    camera.follow(motion)
  }
}

pub fn lift(event: PointerEvent) {
  if @pointers.lift(event) {
    @meaning = meaning_of_tap(event)
    if @meaning.gesture is :tap(_) {
      dragging.cancel()
      editor.select(none)
    }
  }

  dragging.finish(is_on_board(event))
}

// The board hears a drag wherever it goes, even over the notices and buttons that cover it.
fn is_on_board(event: PointerEvent) -> Bool {
  document.element_from_point(event.client_x, event.client_y)?.closest("#board") is not none
}

// The browser moves the focus at `mousedown`. For a finger, that comes after it has lifted.
pub fn place_focus(event: PointerEvent) {
  if not @meaning.takes_focus { return }
  @meaning.takes_focus = false
  event.prevent_default()
  Window.focus(if @meaning.part is some(part) { "box-{part.node()}" } else { "board" })
}

pub fn finish_tap() {
  :tap(event) = @meaning.gesture else return
  @meaning = Meaning {}
  pointing.open_menu(event)
}

pub fn cancel(event: PointerEvent) {
  @pointers.cancel(event)
  dragging.cancel()
}

pub fn forget_pointers() { @pointers = gestures.Pointers.new() }
