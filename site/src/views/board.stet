// The board on which boxes are wired together.
import browser
import icons
import page
import extra/gestures
import ../graph/node { Node }
import ../layout
import ../state/adding
import ../state/camera
import ../state/dragging { Grip }
import ../state/editor
import ../state/pictures
import ../state/pointing
import ../state/typing
import ./icon_button { IconButton }
import ./node_box { NodeBox }
import ./palette { AddMenu, InsertMenu, Palette }

var pointers = gestures.Pointers.new()
var is_panning = false

// A box notes here what was pressed, just before the press reaches the board.
var pressed: Grip? = none

// A tap on the bare board waits here for its click, which could otherwise land on a wire's menu.
var tap: PointerEvent? = none

// What should get the focus, if the browser has handed a press to the wrong box.
var meant: Text? = none

fn press(event: PointerEvent) {
  var grip = @pressed.take()
  @tap = none
  @meant = none
  if event.button > 1 { return }
  at = camera.place_at(event.x, event.y)

  // A socket's element is larger than it looks, and may lie over another box.
  if grip is some(given) and dragging.grip_at(at) is some(seen) and seen.node() != given.node() {
    grip = seen
    @meant = "box-{seen.node()}"
  }

  typing.finish()
  pointing.follow(none)
  @pointers.press(event)

  // A second finger turns any drag into a pinch.
  dragging.cancel()
  if grip is some(held) and event.button == 0 and @pointers.count() == 1 {
    dragging.begin(held, at)
  }

  @is_panning = not dragging.is_holding
}

fn move(event: PointerEvent) {
  pointing.follow(if event.target_is_self and @pointers.count() == 0 { event } else { none })
  motion = @pointers.move(event) else return
  if @is_panning {
    camera.follow(motion)
  } else {
    dragging.move_to(camera.place_at(event.x, event.y))
  }
}

fn lift(event: PointerEvent) {
  // The browser hands a touch to a box that's only near the finger. That helps with grabbing a
  // socket, but a tap may be meant for a wire.
  if @pointers.lift(event) and (@is_panning or (event.touch and pointing.is_on_bare_wire(event))) {
    @tap = event
    @meant = "board"
    dragging.cancel()
    editor.select(none)
  }

  dragging.finish(is_on_board(event))
}

// The focus selects a box, and moves at `mousedown`. For a finger, that comes after it has lifted.
fn redirect_focus(event: PointerEvent) {
  id = @meant.take() else return
  event.prevent_default()
  Window.focus(id)
}

// The board hears a drag wherever it goes, even over the notices and buttons that cover it.
fn is_on_board(event: PointerEvent) -> Bool {
  document.element_from_point(event.client_x, event.client_y)?.closest("#board") is not none
}

// Scrolling brings another place under a wire's loose end.
fn scroll(event: PointerEvent) {
  camera.follow(gestures.wheel(event))
  if dragging.is_wiring { dragging.move_to(camera.place_at(event.x, event.y)) }
}

// What's held is about to move out from under the pointer.
fn resize(rect: page.Rect) {
  dragging.cancel()
  camera.resize(rect)
}

pub view Board() {
  task follow_frame {
    // Turning a phone makes the board afresh, and this one won't hear the old one's fingers lift.
    @pointers = gestures.Pointers.new()
    await page.watch_rect("#board", found => if found is some(rect) { resize(rect) })
  }

  (x, y, scale) = (camera.placement.x, camera.placement.y, camera.placement.scale)

  <section aria-label="Graph" on.keydown.escape={dragging.cancel()}>
    <Palette/>
    <div
      id="board"
      style.background-position="{x}px {y}px"
      style.background-size="{24.0 * scale}px {24.0 * scale}px"
      class.on-wire={pointing.lit_wire is not none}
      role="presentation"
      tabindex="-1"
      on.pointerdown={press(event)}
      on.pointermove={move(event)}
      on.pointerup={lift(event)}
      on.mousedown={redirect_focus(event)}
      on.click={if @tap.take() is some(tap) { pointing.open_menu(tap) }}
      on.pointerleave={pointing.follow(none)}
      on.pointercancel={
        @pointers.cancel(event)
        dragging.cancel()
      }
      on.contextmenu.prevent={
        if event.target_is_self { adding.make_offer(camera.place_at(event.x, event.y)) }
      }
      on.wheel.prevent={scroll(event)}
    >
      <div class="world" style.translate="{x}px {y}px" style.scale="{scale}">
        <Wires nodes={dragging.nodes}/>
        // In the order of their ids, boxes keep their places in the document as they're rewired.
        for node in dragging.nodes.sorted_by(it => it.id) {
          <NodeBox node={node} on.grab={@pressed = @pressed else value}/>
        }
      </div>
    </div>
    <Legend/>
    <ZoomButtons/>
    if adding.offer is some(offer) { <AddMenu offer={offer}/> }
    if pointing.menu is some(menu) { <InsertMenu menu={menu}/> }
  </section>
}

view Wires(nodes: [Node]) {
  <svg class="wires" aria-hidden="true">
    for wire in layout.wires(nodes) {
      <path
        class="wire {wire.medium.name}"
        class.seamed={editor.verdicts.get(wire.from) is some(:seamed(_))}
        class.unused={not wire.is_in_use}
        class.lit={pointing.lit_wire == wire.to}
        d={wire.curve.path()}
      />
    }
    if dragging.loose_wire is some(path) { <path class="wire loose" d={path}/> }
  </svg>
}

view Legend() {
  <ul class="legend" aria-label="What the wires carry">
    <li class="gray">"Gray mask"</li>
    <li class="color">"Color picture"</li>
    <li class="seamed">"May have a seam"</li>
  </ul>
}

view ZoomButtons() {
  <div class="zoom">
    if pictures.effort is some(effort) {
      <span class="effort">
        "Redrew {effort.redrawn} of {effort.boxes.with_noun("box", "boxes")}"
      </span>
    }
    <IconButton label="Zoom out" icon={icons.minus} on.click={camera.zoom(0.8)}/>
    <IconButton label="Zoom in" icon={icons.plus} on.click={camera.zoom(1.25)}/>
    <IconButton label="Show the whole graph" icon={icons.scan} on.click={camera.fit()}/>
  </div>
}
