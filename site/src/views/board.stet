// The board on which boxes are wired together.
import icons
import page
import extra/gestures
import ../graph/node { Node }
import ../layout
import ../state/adding
import ../state/camera
import ../state/dragging
import ../state/editor
import ../state/pictures
import ../state/pointing
import ../state/pressing
import ./icon_button { IconButton }
import ./node_box { NodeBox }
import ./palette { AddMenu, InsertMenu, Palette }

// Scrolling brings another place under a wire's loose end.
fn scroll(event: PointerEvent) {
  camera.follow(gestures.wheel(event))
  if dragging.is_wiring { dragging.move_to(camera.place_at(event.x, event.y)) }
}

// What's held is about to move out from under the pointer.
fn resize(rect: page.Rect) {
  dragging.cancel()
  camera.resize(rect)
}

pub view Board() {
  task follow_frame {
    // Turning a phone makes the board afresh, and this one won't hear the old one's fingers lift.
    pressing.forget_pointers()
    await page.watch_rect("#board", found => if found is some(rect) { resize(rect) })
  }

  (x, y, scale) = (camera.placement.x, camera.placement.y, camera.placement.scale)

  <section aria-label="Graph" on.keydown.escape={dragging.cancel()}>
    <Palette/>
    <div
      id="board"
      style.background-position="{x}px {y}px"
      style.background-size="{24.0 * scale}px {24.0 * scale}px"
      class.on-wire={pointing.lit_wire is not none}
      role="presentation"
      tabindex="-1"
      on.pointerdown={pressing.press(event)}
      on.pointermove={pressing.move(event)}
      on.pointerup={pressing.lift(event)}
      on.pointercancel={pressing.cancel(event)}
      on.mousedown={pressing.place_focus(event)}
      on.click={pressing.finish_tap()}
      on.pointerleave={pointing.follow(none)}
      on.contextmenu.prevent={
        if event.target_is_self { adding.make_offer(camera.place_at(event.x, event.y)) }
      }
      on.wheel.prevent={scroll(event)}
    >
      <div class="world" style.translate="{x}px {y}px" style.scale="{scale}">
        <Wires nodes={dragging.nodes}/>
        // In the order of their ids, boxes keep their places in the document as they're rewired.
        for node in dragging.nodes.sorted_by(it => it.id) {
          <NodeBox node={node}/>
        }
      </div>
    </div>
    <Legend/>
    <ZoomButtons/>
    if adding.offer is some(offer) { <AddMenu offer={offer}/> }
    if pointing.menu is some(menu) { <InsertMenu menu={menu}/> }
  </section>
}

view Wires(nodes: [Node]) {
  <svg class="wires" aria-hidden="true">
    for wire in layout.wires(nodes) {
      <path
        class="wire {wire.medium.name}"
        class.seamed={editor.verdicts.get(wire.from) is some(:seamed(_))}
        class.unused={not wire.is_in_use}
        class.lit={pointing.lit_wire == wire.to}
        d={wire.curve.path()}
      />
    }
    if dragging.loose_wire is some(path) { <path class="wire loose" d={path}/> }
  </svg>
}

view Legend() {
  <ul class="legend" aria-label="What the wires carry">
    <li class="gray">"Gray mask"</li>
    <li class="color">"Color picture"</li>
    <li class="seamed">"May have a seam"</li>
  </ul>
}

view ZoomButtons() {
  <div class="zoom">
    if pictures.effort is some(effort) {
      <span class="effort">
        "Redrew {effort.redrawn} of {effort.boxes.with_noun("box", "boxes")}"
      </span>
    }
    <IconButton label="Zoom out" icon={icons.minus} on.click={camera.zoom(0.8)}/>
    <IconButton label="Zoom in" icon={icons.plus} on.click={camera.zoom(1.25)}/>
    <IconButton label="Show the whole graph" icon={icons.scan} on.click={camera.fit()}/>
  </div>
}
