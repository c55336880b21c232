// Which part of the board is in view.
import page { Rect }
import extra/gestures { Motion, Placement }
import ../graph/node { Node, board_limit }
import ../layout { Place }
import ./editor

const least_scale = 0.15
const most_scale = 2.5
const margin = 32.0

pub var placement = Placement {}
pub var frame = Rect { x: 0.0, y: 0.0, width: 800.0, height: 600.0 }

// Until someone pans or zooms, the whole graph is kept in view as the window changes.
var is_fitted = true

pub fn resize(rect: Rect) {
  @frame = rect
  if @is_fitted { fit() }
}

pub fn fit() {
  area = layout.bounds(editor.recipe.graph.nodes) else return
  (width, height) = (F64(area.width), F64(area.height))
  roomiest = min(@frame.width / (width + 2.0 * margin), @frame.height / (height + 2.0 * margin))
  scale = roomiest.clamp(least_scale, 1.2)
  @placement = Placement {
    x: (@frame.width - width * scale) / 2.0 - F64(area.x) * scale,
    y: (@frame.height - height * scale) / 2.0 - F64(area.y) * scale,
    scale,
  }

  @is_fitted = true
}

// Unless someone has panned or zoomed, boxes that have been pushed out of view are shown again.
pub fn keep_fitted() {
  if @is_fitted and editor.recipe.graph.nodes.any(node => pan_to(node) != (0.0, 0.0)) { fit() }
}

pub fn follow(motion: Motion) {
  @placement.follow(motion, min_scale: least_scale, max_scale: most_scale)
  @is_fitted = false
}

pub fn zoom(scale: F64) {
  follow(Motion { x: @frame.width / 2.0, y: @frame.height / 2.0, scale })
}

// Pans as little as it takes to show all of a box.
pub fn bring_into_view(node: Node) {
  (dx, dy) = pan_to(node)
  if dx != 0.0 or dy != 0.0 { follow(Motion { x: 0.0, y: 0.0, dx, dy }) }
}

fn pan_to(node: Node) -> (F64, F64) {
  (left, top) = in_frame(Place { x: node.x, y: node.y })
  (right, bottom) = in_frame(Place { x: node.x + layout.box_width, y: node.y + layout.box_height })
  (nudge(left, right, @frame.width), nudge(top, bottom, @frame.height))
}

fn nudge(start: F64, end: F64, room: F64) -> F64 {
  if start < 0.0 { margin - start } else if end > room { room - margin - end } else { 0.0 }
}

pub fn in_window(place: Place) -> (F64, F64) {
  (x, y) = in_frame(place)
  (@frame.x + x, @frame.y + y)
}

fn in_frame(place: Place) -> (F64, F64) {
  (@placement.x + F64(place.x) * @placement.scale, @placement.y + F64(place.y) * @placement.scale)
}

// The place on the board that's drawn at a point of its frame.
pub fn place_at(x: F64, y: F64) -> Place {
  (across, down) = @placement.point_under(x, y)
  Place {
    x: across.round().to_int_clamped(-board_limit, board_limit),
    y: down.round().to_int_clamped(-board_limit, board_limit),
  }
}

// How much of the board this many pixels of the window cover.
pub fn span_of(pixels: F64) -> Int {
  (pixels / @placement.scale).ceil().to_int_clamped(0, board_limit)
}
