// Which part of the board is in view.
import page { Rect }
import extra/gestures { Motion, Placement }
import ../graph/node { board_limit }
import ../layout { Place }
import ./editor

const least_scale = 0.15
const most_scale = 2.5
const margin = 32.0

pub var placement = Placement {}
pub var frame = Rect { x: 0.0, y: 0.0, width: 800.0, height: 600.0 }

// Until someone pans or zooms, the whole graph is kept in view as the window changes.
var is_fitted = true

pub fn resize(rect: Rect) {
  @frame = rect
  if @is_fitted { fit() }
}

pub fn fit() {
  area = layout.bounds(editor.recipe.graph.nodes) else return
  (width, height) = (F64(area.width), F64(area.height))
  roomiest = min(@frame.width / (width + 2.0 * margin), @frame.height / (height + 2.0 * margin))
  scale = roomiest.clamp(least_scale, 1.2)
  @placement = Placement {
    x: (@frame.width - width * scale) / 2.0 - F64(area.x) * scale,
    y: (@frame.height - height * scale) / 2.0 - F64(area.y) * scale,
    scale,
  }

  @is_fitted = true
}

pub fn follow(motion: Motion) {
  @placement.follow(motion, min_scale: least_scale, max_scale: most_scale)
  @is_fitted = false
}

pub fn zoom(scale: F64) {
  follow(Motion { x: @frame.width / 2.0, y: @frame.height / 2.0, scale })
}

// The place on the board that's drawn at a point of its frame.
pub fn place_at(x: F64, y: F64) -> Place {
  (across, down) = @placement.point_under(x, y)
  Place {
    x: across.round().to_int_clamped(-board_limit, board_limit),
    y: down.round().to_int_clamped(-board_limit, board_limit),
  }
}
