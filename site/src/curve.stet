// The shape of a wire, which is a cubic Bézier curve.
import ./layout { Area, Place }

pub type Curve { xs: Controls, ys: Controls }

// The two ends of a curve along one axis, with its two control points between them.
type Controls = [F64; 4]

// A wire leaves to the right and arrives from the left, even when it has to double back.
pub fn Curve.new(from: Place, to: Place) -> Curve {
  slack = max((to.x - from.x).abs() / 2, 36)
  Curve {
    xs: [F64(from.x), F64(from.x + slack), F64(to.x - slack), F64(to.x)],
    ys: [F64(from.y), F64(from.y), F64(to.y), F64(to.y)],
  }
}

pub fn Curve.path(self) -> Text {
  "M {@xs[0]} {@ys[0]} C {@xs[1]} {@ys[1]} {@xs[2]} {@ys[2]} {@xs[3]} {@ys[3]}"
}

// A curve stays within the bounds of its four points. So this halves it until those either miss
// the area or are less than a pixel apart.
pub fn Curve.crosses(self, area: Area) -> Bool {
  (left, right) = extent(@xs)
  (top, bottom) = extent(@ys)
  if right < F64(area.x) or left > F64(area.x + area.width) { return false }
  if bottom < F64(area.y) or top > F64(area.y + area.height) { return false }
  if right - left < 1.0 and bottom - top < 1.0 { return true }
  (xs, ys) = (halves(@xs), halves(@ys))
  Curve { xs: xs.0, ys: ys.0 }.crosses(area) or Curve { xs: xs.1, ys: ys.1 }.crosses(area)
}

fn extent(controls: Controls) -> (F64, F64) {
  [a, b, c, d] = controls
  (min(min(a, b), min(c, d)), max(max(a, b), max(c, d)))
}

fn halves(controls: Controls) -> (Controls, Controls) {
  [a, b, c, d] = controls
  middle = (a + 3.0 * b + 3.0 * c + d) / 8.0
  (
    [a, (a + b) / 2.0, (a + 2.0 * b + c) / 4.0, middle],
    [middle, (b + 2.0 * c + d) / 4.0, (c + d) / 2.0, d],
  )
}
