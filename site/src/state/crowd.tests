// Boxes that are close together, for the tests of pressing on them and dropping wires on them.
import random
import test_tabs { BoundingBox, BrowserTab, css }
import ../graph/graph { Graph }
import ../graph/node { Id, Node, final_id }
import ../graph/recipe { Recipe }
import ../steps { open_example, open_recipe, select }
import ../texture/op { Op }

pub fn open_walnut_moving(id: Id, keys: [Str]) -> BrowserTab {
  tab = open_example("Walnut")
  select(tab, id)
  for key in keys { tab.press(key) }
  tab
}

// A box or a socket, where the browser has drawn it. An outlet's socket is 0.
pub data Part { node: Id, socket: Int?, is_outlet: Bool = false, box: BoundingBox }

fn Part.middle(self) -> (F64, F64) { (@box.x + @box.width / 2.0, @box.y + @box.height / 2.0) }

// How many pixels a point is outside this, or inside it if that's negative. A socket's element is
// larger than it looks.
fn Part.distance(self, to: (F64, F64)) -> F64 {
  (x, y) = ((to.0 - @middle().0).abs(), (to.1 - @middle().1).abs())
  if @socket is not none { return (x * x + y * y).sqrt() - @box.width * 0.3 }
  max(x - @box.width / 2.0, y - @box.height / 2.0)
}

fn parts_of(tab: BrowserTab, node: Id) -> List<Part> {
  var parts: List<Part> = [Part { node, socket: none, box: tab.bounding_box(css("#box-{node}")) }]
  for socket, box in tab.bounding_boxes(css("#box-{node} .inlet")) {
    parts.push(Part { node, socket, box })
  }

  if node != final_id {
    parts.push(Part {
      node,
      socket: 0,
      is_outlet: true,
      box: tab.bounding_box(css("#outlet-{node}")),
    })
  }

  parts
}

// Six unwired boxes that touch or overlap. Box 2 is selected, and so is in front.
pub fn open_crowd(edit rng: random.Rng) -> BrowserTab {
  nodes = List.filled_by(6, id => {
    op = if id == final_id { Op(:output) } else { Op(:blend) }
    Node { id, op, x: id % 3 * 120 + rng.below(32), y: id / 3 * 110 + rng.below(80) }
  })

  tab = open_recipe(Recipe { name: "Crowd", seed: 1, graph: Graph.of(nodes) })
  tab.focus(css("#box-2"))
  tab
}

// Points all over a crowd, with the part that shows at each. This goes by where the browser has put
// things, and knows nothing of layout.stet.
pub fn sights(tab: BrowserTab, edit rng: random.Rng) -> List<((F64, F64), Part)> {
  parts = [0, 1, 3, 4, 5, 2].flat_map(id => parts_of(tab, id))
  var points = parts.map(part => part.middle())
  for part in parts {
    if part.socket is not none {
      (x, y) = part.middle()
      points.push((x + if part.is_outlet { 16.0 } else { -16.0 }, y + 16.0))
    } else {
      for across in [4.0, part.box.width - 4.0] {
        points.push((part.box.x + across, part.box.y + 10.0 + F64(rng.below(160))))
      }
    }
  }

  found = points.filter_map(point => {
    seen = try parts.last_where(part => part.distance(point) < 0.0)

    // Points at the very edge of something could go either way, as could sockets that overlap.
    others = parts.filter(part => part.node != seen.node)
    if others.any(it => it.distance(point).abs() < 1.5) { return none }
    if others.any(it => it.socket is not none and it.distance(point) < 5.0) { return none }
    (point, seen)
  })

  expect found.size >= 20
  found
}
