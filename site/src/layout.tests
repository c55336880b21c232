import ./texture/op { Op }

// Places all along a wire, worked out from the path that the page draws.
pub fn places_along(path: Str) -> List<Place> {
  numbers = path.words().list().filter_map(word => word.to_float())
  List.filled_by(201, step => {
    t = F64(step) / 200.0
    u = 1.0 - t
    weights = [u * u * u, 3.0 * u * u * t, 3.0 * u * t * t, t * t * t]
    var x = 0.0, y = 0.0
    for at, weight in weights {
      x += weight * numbers[2 * at]
      y += weight * numbers[2 * at + 1]
    }

    Place { x: x.round().to_int() else panic("finite"), y: y.round().to_int() else panic("finite") }
  })
}

pub fn covers_a_wire(node: Node, others: [Node]) -> Bool {
  wires(others).any(((_, curve)) => {
    places_along(curve.path()).any(at => {
      0 <= at.x - node.x <= box_width and 0 <= at.y - node.y <= box_height
    })
  })
}

pub fn overlap(a: Node, b: Node) -> Bool {
  (a.x - b.x).abs() < box_width and (a.y - b.y).abs() < box_height
}

test "of two wires that are within reach, the nearer is picked" {
  nodes = [
    Node { id: 1, op: Op(:noise) },
    Node { id: 2, op: Op(:blend), inputs: [1, 1, none], x: 328 },
  ]

  // Halfway along, the wire to the base is at 75, and the wire to the top is at 92.
  picked = [60, 70, 80, 88, 105, 125].map(y => wire_at(nodes, Place { x: 228, y }, 16)?.socket)
  expect picked == [0, 0, 0, 1, 1, none]
}

test "a near miss goes to the nearest box, whichever is in front" {
  nodes = [Node { id: 1, op: Op(:blur) }, Node { id: 2, op: Op(:blur), x: 148 }]
  stack = stacked(nodes, each(1, 2))
  sought = each(End.all)
  picked = [-18, -17, 137, 139, 293, 294].map(x => target_at(stack, Place { x, y: 20 }, sought)?.id)
  expect picked == [none, 1, 1, 2, 2, none]
}
