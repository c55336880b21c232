// Slow, plain answers about the board, for other tests to check against.

// Places all along a wire, worked out from the path that the page draws.
pub fn places_along(path: Str) -> List<Place> {
  numbers = path.words().list().filter_map(word => word.to_float())
  List.filled_by(201, step => {
    t = F64(step) / 200.0
    u = 1.0 - t
    weights = [u * u * u, 3.0 * u * u * t, 3.0 * u * t * t, t * t * t]
    var x = 0.0, y = 0.0
    for at, weight in weights {
      x += weight * numbers[2 * at]
      y += weight * numbers[2 * at + 1]
    }

    Place { x: x.round().to_int() else panic("finite"), y: y.round().to_int() else panic("finite") }
  })
}

pub fn covers_a_wire(node: Node, others: [Node]) -> Bool {
  wires(others).any(wire => {
    places_along(wire.curve.path()).any(at => {
      0 <= at.x - node.x <= box_width and 0 <= at.y - node.y <= box_height
    })
  })
}

pub fn overlap(a: Node, b: Node) -> Bool {
  (a.x - b.x).abs() < box_width and (a.y - b.y).abs() < box_height
}
