import ./texture/op { Op }

test "of two wires that are within reach, the nearer is picked" {
  nodes = [
    Node { id: 1, op: Op(:noise) },
    Node { id: 2, op: Op(:blend), inputs: [1, 1, none], x: 328 },
  ]

  // Halfway along, the wire to the base is at 75, and the wire to the top is at 92.
  picked = [60, 70, 80, 88, 105, 125].map(y => wire_at(nodes, Place { x: 228, y }, 16)?.socket)
  expect picked == [0, 0, 0, 1, 1, none]
}

test "a near miss goes to the nearest box, whichever is in front" {
  nodes = [Node { id: 1, op: Op(:blur) }, Node { id: 2, op: Op(:blur), x: 148 }]
  stack = layout.stacked(nodes, each(1, 2))
  sought = each(End.all)
  picked = [-18, -17, 137, 139, 293, 294].map(x => target_at(stack, Place { x, y: 20 }, sought)?.id)
  expect picked == [none, 1, 1, 2, 2, none]
}

test "a socket is round where it could take a press from a neighbor, and square on its own box" {
  nodes = [Node { id: 1, op: Op(:blur) }, Node { id: 2, op: Op(:blur), x: 132 }]
  socket = Part.inlet(Inlet { node: 2, socket: 0 })

  // The socket's middle is at (132, 92), just to the right of the first box.
  places = [(124, 92), (124, 112), (130, 108), (149, 109), (150, 109)]
  expect places.map(((x, y)) => part_at(nodes, Place { x, y }))
    == [socket, Part.body(1), none, socket, Part.body(2)]
}
