import ../texture/draw { Inputs, draw }
import ../texture/fixed { one }
import ../texture/kind { Kind }
import ../texture/plane { Plane }
import ../texture/tile { Tile }
import ../texture/op { Op }
import ../texture/stripes { Stripes }
import ../texture/transform { Transform }
import ./edits { Edit, built_by, feeds, finish, put, toggle_bypass }
import ./node { Inlet, final_id }

const uneven_stripes = Op.stripes(Stripes { tenths_across: 45 })
const tilt = Op.transform(Transform { angle: 30 })

fn verdict_on(graph: Graph, id: Id) -> Verdict {
  verdicts(graph).get(id) else panic("every node has a verdict")
}

fn blamed(graph: Graph, id: Id) -> Id? {
  if verdict_on(graph, id) is :seamed(culprit) { culprit.id } else { none }
}

fn healed_of(graph: Graph, id: Id) -> Id? {
  if verdict_on(graph, id) is :healed(culprit) { culprit.id } else { none }
}

test "of two nodes in a row that leave seams, the first is named" {
  var graph = Graph()
  stripes = put(edit graph, uneven_stripes)
  finish(edit graph, put(edit graph, tilt, [stripes]))
  expect blamed(graph, final_id) == stripes
}

test "of two branches, the one whose seam starts nearer the beginning is named" {
  var graph = Graph()
  noise = put(edit graph, Op(:noise))
  tilted = put(edit graph, tilt, [noise])
  stripes = put(edit graph, uneven_stripes)
  blend = put(edit graph, Op(:blend), [tilted, noise, stripes])
  expect [noise, tilted, blend].map(id => blamed(graph, id)) == [none, tilted, stripes]
}

test "of two nodes that are as near the beginning, the lower number is named, at either socket" {
  var graph = Graph()
  (stripes, gradient) = (put(edit graph, uneven_stripes), put(edit graph, Op(:gradient)))
  finish(edit graph, put(edit graph, Op(:blend), each([stripes, gradient], [gradient, stripes])))
  expect blamed(graph, final_id) == stripes
}

test "a seam that isn't wired to the final tile doesn't count against it" {
  var graph = Graph()
  _ = put(edit graph, uneven_stripes)
  finish(edit graph, put(edit graph, Op(:noise)))
  expect blamed(graph, final_id) is none
}

test "healing hides a seam at the edge, but not one that a warp has moved" {
  var graph = Graph()
  stripes = put(edit graph, uneven_stripes)
  healed = put(edit graph, Op(:heal), [stripes])
  warped = put(edit graph, Op(:warp), [stripes, healed])
  too_late = put(edit graph, Op(:heal), [warped])
  spoiled_again = put(edit graph, tilt, [healed])
  expect [healed, too_late, spoiled_again].map(id => blamed(graph, id))
    == [none, stripes, spoiled_again]
}

test "healing a guaranteed source leaves it guaranteed, whatever else is on the board" {
  var graph = Graph()
  noise = put(edit graph, Op(:noise))
  finish(edit graph, put(edit graph, Op(:heal), [noise]))
  _ = put(edit graph, Op(:gradient))
  expect verdict_on(graph, final_id) == :guaranteed
}

test "of two healed seams, the one with fewer steps is named, though its number is higher" {
  var graph = Graph()
  noise = put(edit graph, Op(:noise))
  tilted = put(edit graph, tilt, [noise])
  (base, mask) = (put(edit graph, Op(:heal), [tilted]), put(edit graph, Op(:heal)))
  blend = put(edit graph, Op(:blend), [base])
  graph = Graph.of(graph.nodes + [Node { id: 7, op: Op(:gradient) }])
  graph.connect(7, Inlet { node: mask, socket: 0 })
  graph.connect(mask, Inlet { node: blend, socket: 2 })
  finish(edit graph, blend)
  expect healed_of(graph, final_id) == 7 and healed_of(graph, base) == tilted
}

test "a blur after the healing leaves a tile healed, and one before it leaves a seam" {
  var graph = Graph()
  gradient = put(edit graph, Op(:gradient))
  healed = put(edit graph, Op(:heal), [gradient])
  finish(edit graph, put(edit graph, Op(:blur), [healed]))
  expect healed_of(graph, final_id) == gradient

  blurred = put(edit graph, Op(:blur), [gradient])
  finish(edit graph, put(edit graph, Op(:heal), [blurred]))
  expect blamed(graph, final_id) == gradient
}

test "whoever is blamed for a seam is upstream, and no seam comes into it" (changes: List<Edit>) {
  graph = built_by(changes)
  for node in graph.nodes {
    culprit = graph.get(blamed(graph, node.id) else continue) else panic("it's in the graph")
    expect feeds(graph, culprit.id, node.id)
    expect not culprit.inputs.any(input => input is some(id) and blamed(graph, id) is not none)
  }
}

test "a bypassed Blur no longer moves a seam out of the healing's reach" {
  var graph = Graph()
  gradient = put(edit graph, Op(:gradient))
  blur = put(edit graph, Op(:blur), [gradient])
  finish(edit graph, put(edit graph, Op(:heal), [blur]))
  expect blamed(graph, final_id) == gradient
  toggle_bypass(edit graph, blur)
  expect healed_of(graph, final_id) == gradient
}

test "a bypassed Warp ignores its guide's seam, and a bypassed Transform makes none" {
  var graph = Graph()
  tilted = put(edit graph, tilt, [put(edit graph, Op(:noise))])
  gradient = put(edit graph, Op(:gradient))
  warp = put(edit graph, Op(:warp), [tilted, gradient])
  finish(edit graph, warp)
  expect blamed(graph, final_id) == gradient
  toggle_bypass(edit graph, warp)
  expect blamed(graph, final_id) == tilted
  toggle_bypass(edit graph, tilted)
  expect graph.nodes.all(
    node => (verdict_on(graph, node.id) == :guaranteed) == (node.id != gradient)
  )
}

test "a bypassed node isn't a step, and nor is what feeds only its other sockets" {
  var graph = Graph()
  noise = put(edit graph, Op(:noise))
  between = put(edit graph, Op(each(Kind.blur, Kind.warp)), [noise])
  (base, top) = (put(edit graph, tilt, [between]), put(edit graph, tilt, [noise]))
  finish(edit graph, put(edit graph, Op(:blend), [base, top]))
  if graph.get(between)?.op is some(:warp(_)) {
    graph.connect(put(edit graph, Op(:blur), [noise]), Inlet { node: between, socket: 1 })
  }

  expect blamed(graph, final_id) == top
  toggle_bypass(edit graph, between)
  expect blamed(graph, final_id) == base
}

// Draws a kind of node from inputs that are flat but for their first column.
fn drawn_with_edge(kind: Kind, edge: Int) -> Plane {
  input =
    Tile(:gray, _ => Plane.shaded(32, point => if point.x < one / 32 { edge } else { one / 4 }))
  op = if kind == :transform { tilt } else { Op(kind) }
  draw(op, :gray, 0, 32, Inputs { first: input, second: input, third: input }).red.into_owned()
}

test "a kind is said to move a seam inside just when its inputs' edges affect other pixels" {
  kind = each(Kind.all)
  (dark, light) = (drawn_with_edge(kind, 0), drawn_with_edge(kind, one))
  spreads = 31.any_below(column => dark.pixel(column + 1, 9) != light.pixel(column + 1, 9))
  expect spreads == (handling(kind) == :moves_it_inside)
}
