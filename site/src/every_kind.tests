// One recipe that uses every kind of box, which the examples don't.
import crc
import ./graph/edits { finish, put }
import ./graph/graph { Graph }
import ./graph/node { Id }
import ./graph/recipe { Recipe }
import ./painter { paint_once }
import ./texture/blend { Blend }
import ./texture/kind { Kind }
import ./texture/op { Op }
import ./texture/transform { Transform }

// Each gray box is blended with what came before, so that all of them show in the final tile.
pub fn every_kind() -> Recipe {
  var graph = Graph()
  noise = put(edit graph, Op(:noise))
  var last: Id = noise
  for kind in Kind.all {
    if kind is :noise | :colorize | :light | :grayscale | :blend | :output { continue }
    op = if kind == :transform { Op.transform(Transform { angle: 30 }) } else { Op(kind) }
    added = put(edit graph, op, [last, noise][..kind.sockets().size])
    last = put(edit graph, :blend(Blend { amount: 15 }), [last, added])
  }

  colored = put(edit graph, Op(:colorize), [last])
  finish(edit graph, put(edit graph, Op(:light), [colored, put(edit graph, :grayscale, [colored])]))
  Recipe { name: "Every kind", seed: 1, graph }
}

test "every kind of box gives the pixels that it always has" {
  recipe = every_kind()
  expect Kind.all.all(kind => recipe.graph.nodes.any(node => node.op.kind() == kind))
  expect crc.crc32(0, paint_once(recipe.graph.nodes, recipe.seed, 96).rgba) == 122511943
}
