// What the page says of a tile whose seam is hidden by Heal edges.
import test_tabs { BrowserTab, css }
import ./graph/edits { finish, put }
import ./graph/graph { Graph }
import ./graph/recipe { Recipe }
import ./steps { guaranteed, healed, mark, open_recipe, select, verdict }
import ./texture/op { Op }
import ./texture/tone { Threshold }

with test_tabs

// Opens these boxes in a row, with the last one wired to the final tile.
fn open_chain(first: Op, rest: [Op]) -> BrowserTab {
  var graph = Graph()
  var last = put(edit graph, first)
  for op in rest { last = put(edit graph, op, [last]) }
  finish(edit graph, last)
  open_recipe(Recipe { name: "Chain", seed: 1, graph })
}

// This tile is white at its left edge and black at its right.
fn open_hard_edge() -> BrowserTab {
  open_chain(Op(:gradient), [:threshold(Threshold { cutoff: 50, softness: 0 }), Op(:heal)])
}

const advice = "Heal edges hides a seam from Gradient 1. Look along the edges before you use it."

test "a tile with a hard line down its edge is called healed, until its seam is mended" {
  tab = open_hard_edge()
  expect verdict(tab) == healed
  expect tab.texts(css(".verdict p")) == [advice] and tab.count(css(".verdict button")) == 0
  expect [1, 2].all(id => mark(tab, id) == "May have a seam from Gradient 1")
  expect [3, 0].all(id => mark(tab, id) == "Healed seam from Gradient 1")
  select(tab, 3)
  expect tab.has_text(css("#settings"), "Healed seam from Gradient 1")

  select(tab, 1)
  tab.click("Mirrored")
  expect verdict(tab) == guaranteed and [1, 2, 3, 0].all(id => mark(tab, id) == "Repeats cleanly")
}
