// Putting a box into a chain, on the page.
import test_tabs { css, role, wait }
import ./examples { named }
import ./graph/graph { Graph }
import ./graph/node { Node, final_id, most_nodes }
import ./graph/recipe { Recipe }
import ./layout { column_spacing, overlap }
import ./room { runs_right }
import ./steps {
  choose_box, click_wire, healed, inputs, mark, open_example, open_page, open_recipe, point_at_wire,
  saved_recipe, select, selected, thumbnail, verdict, work_done,
}
import ./texture/op { Op }

with test_tabs

const gray_filters: List<Text> = [
  "Blend", "Warp", "Blur", "Threshold", "Levels", "Bands", "Transform", "Heal edges",
]

test "Heal it puts Heal edges after the named box, tidily, in one step" {
  set_time_limit(120s)
  tab = open_example("Dunes with a seam")
  tab.click("Heal it")
  wait(1s)
  expect selected(tab) == "Heal edges 6" and work_done(tab) == "Redrew 5 of 7 boxes"
  expect verdict(tab) == healed and mark(tab, 0) == "Healed seam from Stripes 1"
  expect inputs(saved_recipe(tab), [6, 3]) == [[1, none, none], [6, 2, none]]
  graph = saved_recipe(tab).graph
  for node in graph.nodes {
    expect graph.nodes.all(other => other == node or not overlap(node, other))
    for input in node.inputs { expect runs_right(graph, input else continue, node.id) }
  }

  tab.click("Undo")
  expect saved_recipe(tab) == named("Dunes with a seam")
}

test "Insert after takes over every wire that leaves a box, and the final tile doesn't have it" {
  set_time_limit(120s)
  tab = open_page()
  select(tab, 2)
  tab.click("Insert after")
  expect tab.texts(role(:menuitem)) == gray_filters
  choose_box(tab, "Blur")
  expect selected(tab) == "Blur 11" and work_done(tab) == "Redrew 8 of 12 boxes"
  expect inputs(saved_recipe(tab), [11, 4, 5]) == [[2, none, none], [1, 11, none], [3, 11, none]]
  select(tab, 0)
  expect not tab.is_visible("Insert after")
}

test "each wired input has a button that inserts into its wire, and it works by keys alone" {
  set_time_limit(120s)
  tab = open_example("Walnut")
  tab.focus(css("#box-4"))
  expect tab.count(css(".inputs button")) == 2
  tab.focus("Top")
  for key in ["tab", "enter", "l", "enter"] { tab.press(key) }
  wait(1s)
  expect selected(tab) == "Levels 6" and tab.is_focused(css("#box-6"))
  expect inputs(saved_recipe(tab), [6, 4]) == [[3, none, none], [2, 6, none]]
}

test "a box that's inserted off the edge of the window is brought into view" {
  set_time_limit(120s)
  tab = open_example("Walnut")
  select(tab, 0)
  for _ in 0..3 { tab.click("Zoom in") }
  tab.click("Insert a box into the wire to Source")
  choose_box(tab, "Blur")
  (board, added) = (tab.bounding_box(css("#board")), tab.bounding_box(css("#box-6")))
  expect board.x <= added.x and added.x + added.width <= board.x + board.width
}

test "with 200 boxes, Heal it and the menus are refused, and nothing changes" {
  set_time_limit(240s)
  var nodes = List.filled_by(most_nodes, id => {
    Node { id, op: Op(:gradient), x: id % 20 * column_spacing, y: id / 20 * 192 }
  })

  nodes[final_id] = Node { id: final_id, op: :output, inputs: [1, none, none] }
  full = Recipe { name: "Full", seed: 1, graph: Graph.of(nodes) }
  tab = open_recipe(full)
  if each(true, false) {
    tab.click("Heal it")
  } else {
    tab.focus(css("#box-1"))
    tab.click("Insert after")
    choose_box(tab, "Colorize")
  }

  expect tab.is_visible("There's no room for more boxes in this recipe.")
  expect saved_recipe(tab) == full
}

test "a wire lights up under the pointer, and a click on it inserts into that wire alone" {
  set_time_limit(120s)
  tab = open_page()
  point_at_wire(tab, 2, 4, 1)
  expect tab.attribute(css(".wire.lit"), "d") == "M 128 284 C 164 284 148 205 184 205"
  tab.hover(css("#box-4 header"))
  expect tab.count(css(".wire.lit")) == 0

  click_wire(tab, 2, 4, 1)
  expect tab.texts(role(:menuitem)) == gray_filters
  choose_box(tab, "Blur")
  expect selected(tab) == "Blur 11" and work_done(tab) == "Redrew 5 of 12 boxes"
  expect inputs(saved_recipe(tab), [11, 4, 5]) == [[2, none, none], [1, 11, none], [3, 2, none]]
  tab.click("Undo")
  expect saved_recipe(tab) == named("Cobblestones")
}

test "a Grayscale in Walnut's last wire turns the tile gray, until it's deleted" {
  set_time_limit(120s)
  tab = open_example("Walnut")
  before = thumbnail(tab, 0)
  click_wire(tab, 5, 0, 0)
  expect tab.texts(role(:menuitem))
    == ["Blend", "Warp", "Blur", "Transform", "Heal edges", "Light", "Grayscale"]
  choose_box(tab, "Grayscale")
  expect thumbnail(tab, 0).r == thumbnail(tab, 0).b and tab.count(css("#inlet-0-0.gray")) == 1
  tab.press("delete")
  wait(1s)
  expect thumbnail(tab, 0) == before and tab.count(css("#inlet-0-0.color")) == 1
}

test "a wire's menu closes if another tab takes the wire away" {
  set_time_limit(120s)
  tab = open_page()
  click_wire(tab, 6, 10, 0)
  expect tab.count(role(:menu)) == 1
  tab.store(:unsent, "recipe", named("Walnut").to_json())
  wait(1s)
  expect tab.count(role(:menu)) == 0
}
