// Bypassing a box and bringing it back, on the page.
import test_tabs { BrowserTab, TestColor, css, wait }
import ./examples { named }
import ./graph/edits { finish, put }
import ./graph/graph { Graph }
import ./graph/node { Inlet }
import ./graph/recipe { Recipe }
import ./painter { paint_once }
import ./png_reader { decode }
import ./steps {
  choose_example, drop_file, enter, healed, mark, open_example, open_page, open_row, save_png,
  saved_recipe, select, thumbnail, verdict, work_done,
}
import ./texture/blend { Blend }
import ./texture/noise { Noise }
import ./texture/op { Op }
import ./texture/transform { Transform }

with test_tabs

fn press_b(tab: BrowserTab) {
  tab.press("b")
  wait(1s)
}

fn bypassed(tab: BrowserTab) -> List<Text> { tab.texts(css(".box:has(.tag) .name")) }

fn pixels(recipe: Recipe) -> List<u8> { paint_once(recipe.graph.nodes, recipe.seed, 256).rgba }

test "B takes the healing away again, and two Undos give the example exactly" {
  set_time_limit(120s)
  tab = open_example("Dunes with a seam")
  tab.click("Heal it")
  expect verdict(tab) == healed
  press_b(tab)
  expect verdict(tab) == "Stripes 1 breaks the guarantee." and bypassed(tab) == ["Heal edges 6"]
  for _ in 0..2 { tab.click("Undo") }
  expect saved_recipe(tab) == named("Dunes with a seam")
}

test "Walnut's Blend is bypassed, edited, saved, opened and switched back on" {
  set_time_limit(240s)
  tab = open_example("Walnut")
  select(tab, 4)
  tab.click("Bypass")
  wait(1s)
  expect work_done(tab) == "Redrew 3 of 6 boxes" and thumbnail(tab, 4) == thumbnail(tab, 2)
  expect tab.texts(css("#box-4.bypassed .tag")) == ["Bypassed"]
  expect tab.attribute(css(".wire.unused"), "d") == "M 312 284 C 348 284 332 188 368 188"
  select(tab, 3)
  enter(tab, "Roughness, exactly", "40")
  expect work_done(tab) == "Redrew 1 of 6 boxes"
  select(tab, 4)
  enter(tab, "Amount, exactly", "30")
  expect work_done(tab) == "Redrew 0 of 6 boxes"

  var rewired = named("Walnut")
  rewired.graph.connect(2, Inlet { node: 5, socket: 0 })
  file = save_png(tab).body
  expect decode(file).rgba == pixels(rewired)

  choose_example(tab, "New texture")
  drop_file(tab, "saved.png", file)
  select(tab, 4)
  expect bypassed(tab) == ["Blend 4"] and tab.is_checked("Bypass")
  tab.click("Bypass")

  var nodes = named("Walnut").graph.nodes
  for edit node in nodes {
    if node.id == 3 {
      node.op = :noise(Noise { columns: 70, rows: 3, layers: 3, roughness: 40 })
    }

    if node.id == 4 { node.op = :blend(Blend { amount: 30 }) }
  }

  expect decode(save_png(tab).body).rgba == pixels(Recipe { ..rewired, graph: Graph.of(nodes) })
}

test "a bypassed Blur isn't a step, and a bypassed Levels with no input leaves a mask empty" {
  set_time_limit(120s)
  var graph = Graph()
  tilt = Op.transform(Transform { angle: 30 })
  noise = put(edit graph, Op(:noise))
  base = put(edit graph, tilt, [put(edit graph, Op(:blur), [noise])])
  finish(edit graph, put(edit graph, Op(:blend), [base, put(edit graph, tilt, [noise])]))
  var without_mask = copy graph
  graph.connect(put(edit graph, Op(:levels)), Inlet { node: 5, socket: 2 })
  tab = open_row(graph)
  expect verdict(tab) == "Transform 4 breaks the guarantee."
  select(tab, 2)
  press_b(tab)
  expect verdict(tab) == "Transform 3 breaks the guarantee."
  select(tab, 6)
  press_b(tab)
  expect thumbnail(tab, 6) == TestColor { r: 128, g: 128, b: 128, a: 255 }
  expect mark(tab, 6) == "Repeats cleanly"
  without_mask.remove(2)
  expect decode(save_png(tab).body).rgba == paint_once(without_mask.nodes, 1, 256).rgba
}

test "a bypassed box isn't offered for mending, and with no input it makes no tile" {
  set_time_limit(120s)
  var graph = Graph()
  finish(edit graph, put(edit graph, :transform(Transform { angle: 30 })))
  tab = open_row(graph)
  select(tab, 1)
  expect tab.is_visible("Mend this box") and tab.count(css(".culprit")) == 1
  press_b(tab)
  expect not tab.is_visible("Mend this box") and tab.count(css(".culprit")) == 0
  expect verdict(tab) == "There's no tile yet."
}

fn written_with_bypass(recipe: Recipe, id: Int) -> Text {
  recipe.to_json().replace("\"id\":{id},", "\"id\":{id},\"bypass\":\"on\",")
}

test "a box of another kind has no switch, and neither B nor a file can bypass it" {
  set_time_limit(120s)
  (tab, walnut) = (open_example("Walnut"), named("Walnut"))

  // This clears the history, in which opening the example was a step.
  tab.reload()
  select(tab, 5)
  expect not tab.is_visible("Bypass")
  tab.press("b")
  expect tab.is_visible("This box can't be bypassed.") and tab.is_disabled("Undo")

  drop_file(tab, "5.json", written_with_bypass(walnut, 5))
  expect tab.is_visible("5.json isn't a recipe that this page can read.")
  expect saved_recipe(tab) == walnut
  drop_file(tab, "4.json", written_with_bypass(walnut, 4))
  expect bypassed(tab) == ["Blend 4"]
}

test "a bypass lasts through a duplicate, a reload and another tab, and each switch is one step" {
  set_time_limit(240s)
  (first, second) = (open_example("Walnut"), open_page())
  select(first, 2)
  first.focus("Bypass")
  for key in ["space", "b", "b", "ctrl+z", "ctrl+z", "d"] { first.press(key) }
  wait(1s)
  expect bypassed(second) == ["Bands 2", "Bands 6"]
  first.reload()
  expect bypassed(first) == ["Bands 2", "Bands 6"]
}
