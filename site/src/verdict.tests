// What the page says of the final tile, in the preview and in the Save dialog.
import test_tabs { BrowserTab, css, wait }
import ./graph/edits { finish, put }
import ./graph/graph { Graph }
import ./graph/recipe { Recipe }
import ./png_reader { Decoded, decode }
import ./steps {
  choose_example, drag, drop_file, enter, guaranteed, healed, mark, open_example, open_page,
  open_recipe, open_row, save_png, save_warnings, select, verdict,
}
import ./texture/op { Op }
import ./texture/stripes { Stripes }
import ./texture/tone { Threshold }

with test_tabs

test "the page opens on a tile that's guaranteed" { expect verdict(open_page()) == guaranteed }

test "a tile with a seam has its first culprit named, and not the boxes that pass the seam on" {
  tab = open_example("Dunes with a seam")
  expect verdict(tab) == "Stripes 1 breaks the guarantee."
  expect tab.texts(css(".verdict p"))
    == ["It ends partway through a stripe, so its left and right edges may not meet."]
  tab.click("Mend it")
  expect verdict(tab) == guaranteed and tab.value("Across, exactly") == "2"
}

test "with nothing wired to the final tile, the Save dialog says so, and saves plain gray" {
  tab = open_example("New texture")
  expect tab.texts(css(".verdict p"))
    == ["Drag a wire from the socket on the right of any box to the final tile."]
  expect save_warnings(tab) == ["Nothing is wired to the final tile, so it's plain gray."]
  file = save_png(tab)
  expect file.name == "new-texture-256.png"
  gray = List.filled_by(256 * 256 * 4, at => if at % 4 == 3 { u8(255) } else { u8(128) })
  expect decode(file.body) == Decoded { side: 256, rgba: gray }
}

test "a twill of 7 threads is named in the preview and the Save dialog, and is mended to 8" {
  set_time_limit(120s)
  tab = open_example("New texture")
  tab.click("Add Weave")
  drag(tab, "#outlet-2", "#box-0")
  select(tab, 2)
  tab.click("twill")
  enter(tab, "Threads, exactly", "7")
  expect verdict(tab) == "Weave 2 breaks the guarantee."
  expect tab.texts(css(".verdict p"))
    == ["Its 7 threads aren't a multiple of the pattern's 4, so its opposite edges may not meet."]
  expect save_warnings(tab) == ["This tile may show a seam, because of Weave 2."]

  tab.click("Mend it")
  expect tab.value("Threads") == "8" and verdict(tab) == guaranteed and save_warnings(tab) == []
  expect tab.texts(css(".verdict p"))
    == ["No box leaves a seam that reaches the final tile, whatever the seed."]
}

const listed_backward = `{"name":"","seed":1,"graph":{"nodes":[`
  + `{"id":2,"op":{"kind":"gradient"},"y":192},`
  + `{"id":1,"op":{"kind":"stripes","tenths_across":45}},`
  + `{"id":3,"op":{"kind":"blend"},"inputs":[2,1,null],"x":184},`
  + `{"id":0,"op":{"kind":"output"},"inputs":[3,null,null],"x":368}]}}`

test "the same box is named however a recipe lists its boxes, and after one is moved" {
  tab = open_page()
  drop_file(tab, "backward.json", listed_backward)
  expect verdict(tab) == "Stripes 1 breaks the guarantee."
  drag(tab, "#box-3", "#board")
  expect verdict(tab) == "Stripes 1 breaks the guarantee."
}

// Opens these boxes in a row, with the last one wired to the final tile.
fn open_chain(first: Op, rest: [Op]) -> BrowserTab {
  var graph = Graph()
  var last = put(edit graph, first)
  for op in rest { last = put(edit graph, op, [last]) }
  finish(edit graph, last)
  open_row(graph)
}

// This tile is white at its left edge and black at its right.
fn open_hard_edge() -> BrowserTab {
  open_chain(Op(:gradient), [:threshold(Threshold { cutoff: 50, softness: 0 }), Op(:heal)])
}

const advice = "Heal edges hides a seam from Gradient 1. Look along the edges before you use it."

test "a tile with a hard line down its edge is called healed, until its seam is mended" {
  tab = open_hard_edge()
  expect verdict(tab) == healed
  expect tab.texts(css(".verdict p")) == [advice] and tab.count(css(".verdict button")) == 0
  expect [1, 2].all(id => mark(tab, id) == "May have a seam from Gradient 1")
  expect [3, 0].all(id => mark(tab, id) == "Healed seam from Gradient 1")
  select(tab, 3)
  expect tab.has_text(css("#settings"), "Healed seam from Gradient 1")

  select(tab, 1)
  tab.click("Mirrored")
  expect verdict(tab) == guaranteed and [1, 2, 3, 0].all(id => mark(tab, id) == "Repeats cleanly")
}

test "the Save dialog gives the same note, and saves as usual" {
  tab = open_hard_edge()
  expect save_warnings(tab) == ["{healed} {advice}"]
  expect save_png(tab).name == "row-256.png" and tab.downloads().size == 1
}

// The classes that color the preview's verdict, and then any warning in the Save dialog.
fn tones(tab: BrowserTab) -> List<Text> {
  tab.click("Save")
  found = [".verdict", "dialog"].map(place => {
    ["danger", "healed", "success", "warning"]
      .filter(tone => tab.count(css("{place} .alert.{tone}")) == 1)
      .join(" ")
  })

  tab.click("Cancel")
  found
}

test "each verdict has its color, in the preview and in the Save dialog" {
  set_time_limit(120s)
  tab = open_example("Dunes with a seam")
  expect tones(tab) == ["danger", "danger"]
  tab.click("Heal it")
  expect tones(tab) == ["healed", "healed"]
  choose_example(tab, "Walnut")
  expect tones(tab) == ["success", ""]
  choose_example(tab, "New texture")
  expect tones(tab) == ["", "warning"]
}

test "a healed box has a mark of its own, and its wire stays solid" {
  tab = open_hard_edge()
  expect tab.count(css(".mark.healed")) == 2 and tab.count(css(".mark.seamed")) == 2
  expect tab.count(css(".wire")) == 3 and tab.count(css(".wire.seamed")) == 2
}

test "a seam that shows is named ahead of an earlier one that's healed" {
  var graph = Graph()
  stripes = put(edit graph, :stripes(Stripes { tenths_across: 15 }))
  gradient = put(edit graph, Op(:gradient))
  base = put(edit graph, Op(:heal), [stripes])
  finish(edit graph, put(edit graph, Op(:blend), [base, gradient]))
  tab = open_recipe(Recipe { name: "Both", seed: 1, graph })
  expect verdict(tab) == "Gradient 2 breaks the guarantee."
  tab.click("Mend it")
  expect verdict(tab) == healed and tab.has_text(css(".verdict p"), "a seam from Stripes 1.")
}

test "a slider doesn't move when it takes a tile from guaranteed to healed" {
  tab = open_chain(Op(:stripes), [Op(:heal)])
  tab.resize(each(1440, 390), 800)
  wait(1s)
  select(tab, 1)
  before = tab.bounding_box(css("#settings"))
  expect verdict(tab) == guaranteed
  enter(tab, "Across, exactly", "1.5")
  expect verdict(tab) == healed and tab.bounding_box(css("#settings")) == before
}

test "nor does it move when it takes a tile from guaranteed to one that can be mended or healed" {
  set_time_limit(120s)
  tab = open_chain(Op(:stripes), [])
  tab.resize(each(1440, 390), 800)
  wait(1s)
  select(tab, 1)
  before = tab.bounding_box(css("#settings"))
  enter(tab, "Across, exactly", "1.5")
  expect tab.is_visible("Heal it") and tab.bounding_box(css("#settings")) == before
}
