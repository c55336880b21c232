import test_tabs { css }
import ./graph/recipe
import ./painter { paint_once }
import ./png_reader { decode }
import ./steps {
  choose_box, click_wire, drag, enter, guaranteed, open_example, save_png, select, verdict,
}

with test_tabs

test "the steps in README.md make a plank, and save it" {
  set_time_limit(120s)
  tab = open_example("New texture")
  expect tab.texts(css(".box .name")) == ["Final tile", "Noise 1"]
  drag(tab, "#outlet-1", "#box-0")
  expect verdict(tab) == guaranteed

  select(tab, 1)
  enter(tab, "Rows, exactly", "1")
  enter(tab, "Roughness, exactly", "20")
  click_wire(tab, 1, 0, 0)
  choose_box(tab, "Bands")
  enter(tab, "Count, exactly", "12")
  click_wire(tab, 2, 0, 0)
  choose_box(tab, "Colorize")
  tab.type("Color 1", "#5a3418")
  tab.type("Color 2", "#c8925a")

  select(tab, 1)
  enter(tab, "Slant, exactly", "30")
  expect verdict(tab) == "Noise 1 breaks the guarantee."
  tab.click("Mend it")
  expect verdict(tab) == guaranteed

  tab.click("Save")
  expect tab.value("Size") == "1024"
  tab.click("Cancel")
  file = save_png(tab, side: 1024, name: "Plank")
  plank = recipe.from_file(file.body) else panic("the recipe should be inside")
  expect file.name == "plank-1024.png" and plank.graph.nodes.map(node => node.id) == [1, 2, 3, 0]
  expect decode(file.body).rgba == paint_once(plank.graph.nodes, plank.seed, 1024).rgba
}
