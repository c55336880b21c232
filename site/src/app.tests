import test_tabs { css, wait }
import ./examples { blank, examples }
import ./graph/node { Node }
import ./steps { choose_box, drag, open_example, open_page, saved_recipe }
import ./texture/op { Op }

with test_tabs

test "the page fits a phone, with the whole graph in view" {
  tab = open_page()
  tab.resize(390, 800)
  wait(1s)
  last = tab.bounding_box(css("#box-0"))
  expect not tab.overflows_horizontally(css("html")) and last.x + last.width < 390.0
}

test "nothing panics when controls are used at random" {
  set_time_limit(180s)
  open_example("New texture").run_random_steps(80)
}

// Box 2 is a gray mask at first. In these it's missing, another gray mask and a color picture.
test "a menu or a dialog acts on the recipe as it is now, whatever another tab has made of it" {
  set_time_limit(240s)
  var colored = blank
  _ = colored.graph.add(Node { id: 0, op: Op(:colorize) })
  other = each(blank, examples[1], colored)
  tab = open_page()
  tab.click("Save")
  tab.store(:unsent, "recipe", other.to_json())
  tab.click("Recipe only")
  expect tab.downloads()[0].text() == other.to_json()

  tab.store(:unsent, "recipe", examples[0].to_json())
  drag(tab, "#outlet-2", "#board")
  tab.store(:unsent, "recipe", other.to_json())
  choose_box(tab, "Blur")
  added = saved_recipe(tab).graph.get(other.graph.nodes.size)
  expect added is some(blur) and blur.inputs[0] == other.graph.get(2)?.id
}
