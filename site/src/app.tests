import test_tabs { css, wait }
import ./steps { open_example, open_page }

with test_tabs

test "the page fits a phone, with the whole graph in view" {
  tab = open_page()
  tab.resize(390, 800)
  wait(1s)
  last = tab.bounding_box(css("#box-0"))
  expect not tab.overflows_horizontally(css("html")) and last.x + last.width < 390.0
}

test "nothing panics when controls are used at random" {
  set_time_limit(180s)
  open_example("New texture").run_random_steps(80)
}
