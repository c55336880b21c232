import test_tabs { css }
import ../steps { open_example }

with test_tabs

test "the grid has as many tiles as it says, and their edges can be marked" {
  tab = open_example("Glazed tiles")
  tab.click("3×3")
  grid = css(".grid canvas")
  tile = tab.bounding_box(grid).width / 3.0

  // Each tile has a gold dot a quarter of the way in.
  for place in [0.25, 1.25, 2.25] {
    color = tab.color_at(grid, place * tile, place * tile)
    expect color.r > color.b + 40
  }

  tab.click("Mark the tiles' edges")
  expect tab.count(css(".edges path")) == 2
}

test "the tile fills the window at the size that's chosen" {
  tab = open_example("Glazed tiles")
  tab.click("Fill the window")
  tab.type("Tile size", "400")
  for x in [100.0, 500.0, 1300.0] {
    color = tab.color_at(css("dialog canvas"), x, 500.0)
    expect color.r > color.b + 40
  }

  tab.press("escape")
  expect tab.count(css("dialog")) == 0
}
