import test_tabs { css }
import ../steps { drag, drop_file, guaranteed, open_example, open_page, verdict }

with test_tabs

test "the page opens on a tile that's guaranteed" { expect verdict(open_page()) == guaranteed }

test "a tile with a seam has its first culprit named, and not the boxes that pass the seam on" {
  tab = open_example("Dunes with a seam")
  expect verdict(tab) == "Stripes 1 breaks the guarantee."
  expect tab.texts(css(".verdict p"))
    == ["It ends partway through a stripe, so its left and right edges may not meet."]
  tab.click("Mend it")
  expect verdict(tab) == guaranteed and tab.value("Across, exactly") == "2"
}

const listed_backward = `{"name":"","seed":1,"graph":{"nodes":[`
  + `{"id":2,"op":{"kind":"gradient"},"y":192},`
  + `{"id":1,"op":{"kind":"stripes","tenths_across":45}},`
  + `{"id":3,"op":{"kind":"blend"},"inputs":[2,1,null],"x":184},`
  + `{"id":0,"op":{"kind":"output"},"inputs":[3,null,null],"x":368}]}}`

test "the same box is named however a recipe lists its boxes, and after one is moved" {
  tab = open_page()
  drop_file(tab, "backward.json", listed_backward)
  expect verdict(tab) == "Stripes 1 breaks the guarantee."
  drag(tab, "#box-3", "#board")
  expect verdict(tab) == "Stripes 1 breaks the guarantee."
}

test "the grid has as many tiles as it says, and their edges can be marked" {
  tab = open_example("Glazed tiles")
  tab.click("3×3")
  grid = css(".grid canvas")
  tile = tab.bounding_box(grid).width / 3.0

  // Each tile has a gold dot a quarter of the way in.
  for place in [0.25, 1.25, 2.25] {
    color = tab.color_at(grid, place * tile, place * tile)
    expect color.r > color.b + 40
  }

  tab.click("Mark the tiles' edges")
  expect tab.count(css(".edges path")) == 2
}

test "the tile fills the window at the size that's chosen" {
  tab = open_example("Glazed tiles")
  tab.click("Fill the window")
  tab.type("Tile size", "400")
  for x in [100.0, 500.0, 1300.0] {
    color = tab.color_at(css("dialog canvas"), x, 500.0)
    expect color.r > color.b + 40
  }

  tab.press("escape")
  expect tab.count(css("dialog")) == 0
}
