import test_tabs { css }
import ../steps { mark, open_example, open_page, pan_from, thumbnail }

with test_tabs

test "every box shows its own picture, and says whether that repeats" {
  tab = open_example("Dunes with a seam")
  expect tab.texts(css(".box .name"))
    == ["Final tile", "Stripes 1", "Noise 2", "Warp 3", "Colorize 4", "Light 5"]
  marks = [1, 2, 5].map(id => mark(tab, id))
  expect marks
    == ["May have a seam from Stripes 1", "Repeats cleanly", "May have a seam from Stripes 1"]

  (mask, sand) = (thumbnail(tab, 3), thumbnail(tab, 4))
  expect mask.r == mask.b and mask.a == 255
  expect (sand.r - (0xc9 + (0xec - 0xc9) * mask.r / 255)).abs() <= 1
}

test "wires run from socket to socket, and those that carry a seam are marked" {
  tab = open_example("Dunes with a seam")
  expect tab.count(css(".wire")) == 6

  // The only clean wire is from Noise 2, at (0, 192), to the lower socket of Warp 3, at (184, 96).
  expect tab.attribute(css(".wire:not(.seamed)"), "d") == "M 128 284 C 164 284 148 205 184 205"
}

test "the board pans and zooms, and can show the whole graph again" {
  tab = open_page()
  before = tab.bounding_box(css("#box-1"))
  pan_from(tab, (400.0, 10.0), 60.0)
  expect (tab.bounding_box(css("#box-1")).x - before.x).round() == 60.0
  tab.click("Zoom in")
  expect (tab.bounding_box(css("#box-1")).width - before.width * 1.25).abs() < 0.5
  tab.click("Show the whole graph")
  expect tab.bounding_box(css("#box-1")) == before
}

test "zooming stops at 250% and at 15%, and F shows the graph as it was at first" {
  set_time_limit(120s)
  tab = open_example("Walnut")
  before = tab.bounding_box(css("#box-2"))
  for (button, presses, width) in [("Zoom in", 12, "320.0"), ("Zoom out", 20, "19.2")] {
    for _ in 0..presses { tab.click(button) }
    expect tab.bounding_box(css("#box-2")).width.to_fixed(1) == width
  }

  tab.press("f")
  expect tab.bounding_box(css("#box-2")) == before
}

test "each socket shows whether it's for gray or for color" {
  tab = open_example("Dunes with a seam")
  for socket in ["#outlet-4", "#inlet-5-0", "#outlet-5", "#inlet-0-0"] {
    expect tab.count(css("{socket}.color")) == 1
  }

  expect tab.count(css(".socket.color")) == 4 and tab.count(css(".socket.gray")) == 7
}
