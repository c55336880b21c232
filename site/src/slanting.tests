// Slanting the grain of Noise, on the page.
import crc
import test_tabs { BrowserTab, css, wait }
import ./examples { final_tile, named }
import ./painter { paint_once }
import ./png_reader { decode }
import ./steps {
  choose_example, drag, drop_file, enter, guaranteed, healed, mark, open_example, open_page,
  save_png, saved_recipe, select, verdict, work_done,
}

with test_tabs

fn set_slant(tab: BrowserTab, id: Int, typed: Str) {
  select(tab, id)
  enter(tab, "Slant, exactly", typed)
}

fn slants(tab: BrowserTab, ids: [Int]) -> List<Text> {
  ids.map(id => {
    select(tab, id)
    tab.value("Slant, exactly")
  })
}

fn open_plain_noise() -> BrowserTab {
  tab = open_example("New texture")
  drag(tab, "#outlet-1", "#box-0")
  select(tab, 1)
  tab
}

fn red_at(rgba: [u8], column: Int, row: Int) -> Int { rgba[4 * (256 * row + column)] }

fn four_shades(tab: BrowserTab) -> List<Int> {
  rgba = decode(save_png(tab).body).rgba
  [(40, 0), (100, 64), (20, 160), (200, 224)].map(((column, row)) => red_at(rgba, column, row))
}

test "Slant comes after Rows, starts at 0, and leans the noise either way" {
  set_time_limit(120s)
  tab = open_plain_noise()
  expect tab.texts(css(".control:has([type=range]) > span"))
    == ["Columns", "Rows", "Slant", "Layers", "Roughness", "Variation"]
  expect tab.has_text(css("#settings p"), "slant them")
  expect tab.value("Slant") == "0" and four_shades(tab) == [124, 86, 94, 91]
  for (slant, expected) in [("100", [124, 132, 139, 88]), ("-100", [123, 136, 119, 131])] {
    set_slant(tab, 1, slant)
    expect verdict(tab) == guaranteed
    for at, shade in four_shades(tab) { expect (shade - expected[at]).abs() <= 1 }
  }
}

// How much a tile changes over a step of one pixel down, and so many to the right.
fn change_along(rgba: [u8], across: Int) -> Int {
  var total = 0
  for row in 0..255 {
    for column in 1..255 {
      total += (red_at(rgba, column + across, row + 1) - red_at(rgba, column, row)).abs()
    }
  }

  total
}

test "Walnut's grain is slanted, which redraws only what's downstream, and is undone" {
  set_time_limit(120s)
  (tab, walnut) = (open_example("Walnut"), named("Walnut"))
  set_slant(tab, 1, "100")
  expect work_done(tab) == "Redrew 5 of 6 boxes"
  set_slant(tab, 3, "100")
  expect work_done(tab) == "Redrew 4 of 6 boxes" and verdict(tab) == guaranteed
  rgba = decode(save_png(tab).body).rgba
  expect 3 * change_along(rgba, 1) < min(change_along(rgba, 0), change_along(rgba, -1))
  for _ in 0..2 { tab.click("Undo") }
  expect decode(save_png(tab).body).rgba == paint_once(walnut.graph.nodes, walnut.seed, 256).rgba
}

test "a typed slant is brought within the limits, and reaches a duplicate, a reload and a tab" {
  set_time_limit(240s)
  (first, second) = (open_page(), open_page())
  set_slant(first, 8, "150")
  expect first.value("Slant, exactly") == "100" and work_done(first) == "Redrew 4 of 11 boxes"
  set_slant(first, 8, "-150")
  expect first.value("Slant, exactly") == "-100"
  first.click("Duplicate this box")
  first.reload()
  wait(1s)
  expect slants(first, [2, 8, 11]) == ["0", "-100", "-100"]
  second.click("Show the whole graph")
  expect slants(second, [2, 8, 11]) == ["0", "-100", "-100"]
}

test "a phone offers a keyboard with a minus sign for Slant, and still a keypad for Rows" {
  set_time_limit(120s)
  tab = open_page()
  select(tab, 8)
  expect tab.attribute("Slant, exactly", "inputmode") == "text"
  expect tab.attribute("Rows, exactly", "inputmode") == "numeric"
}

test "a slanted tile opens again with the same pixels, but not with a slant of 101" {
  set_time_limit(240s)
  tab = open_example("Walnut")
  for id in [1, 3] { set_slant(tab, id, "100") }
  file = save_png(tab).body
  choose_example(tab, "Leopard")
  drop_file(tab, "slanted", file)
  expect slants(tab, [1, 3]) == ["100", "100"] and decode(save_png(tab).body) == decode(file)

  slanted = saved_recipe(tab)
  drop_file(tab, "101.json", slanted.to_json().replace(`3,"slant":100`, `3,"slant":101`))
  expect tab.is_visible("101.json isn't a recipe that this page can read.")
  expect saved_recipe(tab) == slanted
}

// The page wrote this before Noise had a slant.
const old_marble: Text = `{"name":"Green marble","seed":21,"graph":{"nodes":[{"id":1,"op":{"kind":`
  + `"stripes","tenths_across":20,"tenths_down":10,"profile":"zigzag"},"inputs":[null,null,null],`
  + `"medium":"gray","variation":0,"x":0,"y":0},{"id":2,"op":{"kind":"noise","columns":3,"rows":3,`
  + `"layers":6,"roughness":58,"style":"clouds"},"inputs":[null,null,null],"medium":"gray",`
  + `"variation":0,"x":0,"y":192},{"id":3,"op":{"kind":"warp","amount":100,"angle":0,"style":`
  + `"swirl"},"inputs":[1,2,null],"medium":"gray","variation":0,"x":184,"y":96},{"id":4,"op":`
  + `{"kind":"warp","amount":70,"angle":120,"style":"swirl"},"inputs":[3,2,null],"medium":"gray",`
  + `"variation":0,"x":368,"y":192},{"id":5,"op":{"kind":"colorize","stops":[{"at":0,"color":`
  + `15919824},{"at":7,"color":7315594},{"at":30,"color":2053703},{"at":100,"color":665122}]},`
  + `"inputs":[4,null,null],"medium":"gray","variation":0,"x":552,"y":96},{"id":0,"op":{"kind":`
  + `"output"},"inputs":[5,null,null],"medium":"color","variation":0,"x":736,"y":96}]}}`

test "an older Green marble opens with a slant of 0, and with the pixels that it had" {
  set_time_limit(120s)
  tab = open_page()
  drop_file(tab, "marble.json", old_marble)
  expect slants(tab, [2]) == ["0"]
  expect crc.crc32(0, final_tile(saved_recipe(tab)).rgba()) == 2085242409
}

test "a slant that leaves a seam is named, and can be healed or mended" {
  set_time_limit(120s)
  tab = open_plain_noise()
  set_slant(tab, 1, "-70")
  expect verdict(tab) == "Noise 1 breaks the guarantee."
  expect mark(tab, 0) == "May have a seam from Noise 1"
  expect tab.texts(css(".verdict p"))
    == ["Its Slant (-70) isn't 0, 100 or -100, so its top and bottom edges may not meet."]
  tab.click("Heal it")
  expect verdict(tab) == healed and slants(tab, [1]) == ["-70"]
  tab.click("Undo")
  tab.click("Mend it")
  expect verdict(tab) == guaranteed and tab.value("Slant") == "-100"
}

test "the Slant slider doesn't move when it takes the guarantee away" {
  set_time_limit(120s)
  tab = open_plain_noise()
  tab.resize(each(1440, 390), 800)
  wait(1s)
  set_slant(tab, 1, "-100")
  before = tab.bounding_box("Slant")
  enter(tab, "Slant, exactly", "-99")
  expect tab.is_visible("Mend it") and tab.bounding_box("Slant") == before
}
