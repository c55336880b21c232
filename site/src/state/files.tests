import test_tabs { css, wait }
import ../every_kind { every_kind }
import ../examples { examples }
import ../graph/graph { Graph }
import ../graph/node { Node, final_id, most_nodes }
import ../png_reader { Decoded, decode }
import ../steps {
  choose_example, drop_file, drop_recipe, earlier_textures, enter, open_by_button, open_example,
  open_page, open_recipe, save_json, save_png, save_warnings, thumbnail,
}
import ../texture/op { Op }

with test_tabs

test "a saved tile opens again as the same graph, with the same pixels" {
  tab = open_example("Walnut")
  enter(tab, "Seed", "345")
  before = thumbnail(tab, 0)
  saved = save_png(tab, name: "My desk")
  expect saved.name == "my-desk-256.png" and saved.body.be32(16) == 256

  choose_example(tab, "New texture")
  drop_file(tab, saved.name, saved.body)
  expect tab.value("Seed") == "345" and tab.count(css(".box")) == 6
  expect thumbnail(tab, 0) == before
}

test "a recipe can be saved alone, and a seam is mentioned first" {
  tab = open_example("Dunes with a seam")
  expect save_warnings(tab) == ["This tile may show a seam, because of Stripes 1."]
  saved = save_json(tab)
  expect saved.name == "dunes-with-a-seam.json"
  expect recipe.from_file(saved.body) == examples.last()
}

test "a name that's typed in the Save dialog is dropped by Cancel, and taken by saving" {
  set_time_limit(120s)
  tab = open_example("Walnut")
  tab.click("Save")
  tab.type("Name", "Desk")
  tab.click("Cancel")
  tab.click("Save")
  expect tab.value("Name") == "Walnut"
  tab.click("Cancel")

  expect save_json(tab, name: "Desk").name == "desk.json"
  choose_example(tab, "Leopard")
  expect earlier_textures(tab) == ["Desk, seed 12, 6 boxes"]
}

test "a file with no recipe is refused, and the work stays" {
  tab = open_page()
  drop_file(tab, "list.json", "[1, 2]")
  drop_file(tab, "photo.png", png.assemble(1, [], ""))
  expect tab.is_visible("list.json isn't a recipe that this page can read.")
  expect tab.is_visible("photo.png has no recipe in it that this page can read.")
  expect tab.count(css(".box")) == 11 and tab.is_disabled("Undo")
}

test "a save that's pressed twice makes one file, and one that's canceled makes none" {
  tab = open_example("New texture")
  for second_press in ["escape", "enter"] {
    tab.click("Save")
    tab.type("Size", "256 × 256 pixels")
    tab.press_in("Name", "enter")
    expect tab.is_visible("Drawing…")
    tab.press(second_press)
    wait(2s)
  }

  expect tab.downloads().size == 1 and tab.count(css("dialog")) == 0
}

test "a recipe that's dropped on the Save dialog is saved under its own name" {
  tab = open_page()
  tab.click("Save")
  drop_recipe(tab, examples[1], on: "dialog")
  tab.click("Recipe only")
  expect tab.downloads().map(file => file.name) == ["walnut.json"]
}

test "the Open button takes a recipe, and takes the same one again" {
  tab = open_page()
  for _ in 0..2 {
    enter(tab, "Seed", "500")
    open_by_button(tab, examples[1])
    expect tab.value("Seed") == "12"
  }
}

test "a saved tile's pixels follow the seed, and are the same each time" {
  tab = open_example("Walnut")
  pixels = ["5", "6", "5"].map(seed => {
    enter(tab, "Seed", seed)
    concat([save_png(tab).body.cut_bytes("IDAT").1 else []])
  })

  expect pixels[0] != pixels[1] and pixels[0] == pixels[2]
}

// The page draws as Wasm, and this test as native code, so those have to agree too.
test "each example's PNG decodes to the pixels of its final tile" {
  set_time_limit(120s)
  tab = open_page()
  for example in examples {
    choose_example(tab, example.name)
    drawn = painter.paint_once(example.graph.nodes, example.seed, 256)
    expect decode(save_png(tab).body) == Decoded { side: 256, rgba: drawn.rgba }
  }
}

test "every kind of box is saved right at each size that's offered" {
  set_time_limit(300s)
  saved = every_kind()
  tab = open_recipe(saved)
  for side in [256, 512, 1024, 2048] {
    drawn = painter.paint_once(saved.graph.nodes, saved.seed, side)
    expect decode(save_png(tab, side: side).body) == Decoded { side, rgba: drawn.rgba }
  }
}

// If every tile were kept, these would take 5 GB, which is more than Wasm has.
test "the largest graph is saved in color at the largest size" {
  set_time_limit(400s)
  var chain = List.filled_by(most_nodes, id => {
    Node {
      id,
      op: Op(:blend),
      inputs: [(id - 1).floor_mod(most_nodes), none, none],
      medium: :color,
    }
  })

  chain[final_id].op = :output
  chain[1] = Node { id: 1, op: Op(:colorize) }
  tab = open_recipe(Recipe { name: "Long", seed: 1, graph: Graph.of(chain) })
  expect decode(save_png(tab, side: 2048).body).side == 2048
}
