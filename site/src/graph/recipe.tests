import random
import ../texture/kind { Kind }
import ../texture/op { Op }
import ./edits { Edit, built_by }

test "a recipe reads back, alone or from a tile" (
  name: Text,
  seed: RecipeSeed,
  changes: List<Edit>,
) {
  recipe = Recipe { name, seed, graph: built_by(changes) }
  expect from_file(recipe.to_json()) == recipe
  expect from_file(png.assemble(1, [], recipe.to_json())) == recipe
}

const noise = `{"id":1,"op":{"kind":"noise","rows":2}}`
const final_tile = `{"id":0,"op":{"kind":"output"},"inputs":[1,null,null]}`

fn read_nodes(nodes: Str) -> Recipe? {
  from_file(`{"name":"","seed":1,"graph":{"nodes":[` + nodes + "]}}")
}

fn is_readable(nodes: [Str]) -> Bool { read_nodes(nodes.join(",")) is not none }

test "a recipe that breaks a rule isn't read" {
  expect is_readable([noise, final_tile])
  expect not is_readable([noise])
  expect not is_readable([final_tile])
  expect not is_readable([noise, noise, final_tile])
  expect not is_readable([noise.replace("2", "0"), final_tile])
  expect not is_readable([noise.replace("noise", "colorize"), final_tile])
  expect not is_readable([noise, final_tile.replace("[1", "[0")])
  expect not is_readable([
    noise,
    final_tile,
    `{"id":2,"op":{"kind":"blur"},"inputs":[0,null,null]}`,
  ])
}

test "a recipe may bypass just the kinds that have a switch" {
  bypassable = Kind.all.filter(kind => {
    op = json.encode(Op(kind))
    id = if kind == :output { 0 } else { 1 }
    others = if kind == :output { "" } else { `,{"id":0,"op":{"kind":"output"}}` }
    expect read_nodes("\{\"id\":{id},\"op\":{op}}{others}") is not none
    read_nodes("\{\"id\":{id},\"op\":{op},\"bypass\":\"on\"}{others}") is not none
  })

  expect bypassable
    == [:blur, :warp, :transform, :heal, :threshold, :levels, :bands, :blend, :light]
}

test "a recipe is the same whatever order its boxes are listed in" (changes: List<Edit>, seed: u8) {
  graph = built_by(changes)
  var nodes = graph.nodes.map(node => json.encode(node)), rng = random.new(seed)
  rng.shuffle(edit nodes)
  expect read_nodes(nodes.join(","))?.graph == graph
}

test "a recipe with a loop, or with far too many boxes, is refused at once" {
  blur = `{"id":1,"op":{"kind":"blur"},"inputs":[2,null,null]}`
  heal = `{"id":2,"op":{"kind":"heal"},"inputs":[1,null,null]}`
  expect not is_readable([blur, heal, final_tile])
  expect read_nodes("{blur},{heal},".repeat(20_000) + final_tile) is none
}

test "a recipe with a slant beyond the limits isn't read" {
  slants = ["-101", "-100", "37", "2.5", "100", "101"]
  expect slants.filter(slant => is_readable([
    noise.replace(`rows":2`, `slant":` + slant),
    final_tile,
  ])) == ["-100", "37", "100"]
}

test "a recipe that the first version saved is read, and is written back with only a slant of 0 added" {
  saved = `{"name":"New texture","seed":1,"graph":{"nodes":[{"id":0,"op":{"kind":"output"},`
    + `"inputs":[null,null,null],"medium":"gray","variation":0,"x":736,"y":0},{"id":1,"op":`
    + `{"kind":"noise","columns":4,"rows":4,"layers":4,"roughness":50,"style":"clouds"},`
    + `"inputs":[null,null,null],"medium":"gray","variation":0,"x":0,"y":0}]}}`
  expect from_file(saved)?.to_json() == saved.replace(`"rows":4,`, `"rows":4,"slant":0,`)
}

test "a file is named after its recipe" {
  stems = ["Old wall", " ../Chêne: no. 2 ", "?"].map(
    name => Recipe { name, seed: 1, graph: Graph() }.file_stem()
  )
  expect stems == ["old-wall", "chêne-no-2", "texture"]
}
