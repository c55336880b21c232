import ./edits { Edit, built_by }

test "a recipe reads back, alone or from a tile" (
  name: Text,
  seed: RecipeSeed,
  changes: List<Edit>,
) {
  recipe = Recipe { name, seed, graph: built_by(changes) }
  expect from_file(recipe.to_json()) == recipe
  expect from_file(png.assemble(1, [], recipe.to_json())) == recipe
}

const noise = `{"id":1,"op":{"kind":"noise","rows":2}}`
const final_tile = `{"id":0,"op":{"kind":"output"},"inputs":[1,null,null]}`

fn is_readable(nodes: [Str]) -> Bool {
  from_file(`{"name":"","seed":1,"graph":{"nodes":[` + nodes.join(",") + "]}}") is not none
}

test "a recipe that breaks a rule isn't read" {
  expect is_readable([noise, final_tile])
  expect not is_readable([noise])
  expect not is_readable([final_tile])
  expect not is_readable([noise, noise, final_tile])
  expect not is_readable([noise.replace("2", "0"), final_tile])
  expect not is_readable([noise.replace("noise", "colorize"), final_tile])
  expect not is_readable([noise, final_tile.replace("[1", "[0")])
  expect not is_readable([
    noise,
    final_tile,
    `{"id":2,"op":{"kind":"blur"},"inputs":[0,null,null]}`,
  ])
}

test "a file is named after its recipe" {
  stems = ["Old wall", " ../Chêne: no. 2 ", "?"].map(
    name => Recipe { name, seed: 1, graph: Graph() }.file_stem()
  )
  expect stems == ["old-wall", "chêne-no-2", "texture"]
}
