// Saves tiles and recipes as files, and opens them again.
import browser
import worker
import widgets/toasts
import ../graph/recipe { Recipe }
import ../painter
import ../png
import ../texture/plane { Side }
import ./keeping/opening

// The largest tile that the page saves is well under this.
const largest_file = 32_000_000

// Returns whether it was saved.
pub fn save_tile(saved: Recipe, side: Side) -> Bool {
  (nodes, seed) = (saved.graph.nodes, saved.seed)
  lines = await worker.run(() => png.scanlines(side, painter.paint_once(nodes, seed, side).rgba))
    else return false

  stream = Blob([Uint8Array(lines)]).stream().pipe_through(CompressionStream(:deflate))
  compressed = (await Response(stream).array_buffer()).list()
  file = png.assemble(side, compressed, saved.to_json())
  Files.download(Files.from_bytes("{saved.file_stem()}-{side}.png", "image/png", file))
  true
}

pub fn save_recipe(saved: Recipe) {
  Files.download(Files.from_bytes("{saved.file_stem()}.json", "application/json", saved.to_json()))
}

// Work that the browser kept and this page can't read, which its owner may yet be able to rescue.
pub fn save_unread(text: [u8]) {
  Files.download(Files.from_bytes("unread-recipe.txt", "text/plain", text))
}

pub action open_file(file: File) {
  restart if running

  bytes = if Files.size(file) <= largest_file { await Files.read_bytes(file) else [] } else { [] }
  if recipe.from_file(bytes) is some(found) {
    opening.open(found)
  } else if png.is_png(bytes) {
    toasts.show("{Files.name(file)} has no recipe in it that this page can read.", kind: :error)
  } else {
    toasts.show("{Files.name(file)} isn't a recipe that this page can read.", kind: :error)
  }
}
