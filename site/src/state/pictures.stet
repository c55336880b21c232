// Keeps a picture of every box, as the recipe changes.
import browser
import worker
import ../graph/node { Id }
import ../painter
import ./editor

const draft_side = 256

// A new stamp tells a canvas to show its image afresh.
pub data Shown { stamp: Int, image: ImageData }

pub var drafts = Map<Id, Shown>()
var stamp = 0

task keep_drafts {
  var helper = await worker.keep(() => painter.new_painter()) else return
  loop {
    // Edits that come while the worker is busy are drawn together, the next time round.
    recipe = editor.recipe
    (nodes, seed) = (recipe.graph.nodes, recipe.seed)
    for picture in await helper.run(
      (edit it) => painter.repaint(edit it, nodes, seed, draft_side)
    ) {
      @drafts[picture.node] = shown(picture)
    }

    await until editor.recipe != recipe
  }
}

fn shown(picture: painter.Picture) -> Shown {
  @stamp += 1
  Shown { stamp: @stamp, image: ImageData(Uint8ClampedArray(picture.rgba), picture.side) }
}
