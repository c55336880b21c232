// Keeps a picture of every box, as the recipe changes.
import browser
import worker
import widgets/toasts
import ../examples { examples }
import ../graph/node { Id, final_id }
import ../painter { Picture }
import ./editor

const swatch_side = 96
const draft_side = 256
const sharp_side = 512

// A new stamp tells a canvas to show its image afresh.
pub data Shown { stamp: Int, image: ImageData }

// How much work the latest edit took.
pub data Effort { redrawn: Size, boxes: Size }

pub var drafts = Map<Id, Shown>()
pub var swatches = Map<Text, Shown>()  // These show the examples, by name.
pub var effort: Effort? = none
var sharp: Shown? = none
var stamp = 0

// The stamp of the draft that `sharp` is a larger version of.
var sharpened: Int? = none
live final_stamp = @drafts.get(final_id)?.stamp

pub live final_tile = if @sharpened == @final_stamp { @sharp } else { @drafts.get(final_id) }

// The recipe that the drafts show.
var drafted = editor.recipe

task keep_drafts {
  var helper = await worker.keep(() => painter.new_painter()) else return toasts.show(
    "Nothing can be drawn, since part of the page didn't load. Try reloading it.",
    kind: :error,
    duration: 0s,
  )

  loop {
    // Edits that come while the worker is busy are drawn together, the next time round.
    recipe = editor.recipe
    (nodes, seed) = (recipe.graph.nodes, recipe.seed)
    pictures = await helper.run((edit it) => painter.repaint(edit it, nodes, seed, draft_side))
    for picture in pictures { @drafts[picture.node] = shown(picture) }
    @drafts.retain((id, _) => recipe.graph.get(id) is not none)
    @effort = Effort { redrawn: pictures.size, boxes: nodes.size }
    @drafted = recipe
    await until editor.recipe != recipe
  }
}

// When the edits pause, a second worker draws the final tile larger, without holding up the drafts.
task keep_sharp {
  var helper = await worker.keep(() => painter.new_painter()) else return
  await until @final_stamp is not none
  loop {
    (recipe, wanted) = (@drafted, @final_stamp)
    await sleep(250ms)
    if recipe != @drafted { continue }
    (nodes, seed) = (recipe.graph.nodes, recipe.seed)
    picture = await helper.run((edit it) => painter.paint_final(edit it, nodes, seed, sharp_side))
    @sharp = shown(picture)
    @sharpened = wanted

    // An edit that's too fine to change the draft may still show at this size.
    await until @drafted != recipe or @final_stamp != wanted
  }
}

task draw_swatches {
  for example in examples {
    (nodes, seed) = (example.graph.nodes, example.seed)
    picture = await worker.run(() => painter.paint_once(nodes, seed, swatch_side)) else return
    @swatches[example.name] = shown(picture)
  }
}

fn shown(picture: Picture) -> Shown {
  @stamp += 1
  Shown { stamp: @stamp, image: ImageData(Uint8ClampedArray(picture.rgba), picture.side) }
}
