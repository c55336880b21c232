# Tiling Texture Nodes

A node editor that builds repeating textures, such as wood, cloth and stone, from noise, stripes,
warps and blends. Every box has a thumbnail, and says whether it's guaranteed to repeat cleanly. It
runs in the browser, with no server.

It's written in Stet, whose pages are experimental. It has only been tried in Chromium.

    stet run --watch    # serves the page, and needs Node 22.15 or later
    stet test           # runs the tests, most of the page's in Chromium
    stet prove          # proves the claims
    stet release        # writes the site to site/dist

## Using it

- Start from one of the **Examples**, or from *New texture* at the end of that menu.
- **Add boxes** from the row above the board, with a right click, or by dropping a new wire on the
  board. Click a box to change its settings.
- **Drag between sockets** to wire them, or choose a box's inputs in its settings. Round sockets
  carry gray masks, and diamonds carry color pictures.
- If the tile may have a seam, the preview **names the box responsible** and says why. *Mend it*
  changes that box to nearby settings that repeat. To keep its settings, put *Heal edges* after it.
- **Save** writes a PNG of up to 2048 pixels a side with the recipe inside it, or the recipe alone.
  Open either one, or drop it on the page, to go on editing. The browser also keeps your work.
- Press `?` for the keys.

## The rules

A proof here says nothing about a call that panics. That any settings can be drawn without a panic
is only tested.

**The same graph and seed always give the same pixels** (`graph/cache.stet`).
- Proved: at a given size, each box's tile is the same whatever edits came before.
- Tested: it equals a tile that's drawn with no cache, the examples' pixels don't change, and a
  recipe reads back from its file.
- Neither: that other browsers agree. They should, since drawing uses only whole numbers and a
  square root.

**An edit recomputes only the boxes downstream of it** (`graph/cache.stet`). Those glow for a
moment, and the corner of the board counts them.
- Proved: a box is redrawn only if it's new, if its own settings, seed, medium or wires have
  changed, or if a box that feeds it was redrawn.
- Tested: moving a box redraws nothing, and a new seed redraws only what depends on chance.

**When a tile loses its guarantee, the page names the first box responsible** (`graph/seams.stet`
and `texture/draw.stet`). Each box describes an endless picture, and its tile is one square of that.
It repeats cleanly if every other square is the same.
- Proved: if a box's settings are said to leave no seam and its inputs repeat, its picture is the
  same in every square, for a thousand tiles each way.
- Proved: the box that's blamed has settings that leave a seam, that seam reaches the tile along the
  wires, and no earlier box's does. If none is blamed, no seam reaches it.
- Proved: a mended box's own settings leave no seam.
- Those proofs take as given a table of which boxes pass a seam on, move it or hide it. Tested: that
  table, that *Heal edges* hides a seam, that a blur treats the edges like anywhere else, that noise
  and cell borders don't jump at an edge, and that the examples' verdicts match their pixels.

**Sockets tell gray from color, and wires never loop** (`graph/graph.stet`).
- Checked on every edit, and on every recipe that's read. It's proved that no graph gets round that
  check, and that a refused edit changes nothing.
- Tested: that good wires are accepted, and go where they were meant to.

All that the page draws, its gestures, undo and saving are only tested. That a saved PNG decodes to
the pixels of its thumbnail was checked by hand.

## What the brief left open

- The *first* box is the one with the fewest steps from the start of the graph, and then the one
  with the lowest number.
- The guarantee is cautious. It follows the wires and doesn't look at pixels, so a seam counts even
  if a blend lets none of it through.
- *Heal edges* restores the guarantee, unless a blur, warp, transform or light has already moved the
  seam off the edge.
- Blur, Warp, Transform, Heal edges, Blend and the final tile work on either gray or color, and
  change to suit their wires. An empty socket reads as mid gray, but a blend's mask reads as white.
- One seed drives every random box. Two boxes with the same *Variation* make the same choices, which
  is how the Cobblestones example gives each stone both a shape and a color.
- Thumbnails are drawn at 256 pixels, and the preview at 512 once the edits pause. A larger tile has
  finer grain. Cobblestones, the heaviest example, took 0.15 s to redraw in full and 10 s to save at
  2048. At that size each color box takes 25 MB, so a huge graph may need a smaller one.
- A recipe has at most 200 boxes. One that's written by hand may list them in any order.
- Tabs share one recipe, and a change in one clears the others' undo history.

## The code

In `site/src`, `texture/` draws one box, and `graph/` has the wiring, the verdicts and the cache.
Neither has vars or views. `painter.stet` runs them as Wasm in workers. `state/` has the page's
vars, and `views/` shows them. `saved/` records the recipe's format, so that a change can't strand
people's files.

The page uses Stet's look, icons, panes, gestures, undo, menus, dialogs, toasts, tooltips, shortcuts
and the file button of uploads. These parts were left:
- extra/zoomable is for a picture with edges. The board has none, so it uses extra/gestures.
- The drop zone and the queue of uploads. Nothing is sent, and the whole page takes a dropped file.
- widgets/tabs, since the preview and the settings have to be seen together.

This copy of Stet has no PNG library, so `png.stet` writes the little that's needed.
