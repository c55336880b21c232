# Tiling Texture Nodes

A node editor that builds repeating textures, such as wood, cloth and stone, from noise, stripes,
warps and blends. Every box has a thumbnail, and says whether it's guaranteed to repeat cleanly. It
runs in the browser, with no server.

It's written in Stet, whose pages are experimental. It has only been tried in Chromium.

    stet run --watch    # serves the page, and needs Node 22.15 or later
    stet test           # runs the tests, most of the page's in Chromium
    stet prove          # proves the claims
    stet release        # writes the site to site/dist

## Using it

- Start from one of the **Examples**, or from *New texture* in that menu.
- **Add boxes** from the row above the board, with a right click, or by dropping a new wire on the
  board. Click a box to change its settings.
- **Drag between sockets** to wire them, or choose a box's inputs in its settings. Round sockets
  carry gray masks, and diamonds carry color pictures.
- **Slant** the grain of Noise, from -100 to 100. The top edge stays, the bottom edge slides right
  by that percent of the tile's width, and what leaves one side comes back in at the other. Only 0,
  100 and -100 repeat cleanly. At any other Slant the bottom edge no longer meets the top.
- **Insert a box** into a wire by clicking or tapping it, or with the button beside that input in
  the settings. *Insert after* gives the new box all the wires that leave the selected one.
- **Bypass a box** with the switch in its settings or with `B`, to compare with and without it.
  That's for Blend, Warp, Blur, Threshold, Levels, Bands, Transform, Heal edges and Light.
- **Deleting a box closes the gap**, if what fed its first socket suits all that it fed.
- If the tile may have a seam, the preview **names the box responsible** and says why. *Mend it*
  changes that box to nearby settings that repeat. To keep its settings, *Heal it* puts *Heal edges*
  after it. The tile is then called **healed**, and not guaranteed, so look along its edges.
- **Save** writes a PNG of up to 2048 pixels a side with the recipe inside it, or the recipe alone.
  Open either one, or drop it on the page, to go on editing. The browser also keeps your work.
- If you open something over a texture of your own, yours is kept at the end of the Examples menu.
  The bin beside it there removes it, and so does the Delete key. If the browser has no room to keep
  it, the page asks first.
- Press `?` for the keys.

## The rules

Most of the proofs stop at the code that draws a recipe, gives its verdicts and edits it. That the
page hands that code the current recipe and shows its answers is only tested, as are its buttons,
gestures and undo, unless a rule here says more. A proof says nothing about code that panics or runs
out of memory, except where a rule here says so.

Each box describes an endless picture, and its tile is one square of that. The proofs about Slant
and about a box's edges are about the endless picture. Turning it into pixels is only tested.

**The same graph and seed always give the same pixels** (`painter.stet` and `graph/cache.stet`).
- Proved: whatever edits came before, each picture for a thumbnail, the preview or a save is just
  what drawing the graph afresh at that size would give. A thumbnail that isn't redrawn is still
  right.
- Tested: each box is handed the right settings and seed, the pixels of the examples and of a recipe
  with every kind of box don't change, and a recipe reads back from its file.
- Tested: the preview follows edits that are too fine to show in a thumbnail, and a color box whose
  inputs are all gray loses nothing by being drawn in gray.
- Tested: a saved PNG decodes to exactly the final tile's pixels, for each example and at each size.
  The page draws those as Wasm and the test as native code, so the two agree.
- Neither: that other browsers agree. They should, since drawing uses only whole numbers and a
  square root.

**Slanted Noise is the same noise, leaning** (`texture/noise.stet`).
- Proved: for any settings and seed, each line is that line at Slant 0, slid sideways by Slant's
  share of how far down it is. What leaves one side comes back in at the other.
- Tested: at Slant 0, every style and count of layers has the pixels that it had before there was a
  Slant. Slant lasts through saved files, reloads, other tabs and duplicates, and can be undone.
- Tested, for every Slant and style: Noise is named just when it jumps at an edge.

**An edit recomputes only the boxes downstream of it** (`painter.stet` and `graph/cache.stet`).
Those glow for a moment, and the corner of the board counts them.
- Proved: a box is redrawn only if it's new, if its own settings, seed, wires or bypass have
  changed, or if a box that feeds it was redrawn. So being moved is no cause, and nor is turning
  from gray to color to suit another box's wire. There's one drawing for each new thumbnail, and no
  more.
- Proved: a bypassed box's settings are no cause, and nor is anything at its other sockets.
- The larger preview has a cache of its own, to which a box is new until it feeds the final tile. A
  save draws afresh.
- Tested: an edit or a switch gives no such cause to a box that isn't downstream, and a new seed
  redraws only what depends on chance.

**When a tile loses its guarantee, the page names the first box responsible** (`graph/seams.stet`).
Each box has exactly one of three verdicts. The first box has the fewest steps from the start, and
then the lowest number, however the recipe listed them. The table is proved, but it takes two things
as given: which settings leave a seam, and which boxes pass one on, move it or hide it. The next rule
checks those. Bypassed boxes have a rule of their own below.

| Verdict | When | The box that's named |
|-|-|-|
| May have a seam | A seam reaches it along the wires | The first whose seam reaches it |
| Healed | No seam reaches it, but a box that feeds it, by any run of wires, has settings that leave one | The first such box |
| Guaranteed | Neither it nor any box that feeds it has such settings | None |

- Proved: a box whose own settings leave a seam is never called healed or guaranteed, and only *Heal
  edges* stops a seam.
- Proved: a mended box's own settings leave no seam, and only those that left one have changed. A
  count moves by less than one repeat of its pattern, an angle by at most 45° and a Slant by at most
  50. A Gradient becomes mirrored, and Stripes never lose their last stripe.
- Tested: a healed tile has the same note in the preview and the Save dialog, has no *Mend it*, and
  saves as usual. A healed box has a mark of its own, and its wires stay solid.
- Tested, for every count of rows and every stagger: one row of Bricks is guaranteed. An odd number
  of rows from 3 up is named at any stagger above 0. Out of caution that includes 100, where the
  joints line up again.

**A tile that's called guaranteed has no seam** (`texture/`). Only parts of this are proved. A tile
has no seam if every square of its endless picture is the same, and nothing jumps where they meet. A
pattern's own hard line doesn't count, even along an edge.
- Proved: if a box's settings are said to leave no seam, every square is the same, for a thousand
  tiles each way. That alone doesn't rule out a jump where they meet.
- Proved, about those jumps:
  - Each layer of Noise, before it's slanted, has no jump at the edges.
  - Cells has the same cell centers on both sides of an edge.
  - Dots and a mirrored Gradient are mirror images across each edge.
  - Warp, Transform and Light mix neighboring pixels across an edge with no jump.
  - Each pass of a Blur gives what blurring an endless row of copies would.
  - The outermost pixels in a thumbnail of *Heal edges* match those along its middle, to within one
    shade in 256.
- That a whole box has no such jump is only tested, on generated settings (`texture/edges.tests`).
  For Bricks, Stripes and Weave, that's the only check. Patterns are tested with their own hard lines
  softened. Every other box but *Heal edges* is tested to treat the edges like anywhere else.
- Tested: Cells finds the nearest centers.
- Whole graphs are only tested (`graph/guarantee.tests`). In random graphs of soft patterns, no
  guaranteed or healed tile has a hard line anywhere, and most of the others do. The examples'
  verdicts match their pixels too.

**A box goes into a chain and comes out again, and no wire is dropped** (`graph/graph.stet` and
`room.stet`). It's proved that a refused insert changes nothing. The rest is only tested.
- The menu offers just the kinds that fit, with boxes on either side turning gray or color to suit.
  Small graphs are checked against trying every choice of gray and color.
- Whatever fed a deleted box's first socket feeds every socket that the box fed. If nothing did, or
  they can't all take it, they're all left empty. Nothing moves. That's checked in the same way.
- Inserting a box and then deleting it gives back the same wires and pixels.
- Boxes move only if there's no room between the two ends. No new overlap appears, and wires that
  ran left to right still do, as do both halves of such a wire, even at the edge of the board.
- Each insert, delete or switch is one step to undo.

**A bypassed box is as good as deleted, until it's switched back on** (`graph/bypass.stet`).
- Proved: every other box has the pixels, verdict and named box that it has in the graph without
  that box, where its first input is wired in its place. That Delete gives that very graph is only
  tested, and so is that switching it back on restores them all.
- Tested: its own thumbnail and verdict are those of its first input. Without one it's mid gray and
  guaranteed, and the sockets that it feeds read as empty.
- Tested: bypass lasts through saved files, reloads, other tabs and duplicates. A box that isn't
  bypassed is written with no mention of it.
- Checked on every edit and every recipe that's read: no other kind of box is bypassed.

**Sockets tell gray from color, and wires never loop** (`graph/graph.stet`).
- Checked at run time, on every edit and on every recipe that's read. It's proved that no graph gets
  round that check, and that a refused edit changes nothing.
- Tested: that good wires are accepted, and go where they were meant to.

**Any recipe can be drawn** (`texture/draw.stet`).
- Proved: drawing a box ends and never panics, for any settings, seed and inputs, at any size up to
  4096, if there's the memory for it.
- Tested: that a box's inputs are at hand when it's drawn, that every kind of box is saved at each
  size, and that a chain of 200 color boxes is saved at 2048 without running out of memory.

**A key or a gesture changes only what it's aimed at** (`layout.stet`, `state/` and
`views/board.stet`).
- Only tested: while a menu is open, no key without Ctrl or Command changes the recipe, apart from
  choosing an item. Delete on an earlier texture asks to remove that.
- A wire goes to what you see under it, in either direction: the socket, or else the box. On the
  bare board, one that just misses the side of a box goes to the nearest box.
  - Proved: if it's let go over a box, the box that's picked is drawn at that place, and is that one
    or in front of it.
  - Tested, in random crowds of boxes: that the browser draws them where that proof takes them to
    be, and which socket gets the wire. Near misses are tested too.
- Only tested, in the same crowds: a press on a box or a socket never takes hold of its neighbor.
- Only tested: a wire that's let go outside the board, or on the zoom buttons or a notice, changes
  nothing and opens no menu. If it was pulled out of a socket, it goes back.
- Only tested: a tap on a wire, clear of the boxes and sockets as they're drawn, opens its menu. A
  tap on a box selects it, and a finger can drag a wire from a socket. No zoom is too small for that,
  but at the smallest, 15%, an example's shortest wires show for only about 6 pixels.
- Only tested: turning the screen or resizing the board calls off a drag, and the next one works as
  usual. Touch and turning are emulated, and no real phone has been tried.

**The browser keeps your work** (`editor.stet`, `earlier.stet` and `unread.stet` in `state/`).
- Only tested: it outlasts a reload, and being opened over in any tab. That it outlasts a killed
  browser was tried by hand.
- Only tested: if the kept recipe can't be read, the page opens on what an older version kept, or
  else on Cobblestones, and says so. The notice stays until it's dismissed, and its button downloads
  the exact text as unread-recipe.txt, even after edits. An edit replaces the kept recipe, so the
  next visit has no notice.
- Only tested: the notice also comes if such a text arrives while the page is open. One that's
  already showing keeps the text that it has.

**A texture that the page calls kept is there after a reload** (`earlier.stet` and `editor.stet` in
`state/`). Whatever you open replaces your own texture only once that's on disk. If it can't be
kept, the page says so and asks. *Cancel* leaves it open. After *Open anyway* only Undo brings it
back, and nothing calls it kept.
- Proved: the code that keeps a texture reports success only if the browser has said that it wrote a
  file, or found one. That it's the right file, and what the page then does, are only tested.
- Tested, in random sessions where storage fills and empties: the page asks just when your own work
  can't be kept, and lists just what a reload finds. An unchanged example isn't your own work.
- Tried by hand, since a test can't reload that fast: a reload in the instant after opening finds
  your texture still open, or listed, or both.

**An earlier texture goes only when you remove that very one** (`state/earlier.stet`). There's no
limit on how many are kept.
- Only tested: the page first asks, naming the texture, and Cancel keeps it.
- Only tested: mouse, touch or keys remove just that entry, even where another has the same label,
  in every tab and for good. The open recipe and its undo history are untouched.
- Only tested: one that can't be read keeps its place in the menu, where choosing it downloads its
  text.
- The open recipe is still your work if you remove its entry. So opening something over it keeps it
  again, as a new entry.

## What the brief left open

- The *first* box is the one with the fewest steps from the start of the graph, and then the one
  with the lowest number. A box's steps are those of the longest run of wires that leads to it. A
  bypassed box isn't a step, and no run goes through its other sockets.
- The guarantee is cautious. It follows the wires and doesn't look at pixels, so a seam counts even
  if a blend lets none of it through.
- A pattern's own hard line, such as the joint between two bricks, isn't a seam even along an edge.
- *Heal edges* hides a seam, unless a blur, warp, transform or light has already moved it off the
  edge. It copies the middle of a tile to its edges, with any hard line that's there, so it never
  restores the guarantee. On a guaranteed source it's still guaranteed.
- Blur, Warp, Transform, Heal edges, Blend and the final tile work on either gray or color, and
  change to suit their wires. An empty socket reads as mid gray, but a blend's mask reads as white.
- Noise is drawn at any Slant as it's asked for, and is named as the box responsible unless that's
  0, 100 or -100. *Mend it* goes to the nearest of those, and from 50 or -50 it keeps the lean.
- Older recipes open with Slant 0. One with a Slant beyond the limits is refused. An older copy of
  the page ignores Slant, and loses it if it saves.
- A duplicate, or a box that's added from the top row, lands on no box and on no other box's wire.
- There's room for an inserted box if it would have 32 pixels to each side. It goes above or below
  any box that's there, and keeps off other wires if it can do so nearby. Otherwise the boxes that
  it feeds move right, and push those in their way. A wire that runs backward moves nothing.
- If that pushes a box out of view, the board zooms out, unless you've panned or zoomed it.
- A box that's tied to neither medium, such as a Blur with no input, turns to suit one that's
  inserted after it, as it does for a wire that's dragged.
- If only a bypassed box with no input feeds the final tile, the page says that there's no tile yet.
- One seed drives every random box. Two boxes with the same *Variation* make the same choices, which
  is how the Cobblestones example gives each stone both a shape and a color.
- Thumbnails are drawn at 256 pixels, and the preview at 512 once the edits pause. A larger tile has
  finer grain. Cobblestones, the heaviest example, took 0.15 s to redraw in full and 10 s to save at
  2048. At that size a color box takes 25 MB until the last box that reads it is drawn.
- Every graph can be saved at all four sizes, so a wide one may be too much for a small device. By
  hand, 100 color boxes side by side took 85 s and 3.5 GB to save at 2048.
- A recipe has at most 200 boxes, and one that's written by hand may list them in any order.
- Among 200 boxes, starting a wire or dropping it usually freezes the page for about half a second.
  In the worst graph that's been found, starting one took 3 to 4 s and dropping it 3 s. That's a
  chain of 197 unfed Blends, each wired twice to the one before, that ends in a Bands.
- *Show the whole graph* zooms out to 15% at most, so it can't fit a very wide or tall graph, and
  shows its middle. At 1440 by 900, a row fits up to 39 boxes, spaced as in the examples.
- Tabs share one recipe, and a change in one clears the others' undo history.

## The code

In `site/src`, `texture/` draws one box, and `graph/` has the wiring, the verdicts and the cache.
Neither has vars or views. `painter.stet` runs them as Wasm in workers. `state/` has the page's
vars, and `views/` shows them. `saved/` records the recipe's format, so that a change can't strand
people's files. A recipe is read through `Graph.of`, so a change to that needs `stet accept` too.

The page uses Stet's look, icons, panes, gestures, undo, menus, dialogs, toasts, tooltips, shortcuts
and the file button of uploads. These parts were left:
- extra/zoomable is for a picture with edges. The board has none, so it uses extra/gestures.
- The drop zone and the queue of uploads. Nothing is sent, and the whole page takes a dropped file.
- widgets/tabs, since the preview and the settings have to be seen together.

This copy of Stet has no PNG library, so `png.stet` writes the little that's needed. The tests read
its files with `png_reader.tests` and `inflate.tests`.
