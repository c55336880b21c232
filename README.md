# Tiling Texture Nodes

This page makes repeating textures, such as wood, cloth and stone, for a designer who would
otherwise hunt for a photograph. You wire patterns into boxes that blur, warp, blend and color them.
Every box has a thumbnail, and says whether its picture is guaranteed to repeat with no seam. It all
runs in the browser, with no server.

## Make a tile

You need Stet, and Node 22.15 or later. Run this in the project's folder, and open the address that
it prints:

    stet run --watch

These steps make a plank of wood, and `site/src/walkthrough.tests` follows them.

1. Open **Examples** and choose **New texture**. The board has two boxes, Noise 1 and the final tile.
2. Drag from the socket on the right of Noise 1 to the final tile. The preview fills with gray
   clouds, and says "Guaranteed to repeat cleanly."
3. Click Noise 1. In its settings, set **Rows** to 1 and **Roughness** to 20, to stretch the clouds.
4. Click the wire and choose **Bands**. Set its **Count** to 12, and the clouds become grain.
5. Click the wire that leaves Bands 2 and choose **Colorize**. Make **Color 1** a dark brown, such as
   #5a3418, and **Color 2** a light one, such as #c8925a.
6. To see a seam, click Noise 1 and set **Slant** to 30. The preview says "Noise 1 breaks the
   guarantee." Press **Mend it**, and the tile is guaranteed again.
7. Press **Save**, type the name Plank, and press **Save PNG**. You get plank-1024.png.

The recipe is inside that picture, so you can drop it on the page to go on editing. Press `?` for
the keys.

## What's proved, and what's only tested

A proof covers every input, and a test covers only those that it tries. Any rule that this section
doesn't call proved is only tested, including the page's buttons, gestures and undo.

| Promise | Proved | Only tested |
|-|-|-|
| The same graph and seed give the same pixels. | Whatever edits came before, each thumbnail, preview and saved tile is what drawing the graph afresh at that size gives. | Each box gets the right settings and seed, the examples' pixels never change, and a PNG holds exactly those pixels. |
| An edit redraws only what's downstream. | A box is redrawn only for [these causes](#drawing), with one drawing for each new thumbnail. | An edit gives no such cause to a box that isn't downstream. |
| The first box responsible for a seam is named. | Verdicts follow [their table](#seams). A box whose settings leave a seam is never called healed or guaranteed, and only Heal edges stops a seam. | The proof takes as given which settings leave a seam, and which boxes pass one on, move it or hide it. The next row checks that. |
| A guaranteed tile has no seam. | A box whose settings are said to leave no seam repeats exactly, for a thousand tiles each way. Only parts of "nothing jumps at the edges" are proved, and they're listed below. | No whole box jumps at its edges, on generated settings, and nor does a random graph that's guaranteed or healed. |
| *Mend it* makes a small change. | The box's own settings then leave no seam, and they move only as [its rule](#seams) allows. | The button mends the box that's named. |
| Slanted Noise is the same noise, leaning. | Each line is that line at Slant 0, slid sideways by its share of the Slant. | Noise is named just when it jumps at an edge. |
| A bypassed box is as good as deleted. | Every other box has the pixels, verdict and named box that it has with the first input wired in that box's place. | Delete gives that very graph, and ending the bypass restores them all. |
| Wires never loop, or join gray to color. | That's checked on every edit and every recipe that's read. No graph gets round the check, and a refused edit changes nothing. | Good wires are accepted, and inserting or deleting a box keeps its chain whole. |
| Any recipe can be drawn. | Drawing a box ends and never panics, at any size up to 4096, if there's the memory. | A box's inputs are at hand, and a chain of 200 color boxes saves at 2048. |
| A wire goes where it's dropped. | If it's let go over a box, the box that's picked is drawn there, and is that one or in front of it. | The browser draws boxes where the proof takes them to be, and the right socket gets the wire. |
| Your work is kept. | Keeping an earlier texture reports success only if the browser says that it wrote a file, or found one. | It's the right file, and the page keeps, asks and lists as [its rules](#keeping-your-work) say. |

These parts of "nothing jumps at the edges" are proved. Each layer of Noise has no jump before it's
slanted, and Cells has the same centers on both sides of an edge. Dots and a mirrored Gradient are
mirror images across each edge. Warp, Transform and Light mix neighboring pixels across an edge with
no jump, and each pass of a Blur gives what blurring an endless row of copies would. The outermost
pixels in a thumbnail of Heal edges match those along its middle, to within one shade in 256. The
edges of Bricks, Stripes and Weave are only tested, with their own hard lines softened.

The proofs stop at the code that draws, judges and edits a recipe. That the page hands it the
current recipe and shows its answers is only tested. Those about Slant and edges concern the endless
picture that a box describes, and turning one square of that into pixels is only tested. Apart from
the one on drawing, no proof says anything about code that panics or runs out of memory.

Stet's pages are experimental, and this one has only been tried in Chromium. Other browsers should
give the same pixels, since drawing uses only whole numbers and a square root. Touch and turning the
screen are emulated in the tests, and **no real phone has been tried**. That your work outlasts a
killed browser, or a reload in the instant after you open something, has only been tried by hand.

## The rules

### Boxes and wires

Round sockets carry gray masks, and diamonds carry color pictures. Wire them by dragging either way,
or by choosing a box's inputs in its settings. A wire that would make a loop or join gray to color
is refused. Blur, Warp, Transform, Heal edges, Blend and the final tile work on either, and change
to suit their wires. An empty socket reads as mid gray, but a Blend's mask reads as white.

**Add a box** from the row above the board, with a right click, or by dropping a new wire from an
output on the bare board. One from the row, or a duplicate, lands on no box and no other box's wire.

**Insert a box** into a wire by clicking or tapping the wire, or with the button beside that input
in the settings. *Insert after* gives the new box all the wires that leave the selected one. The
menu offers just the kinds that fit, and boxes on either side turn gray or color to suit, even one
that's tied to neither, such as a Blur with no input.

An inserted box has room if it would have 32 pixels to each side. It then moves nothing, but goes
above or below any box that's there, and keeps off other wires if it can do so nearby. Otherwise the
boxes that it feeds move right, and push those in their way. A wire that runs backward moves
nothing. No new overlap appears, and wires that ran left to right still do, as do both halves of
such a wire, even at the edge of the board. If a box is pushed out of view, the board zooms out,
unless you've panned or zoomed it.

**Deleting a box** closes the gap and moves nothing. Whatever fed its first socket feeds every
socket that it fed. If nothing did, or they can't all take it, they're all left empty. Inserting a
box and then deleting it gives back the same wires and pixels.

**Bypass a box** with the switch in its settings or with `B`, and it's as good as deleted until you
switch it back on. Only Blend, Warp, Blur, Threshold, Levels, Bands, Transform, Heal edges and Light
can be bypassed, which is checked on every edit and every recipe that's read. A bypassed box has the
thumbnail and verdict of its first input. Without one it's mid gray and guaranteed, and the sockets
that it feeds read as empty. If the final tile is one of those, the page says there's no tile yet.

Each insert, delete, bypass or change of Slant is one step to undo. Bypass and Slant last through
duplicates, saved files, reloads and other tabs.

### Drawing

The same graph and seed always give the same pixels. One seed drives every random box, and two boxes
with the same *Variation* make the same choices, which is how Cobblestones gives each stone both a
shape and a color.

A box is redrawn only if it's new, if its own settings, seed, wires or bypass have changed, or if a
box that feeds it was redrawn. Being moved is no cause, and nor is turning from gray to color to
suit another box's wire. Nor are a bypassed box's settings, or anything at its other sockets. A new
seed redraws only what depends on chance. Redrawn boxes glow, and the board's corner counts them.

Thumbnails are drawn at 256 pixels, and the preview at 512 once the edits pause, so it follows edits
that are too fine for a thumbnail. The preview has its own cache, to which a box is new until it
feeds the final tile. A save draws afresh, and a larger tile has finer grain.

**Slant** leans the grain of Noise, from -100 to 100. The top edge stays, the bottom edge slides
right by that percent of the tile's width, and what leaves one side comes back in at the other. Any
Slant is drawn as it's asked for, but only 0, 100 and -100 repeat cleanly.

### Seams

A tile has no seam if every square of its endless picture is the same, and nothing jumps where they
meet. A pattern's own hard line, such as the joint between two bricks, isn't a seam even along an
edge. Each box has exactly one of these verdicts, and the preview gives the final tile's.

| Verdict | When | The box that's named |
|-|-|-|
| May have a seam | A seam reaches it along the wires. | The first whose seam reaches it |
| Healed | No seam reaches it, but a box that feeds it, by any run of wires, has settings that leave one. | The first such box |
| Guaranteed | Neither it nor any box that feeds it has such settings. | None |

The *first* box has the fewest steps from the start, and then the lowest number, however the recipe
lists them. Its steps are those of the longest run of wires that leads to it. A bypassed box isn't a
step, and no run goes through its other sockets.

The guarantee is cautious. It follows the wires and doesn't look at pixels, so a seam counts even if
a Blend lets none of it through. One row of Bricks is guaranteed, but an odd number from 3 up is
named at any stagger above 0, even at 100, where the joints line up again.

***Mend it*** changes just those settings of the named box that leave a seam. A count moves by less
than one repeat of its pattern, and an angle by at most 45°. A Slant moves by at most 50, to the
nearest of 0, 100 and -100, and from 50 or -50 it keeps the lean. A Gradient becomes mirrored, and
Stripes never lose their last stripe.

***Heal it*** keeps the settings, and puts Heal edges after the named box. That hides a seam, unless
a Blur, Warp, Transform or Light has already moved it off the edge. It copies the middle of a tile
to its edges, with any hard line that's there, so it never restores the guarantee, though a
guaranteed source stays guaranteed. A healed box has a mark of its own, and its wires stay solid. A
healed tile has no *Mend it* and saves as usual, and both the preview and the Save dialog tell you
to look along its edges.

### Keys and gestures

A press on a box or a socket never takes hold of its neighbor. A tap on a box selects it, a finger
can drag a wire from a socket, and a tap on a wire, clear of the boxes and sockets, opens its menu.
That holds at every zoom, from 15% to 250%, though at 15% an example's shortest wires show for only
about 6 pixels.

A wire goes to what you see under it, in either direction: the socket, or else the box. On the bare
board, one that just misses the side of a box goes to the nearest box. One that's let go outside the
board changes nothing and opens no menu, and if it was pulled out of a socket, it goes back. The
zoom buttons and notices count as outside. Turning the screen or resizing the board calls off a
drag, and the next one works as usual.

While a menu is open, no key without Ctrl or Command changes the recipe, apart from choosing an
item. Ctrl+Z still works there.

### Files

**Save** writes a PNG of 256, 512, 1024 or 2048 pixels a side with the recipe inside it, or the
recipe alone. Open either one, or drop it on the page, to go on editing. A recipe that's written by
hand may list its boxes in any order, and a box that isn't bypassed is written with no mention of it.

A recipe with no Slant opens with Slant 0 and the pixels that it had, and one with a Slant beyond
the limits is refused. A copy of the page from before Slant ignores it, and loses it if it saves.

### Keeping your work

The browser keeps the open recipe. Tabs share it, and a change in one clears the others' undo
history. Whatever you open, in any tab, replaces your own texture only once that's on disk, among
the earlier textures at the end of the Examples menu. What's listed there is just what a reload
finds. An unchanged example isn't your own work, and isn't kept. If yours can't be kept, the page
says so and asks. *Cancel* leaves it open. After *Open anyway* only Undo brings it back, and nothing
calls it kept.

There's no limit on earlier textures, and one goes only when you remove it, with its bin or the
Delete key. The page first asks, naming it, and *Cancel* keeps it. Just that entry goes, even where
another has the same label, in every tab and for good. The open recipe and its undo history are
untouched, so if that was its entry, opening something over it keeps it again.

Work that can't be read is offered as unread-recipe.txt, with its exact text. An earlier texture
keeps its place in the menu, where choosing it downloads that. If it's the open recipe, the page
opens on what an older version kept, or else on Cobblestones, and shows a notice. The notice also
comes if such a text arrives while the page is open. It stays until it's dismissed, and goes on
offering the text that it first had, even after edits. An edit replaces the kept recipe, so the next
visit has no notice.

### Limits

A recipe has at most 200 boxes. Among that many, starting a wire or dropping it usually freezes the
page for about half a second. The worst graph that's known is a chain of 197 unfed Blends, each
wired twice to the one before, that ends in a Bands. There, starting a wire took 3 to 4 s and
dropping it 3 s.

Cobblestones, the heaviest example, took 0.15 s to redraw in full and 10 s to save at 2048. At that
size a color box takes 25 MB until the last box that reads it is drawn. Every graph can be saved at
all four sizes, so a wide one may be too much for a small device: 100 color boxes side by side took
85 s and 3.5 GB at 2048.

*Show the whole graph* zooms out to 15% at most, so it shows only the middle of a very wide or tall
graph. At 1440 by 900, a row fits up to 39 boxes, spaced as in the examples.

After a very fast flick, a wire may need a second tap. If you drop a file on the question about
keeping your texture and then cancel, the file isn't opened, and nothing is lost.

## The code

    stet test       # runs the tests, most of the page's in Chromium
    stet prove      # proves the claims
    stet release    # writes the site to site/dist

| In `site/src` | What it does |
|-|-|
| `texture/` | It draws one box. |
| `graph/`, `painter.stet` | They have the wiring, the verdicts and the cache, which run as Wasm in workers. |
| `layout.stet`, `hits.stet`, `room.stet` | They say where things are drawn, what a point hits, and where a new box goes. |
| `words.stet` | It has the page's explanations, and all that's said of the final tile. |
| `state/` | It has the page's vars. `editor.stet` edits the recipe, `pressing.stet` says what a press means, and `keeping/` keeps your work. |
| `views/` | It shows them. |

Tests are filed by subject, beside their code, and `steps.tests` has the steps that the page's tests
share. Spec functions and slow models stay apart from the code that they check, however alike they
look. `saved/` records the recipe's format, so that a change can't strand people's files. A recipe
is read through `Graph.of`, so a change to that needs `stet accept` too. This copy of Stet has no
PNG library, so `png.stet` writes the little that's needed, and the tests have their own reader.

The page uses Stet's look, icons, panes, gestures, undo, menus, dialogs, toasts, tooltips, shortcuts
and the file button of uploads. It leaves extra/zoomable, which is for a picture with edges, since
the board has none. It leaves the drop zone and queue of uploads, since nothing is sent and the
whole page takes a dropped file. It leaves widgets/tabs, since the preview and the settings have to
be seen together.
