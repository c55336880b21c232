# Reviews

## 2027-01-08, of 29ff4c1

One small bug, and six questions for the owner. All were seen in the built page, in Chromium.

### Bug: Delete or Backspace in an open menu deletes the box behind it

- **Input:** open Walnut and click Bands 2. Click *Insert after*, type `t` to jump to Threshold, and
  press Backspace to take the letter back. Or click Bands 2, open *Examples*, and press Delete
  before reaching an earlier texture.
- **Right answer:** the recipe doesn't change. The key was pressed in a menu, and README.md gives
  Delete another job in *Examples*. `D`, `B` and `R` are kept from the board while a menu is open,
  and so is Delete in a dialog, in an input's list or on an earlier texture.
- **What it did:** Bands 2 is deleted with no message, and Noise 1 is wired in its place. *Examples*
  stays open, so choosing Green marble next keeps the damaged "Walnut, seed 12, 5 boxes" as her
  work. The right-click menu, the menu of a dropped wire and an input's insert menu delete the
  selected box too. Undo brings it back, until a reload or a change in another tab.

### For the owner to decide

1. **May a tile that's black at its left edge and white at its right be called guaranteed?** Wire
   Stripes (saw, 1 across) through Transform (Shift across 50) to the final tile. Its PNG has exactly
   the pixels of a new Gradient, which "breaks the guarantee", but the page says "Guaranteed to
   repeat cleanly." README.md allows a pattern's own hard line along an edge. An earlier ticket
   called the same look a fault after *Heal edges*.
2. **Should opening something wait until her own texture is safely kept?** With no storage quota
   left, set Walnut's seed to 777 and open Cobblestones. The page says both "The texture that you
   had is kept under Examples" and "Your changes couldn't be saved on this device", and the browser
   asks before a reload. After the reload the texture is gone, though it was stored before the open.
3. **Should a gentle Slant repeat?** Only 3 of the slider's 201 places do. The page rightly names
   the rest, since even Slant 1 has a seam in stretched Noise (12 columns, 1 row). *Mend it* takes
   away any lean under 50.
4. **May a tab that's left open on the version before Slant erase it?** Set a Slant of 100 in a new
   tab, and try another seed in the old one. The Slant becomes 0 in the new tab, with no message
   and no Undo. README.md names this gap.
5. **Should a kept recipe that can't be read stay on offer?** Opening an example replaces it as an
   edit does. After a reload there's no notice, and it isn't among the earlier textures.
6. **Are these limits of large graphs acceptable?** With 197 unfed Blends in a chain, each wired
   twice to the last, starting a wire froze the page for 4 s and dropping it for 3 s. README.md says
   up to 2 s. *Show the whole graph* shows 37 of 60 boxes in a row, at 1440 by 900.

### Tried, and found right

- **Slant:** the pixels of the ticket's cases 1 and 2, odd typed numbers, *Mend it* on either side of
  50, *Heal it*, and the edges of saved tiles against their verdicts.
- **The proved rules:** 440 random steps, on graphs of up to 45 boxes. After each, every verdict and
  named box matched a separate model. At ten points, every thumbnail matched a fresh tab's.
- **Keeping work:** two tabs, Back to a page that another tab had changed, a killed browser, 30
  earlier textures, and a number left half typed before a click, a slider or Ctrl+S.
- **Files:** odd names, a PNG cut short, a canceled save, and recipes with a loop, a repeated id, a
  dangling wire, a bypassed Noise or a Slant of 101. Cobblestones saves at 2048 and opens again.
- **Limits:** 200 boxes, 100 color boxes side by side at 2048 (90 s), the corners of the board,
  decimals in German, French and Arabic, and a phone's screen.

No other browser was tried.

## 2027-01-08, a second review, of cf25077

Three bugs, all in the board's gestures, and five questions. None of the bugs loses work. All were
seen in the built page, in Chromium. Touch and turning the screen were emulated, with no real phone.

### Bug 1: on a phone or a tablet, tapping a wire mostly selects a box

- **Input:** on a touch screen of 390 by 844, open Walnut and tap the middle of each wire.
- **Right answer:** the menu of boxes to insert. README.md says "Insert a box into a wire by
  clicking or tapping it", and a mouse at the same points opens it for all five wires.
- **What it did:** no menu opened, and a box at one end was selected. Nor did it open at any of 24
  points along those wires. It opened for 1 of Cobblestones' 11 wires. At 1024 by 768 it opened for
  1 of 5 in Walnut and 4 of 11 in Cobblestones. On the phone, the three wires still in view all
  worked after four presses of *Zoom in*.

### Bug 2: a wire that's dropped right on a socket goes to the box beside it

- **Input:** open Walnut, click Colorize 5, and press Right twice and Up twice. It's now near the
  final tile, and doesn't overlap it. Drag a wire from Noise 3 to the very middle of the final
  tile's Source socket, which is lit and in plain sight.
- **Right answer:** Noise 3 feeds the final tile. README.md says to drag between sockets, and that
  wires "go where they were meant to".
- **What it did:** Noise 3 went into the Mask of Colorize 5, on the far side of that box, and
  replaced the wire from Blend 4 with no message. Undo brings it back. With boxes 12 and 16 pixels
  apart, a wire to a Blend's Top, and one drawn back to a Noise's output, went to the neighbor too.

### Bug 3: turning a phone with a finger on the board stops all dragging until a reload

- **Input:** on a touch screen of 390 by 844, open Walnut and rest a finger at (200, 420), on the
  bare board. Turn the screen to 844 by 390, lift the finger, and drag Bands 2.
- **Right answer:** the box moves, as it does if no finger was down during the turn.
- **What it did:** the board zoomed as if pinched, and the box stayed. No wire could be dragged
  either. That outlasted turning back and opening other examples, and only a reload ended it. A
  touch that was canceled did the same. With the finger at (200, 230), all was well.

### For the owner to decide

1. **Should a wire that's let go outside the board do anything?** In Walnut at 1440 by 900, press
   *Zoom in* twice, and drop a wire from Noise 3 on the preview's green note. It replaces the wire
   into the final tile, which is out of sight behind the panel.
2. **Should a new Noise always differ from the others?** In New texture, set Noise 1's Variation to
   99 and add two more. Both get Variation 0, so they're the same picture.
3. **Should the board stay where she left it?** Click a box, scroll it out of view, and visit
   another browser tab. On her return the board jumps back to that box.
4. **Should a recipe that's written by hand be read differently?** A good one is refused if it
   starts with a byte order mark, which some editors add. One with a misspelled setting (`colums`)
   opens with no word about it.
5. **Is the browser's question enough when she leaves just after opening something?** This is the
   last review's question 2, but with room in storage. Change the seed, open Walnut, reload in the
   same instant, and agree to leave. Her texture was gone in 3 of 28 tries. It was kept in all 10
   tries with a pause of 50 to 300 ms.

### Tried, and found right

- **Random gestures:** 1,054 clicks, drags, keys and resizes in two tabs, with keys pressed in the
  middle of drags, up to 141 boxes. Nothing crashed, and at the end every thumbnail in both tabs
  matched a fresh tab's.
- **Pixels:** seven examples saved at 256 and 1024 have nearly the same red channel, once scaled.
  *Fill the window* adds no line between tiles.
- **Keys and fields:** Delete twice, Undo after the focused box has gone, Ctrl+Z on a Russian
  keyboard, letters in an input's list, and 22 odd numbers.
- **Touch:** a pinch that starts on a box, a canceled drag, and scrolling to the settings at 667 by
  375.
- **Bad conditions:** blocked storage (the page says so), saving with the server gone, saving after
  five canceled saves at 2048, and closing the tab just after opening an example. An empty file and
  one of 200,000 brackets are refused.

No other browser was tried, and nor was a long press or the browser's own color picker.
