# Reviews

## 2027-01-08, of 29ff4c1

One small bug, and six questions for the owner. All were seen in the built page, in Chromium.

### Bug: Delete or Backspace in an open menu deletes the box behind it

- **Input:** open Walnut and click Bands 2. Click *Insert after*, type `t` to jump to Threshold, and
  press Backspace to take the letter back. Or click Bands 2, open *Examples*, and press Delete
  before reaching an earlier texture.
- **Right answer:** the recipe doesn't change. The key was pressed in a menu, and README.md gives
  Delete another job in *Examples*. `D`, `B` and `R` are kept from the board while a menu is open,
  and so is Delete in a dialog, in an input's list or on an earlier texture.
- **What it did:** Bands 2 is deleted with no message, and Noise 1 is wired in its place. *Examples*
  stays open, so choosing Green marble next keeps the damaged "Walnut, seed 12, 5 boxes" as her
  work. The right-click menu, the menu of a dropped wire and an input's insert menu delete the
  selected box too. Undo brings it back, until a reload or a change in another tab.

### For the owner to decide

1. **May a tile that's black at its left edge and white at its right be called guaranteed?** Wire
   Stripes (saw, 1 across) through Transform (Shift across 50) to the final tile. Its PNG has exactly
   the pixels of a new Gradient, which "breaks the guarantee", but the page says "Guaranteed to
   repeat cleanly." README.md allows a pattern's own hard line along an edge. An earlier ticket
   called the same look a fault after *Heal edges*.
2. **Should opening something wait until her own texture is safely kept?** With no storage quota
   left, set Walnut's seed to 777 and open Cobblestones. The page says both "The texture that you
   had is kept under Examples" and "Your changes couldn't be saved on this device", and the browser
   asks before a reload. After the reload the texture is gone, though it was stored before the open.
3. **Should a gentle Slant repeat?** Only 3 of the slider's 201 places do. The page rightly names
   the rest, since even Slant 1 has a seam in stretched Noise (12 columns, 1 row). *Mend it* takes
   away any lean under 50.
4. **May a tab that's left open on the version before Slant erase it?** Set a Slant of 100 in a new
   tab, and try another seed in the old one. The Slant becomes 0 in the new tab, with no message
   and no Undo. README.md names this gap.
5. **Should a kept recipe that can't be read stay on offer?** Opening an example replaces it as an
   edit does. After a reload there's no notice, and it isn't among the earlier textures.
6. **Are these limits of large graphs acceptable?** With 197 unfed Blends in a chain, each wired
   twice to the last, starting a wire froze the page for 4 s and dropping it for 3 s. README.md says
   up to 2 s. *Show the whole graph* shows 37 of 60 boxes in a row, at 1440 by 900.

### Tried, and found right

- **Slant:** the pixels of the ticket's cases 1 and 2, odd typed numbers, *Mend it* on either side of
  50, *Heal it*, and the edges of saved tiles against their verdicts.
- **The proved rules:** 440 random steps, on graphs of up to 45 boxes. After each, every verdict and
  named box matched a separate model. At ten points, every thumbnail matched a fresh tab's.
- **Keeping work:** two tabs, Back to a page that another tab had changed, a killed browser, 30
  earlier textures, and a number left half typed before a click, a slider or Ctrl+S.
- **Files:** odd names, a PNG cut short, a canceled save, and recipes with a loop, a repeated id, a
  dangling wire, a bypassed Noise or a Slant of 101. Cobblestones saves at 2048 and opens again.
- **Limits:** 200 boxes, 100 color boxes side by side at 2048 (90 s), the corners of the board,
  decimals in German, French and Arabic, and a phone's screen.

No other browser was tried.
