# Reviews

## 2027-01-08, of f623eb7

Two bugs were found, both in the controls. None was found in the water, the outlook or the figures.

**What was tried.** The served page was played in Chromium with a mouse, keys and emulated touch,
but not on a real phone. That covered held keys, Undo while running, dragging and looking ahead,
Start over while looking, a drag across the summer's end, saving the map, odd glacier numbers, best
scores from two tabs, a saved record cut short, going offline, and widths from 320 to 1,360 pixels.
In one whole summer with later work and an Undo, the floods and losses came at the times foretold.
The rules alone played 150 whole summers on random glaciers, with random lines and Undo. Nothing
panicked, the water added up each minute, and lines undone with the clock stopped left no trace.

Squares are (column, row), on Glacier 1. "The six grooves" are those in the ticket for Undo.

### Bugs, worst first

1. **A phone held sideways gets stuck on the ice, and trying to scroll spends the crew's work.**
   - Input: a touch screen of 844 by 390. The lower ponds are off the screen, so flick up from the
     toolbar to see them. A flick of 110 pixels in 130 ms scrolls by 237. Then swipe down to get
     back to the toolbar.
   - Right answer: the player can get back to Undo, Pause and the rest without working on the ice.
     The tickets ask for a page that's usable on a phone, and for Undo to mend a slip of the finger.
   - What it did: the ice is 552 pixels tall and filled the screen, with no button or clock in
     sight. No swipe scrolled it: not in the middle, in the 8-pixel margins or with two fingers.
     Each scraped the ice. The first took the work left from 80 m to 51 m, and five took it to 0 m.
     Turning the phone upright was the only way out that was found. At 667 by 375 it's the same,
     once the ice fills the screen.

2. **Enter doesn't begin a new line while Shift is held, so Undo takes back too much.**
   - Input: before the thaw, put the cursor on (70,50). Hold Shift, and press Right three times
     (76 m left), Enter, and Right twice. Let go of Shift, and press U.
   - Right answer: 76 m left, with the first four meters still scraped, as when Shift is let go for
     the Enter. The ticket says "Enter begins a new line", and README.md adds that any other key
     breaks a run.
   - What it did: Enter did nothing, and U took back both parts, leaving 80 m. There's no redo.

### For the owner to decide

README.md gives each of these rules, but they can hurt a player.

- **A line can be too old to undo as soon as it's finished.** On Fast, U did nothing three seconds
  into a drag, which went on drawing and cost 21 m. At normal speed, press Shift+Right, wait 11
  seconds, and press it again: that last meter can't be undone either. Should a line's six hours
  count from its last meter?
- **An undone groove can leave a working channel, for free.** Draw the six grooves, run to Day 1,
  09:50, and undo them all. The crew has all 80 m again, but the ice is up to 11 cm below its old
  height, and Inkwell's and Mirror's dots still lead to the Straw. So Undo may not stop a river that
  was started by mistake, and it can dig one at no cost. This is README.md's first question.
- **A refund can come to nothing.** Draw 10 m out of 80 at Night 1, 01:00, and undo it after the
  thaw. The line goes, and the work left stays at 80 m. This is README.md's second question.
