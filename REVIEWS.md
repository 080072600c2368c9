# Reviews

The bugs in both of these have since been fixed, and the owner has answered their questions.
README.md has the rules as they stand.

## 2027-01-08, of f623eb7

Two bugs were found, both in the controls. None was found in the water, the outlook or the figures.

**What was tried.** The served page was played in Chromium with a mouse, keys and emulated touch,
but not on a real phone. That covered held keys, Undo while running, dragging and looking ahead,
Start over while looking, a drag across the summer's end, saving the map, odd glacier numbers, best
scores from two tabs, a saved record cut short, going offline, and widths from 320 to 1,360 pixels.
In one whole summer with later work and an Undo, the floods and losses came at the times foretold.
The rules alone played 150 whole summers on random glaciers, with random lines and Undo. Nothing
panicked, the water added up each minute, and lines undone with the clock stopped left no trace.

Squares are (column, row), on Glacier 1. "The six grooves" are those in the ticket for Undo.

### Bugs, worst first

1. **A phone held sideways gets stuck on the ice, and trying to scroll spends the crew's work.**
   - Input: a touch screen of 844 by 390. The lower ponds are off the screen, so flick up from the
     toolbar to see them. A flick of 110 pixels in 130 ms scrolls by 237. Then swipe down to get
     back to the toolbar.
   - Right answer: the player can get back to Undo, Pause and the rest without working on the ice.
     The tickets ask for a page that's usable on a phone, and for Undo to mend a slip of the finger.
   - What it did: the ice is 552 pixels tall and filled the screen, with no button or clock in
     sight. No swipe scrolled it: not in the middle, in the 8-pixel margins or with two fingers.
     Each scraped the ice. The first took the work left from 80 m to 51 m, and five took it to 0 m.
     Turning the phone upright was the only way out that was found. At 667 by 375 it's the same,
     once the ice fills the screen.

2. **Enter doesn't begin a new line while Shift is held, so Undo takes back too much.**
   - Input: before the thaw, put the cursor on (70,50). Hold Shift, and press Right three times
     (76 m left), Enter, and Right twice. Let go of Shift, and press U.
   - Right answer: 76 m left, with the first four meters still scraped, as when Shift is let go for
     the Enter. The ticket says "Enter begins a new line", and README.md adds that any other key
     breaks a run.
   - What it did: Enter did nothing, and U took back both parts, leaving 80 m. There's no redo.

### For the owner to decide

README.md gives each of these rules, but they can hurt a player.

- **A line can be too old to undo as soon as it's finished.** On Fast, U did nothing three seconds
  into a drag, which went on drawing and cost 21 m. At normal speed, press Shift+Right, wait 11
  seconds, and press it again: that last meter can't be undone either. Should a line's six hours
  count from its last meter?
- **An undone groove can leave a working channel, for free.** Draw the six grooves, run to Day 1,
  09:50, and undo them all. The crew has all 80 m again, but the ice is up to 11 cm below its old
  height, and Inkwell's and Mirror's dots still lead to the Straw. So Undo may not stop a river that
  was started by mistake, and it can dig one at no cost. This is README.md's first question.
- **A refund can come to nothing.** Draw 10 m out of 80 at Night 1, 01:00, and undo it after the
  thaw. The line goes, and the work left stays at 80 m. This is README.md's second question.

## 2027-01-08, of f7d6720

Two more bugs were found, both in what's shown. The two above are still open, since no code changed.

**What was tried.** The built page was played in Chromium, where the review above hadn't looked: a
graphics reset, blocked storage, a canceled download, forced colors, Caps Lock and other keyboard
layouts, keys behind the dialogs, Enter held on Undo, double taps on Start over, and whether the ice
shifts at 25 screen sizes. So were 60 quick restarts of the outlook, 40 changes of glacier, and
1,100 random moves on Glacier 9999. The alarms were read at every frame on Glaciers 1 and 12, and
the rules alone played 50 summers to compare the field notes with the floods. Nothing panicked.
Touch was emulated, and no real phone or screen reader was tried.

### Bugs, worst first

1. **After a graphics reset the final map is lost, and "Save the map" saves an empty picture.**
   - Input: draw the six grooves, and play to the end. Have the browser lose and restore its
     canvases, as it may when a graphics driver restarts or a phone is short of memory. Press "Save
     the map", and then "Play again". The reset was forced here by DevTools'
     `Browser.crashGpuProcess`, in a Chromium started with `--enable-gpu --use-gl=angle
     --use-angle=swiftshader --enable-unsafe-swiftshader --ignore-gpu-blocklist
     --enable-gpu-rasterization`.
   - Right answer: the map is shown and saved, since the page still has the summer. SPEC.md ends the
     summer with that map, and README.md says that you can save it.
   - What it did: the map went blank, and every pixel of glacier-1.png was transparent. Nothing
     warned of that, and "Play again" threw the summer away without asking. In a second try,
     resizing the window brought the map back only as a speck, 30 pixels wide, in the corner.
   - A reset while paused blanks the ice too, leaving just the names. Resuming brings back the water
     and the camp, but not the shading or the contours that show which way is downhill.

2. **A flood's alarm strobes, up to 19 times a second, and the advice can't be read.**
   - Input: on Glacier 12, click (2,2) to get past the opening advice. Start the thaw at normal
     speed, and watch the mess tent from Day 1, 12:50 to 16:30.
   - Right answer: a mark and advice that stay long enough to read, while the tent is being harmed.
     The outlook's ticket asks that all of it be readable, on a phone too.
   - What it did: the tent's name and its row in the Camp list flashed red about 90 times in six
     seconds. The advice, which is a live region for screen readers, swapped as often between "The
     mess tent is flooding" and "3 ponds are heading for the camp". At 390 by 844, all that's below
     the advice jumped 17 pixels each time. On Glacier 1 with no work, the ice radar flashes up to 8
     times a second, around Night 1, 00:20.

### For the owner to decide

- **The field notes can be late, or miss a flood.** After the six grooves, the mess tent floods at
  Day 2, 23:00 as foretold, and drops to 99%. That flood is brief and gets no note, so the tent's
  first is at Day 3, 14:00. Its loss is foretold for Day 4, 19:00, and noted at 19:30. Notes are
  only taken each half hour, which README.md doesn't say. Should they give the true times?
- **A canceled download counts as a saved map.** With the browser refusing the download, "Save the
  map" and then "Play again" lost the map without a question. A page isn't told how such a download
  ends. Should it always ask?
- **On a phone held sideways, Look ahead scrolls the camp out of sight.** At 844 by 390 it shows
  only the bottom 160 pixels of the ice. Coming back to the present leaves the page there, with the
  ice between the player and Resume. It's worth trying when the last review's first bug is mended.
