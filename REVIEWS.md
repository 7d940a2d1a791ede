# Reviews

## 2027-01-08, of a22deb5

I drove the built page in Chromium by mouse, finger and keys, in seven sizes of window. I tried double clicks, dark mode, forced colors, two tabs, storage that's blocked, a notebook that's cut short or out of order, and long random sessions on each day, with resizes and a reload. On the rules alone, I ran thousands of frights and naps, and led the creature along every edge and into every corner. Nothing panicked, no proved rule was broken, and it always rested within 12 seconds. I didn't try sound, a screen reader or another browser.

### Bugs, worst first

Each was seen on the page, at 1366 by 768. Places are in screen pixels. The times in 2 and 3 have to be exact, so repeat those as page tests.

1. **Space can erase the notebook, by a button that only the mouse has touched.**
   - Input: with some results saved, click Results and "New notebook". Press the mouse on "Erase and begin again", think better of it, slide off the button and let go. The question stays open. Press Space.
   - Right: the notebook is kept. README.md says "Space only presses a button that was reached by keyboard", and without the abandoned press the focus is on "Keep this one".
   - Seen: the results and the fondness were erased, in storage too.
2. **The sign can run head on through a bus without frightening it, and frighten the next one instead.**
   - Input: open a notebook that's on Sunday, with no rows. After 10.5 seconds put the pointer at (120, 320), just ahead of No. 1, and hold the down arrow for half a second.
   - Right: No. 1 takes fright. README.md says "If the two meet head on, an arrow key or a brisk pointer frightens the bus."
   - Seen: the foot ran down the length of No. 1, just inside its side, for eight ticks. No. 1 took no notice, and then No. 2 blushed.
   - How often, on the rules: a held arrow nearly always works within 20 degrees of head on, and misses 7% of the time from 20 to 45. A pointer that comes straight at No. 1 at 280 pixels a second misses under 1% of the time if it reports 60 moves a second, but 14% if it reports 120, as on a faster screen.
3. **A frightened bus isn't stock-still if it's grazing where the track crosses itself.**
   - Input: with seed 1 and nothing saved, put the pointer at (500, 675) as the page opens. After 3.25 seconds, No. 1 is at a stop, on top of No. 6. Put the pointer on it, at (654, 524).
   - Right: it stays where it is for half a second. README.md says "It's stock-still whether it was rippling, grazing or asleep".
   - Seen: it blushed, and slid 30 pixels down the page in that half second, out from under the sign. On the rules, about one in a hundred frights at a stop moves the bus.

### For the owner to decide

1. **Should a double click on Close give up the trial?** The second click, or tap, lands on the field and spaces the buses out. Trial 4, half run, became trial 5, and so got no row.
2. **Should a trembling hand frighten a bus that drives under the sign?** Elsewhere a tremble counts as holding still. On the rules, with the sign in No. 1's path, a tremble of one pixel caused a fright in 53 of 300 tries at ten moves a second, and in 212 at sixty. On the page, in No. 2's path, it was 0 and 2 of 10.
3. **Should a slow pointer always frighten a bus that it meets head on?** README.md says that it may not. On the rules, it misses 27% of the time at 140 pixels a second, and 48% at 70. Often the bus behind takes fright instead.
4. **Should a tap on a bus frighten it, or space the buses out?** It does both, unless the gaps are neat. The blush lasts only while the finger is down, the trial is given up, and no bus can be frightened for ten seconds. So the most obvious way to try it on a phone shows almost nothing.
5. **May a tab that nobody has touched overwrite the notebook?** You've accepted that the last tab to save wins, but it takes no input to save, since the observer finishes a trial alone. I ran trials 4 to 6 in one tab, and then only looked at an older one. Its own trial 4 replaced all three.

## 2027-01-08, a second review, of c0be03c

I looked where the first review didn't, on the built page in Chromium. I tried pinching and long presses on an emulated phone, windows as short as 156 pixels, a restart of the browser's graphics process, Tab and Escape through both dialogs, and when the sigh is played. I read the accessibility tree of the page, the sheet and the question. In eleven sizes of window, "Erase and begin again" never appears where "New notebook" was, so a double click can't erase. About 70 minutes of the page's time, with 70 trials, brought no panic, and memory leveled off at 9 MB. I didn't listen to the sigh, or use a real phone, a real screen reader or another browser.

The code hasn't changed since the first review, so its three bugs and five questions stand.

### Bugs, worst first

None loses data or breaks a proved rule.

1. **A pinch on the results can leave a phone zoomed in, with no way out on the page.**
   - Input: on a touch screen of 390 by 800, with 20 rows saved, tap Results. Spread two fingers near the top right of the sheet, to enlarge it about 1.8 times. Tap Close.
   - Right: the visitor can get the whole page back, as they can by pinching while the sheet is open.
   - Seen: only a part of the field showed, without the graph, the notes or any of the four buttons. Pinching, dragging and a double tap all left the view as it was, and so did a reload. With Results out of reach, the sheet can't be opened to undo it.
2. **In a short window the graph is flat, or upside down.**
   - Input: open the page at 640 by 256, and at 568 by 232, and watch a trial. A small phone on its side is about that tall under the browser's bars, and so is a laptop's window at 250% zoom.
   - Right: the top line falls from 20 to 0. SPEC.md says "a graph of the gaps dwindles", and README.md gives no smallest window for it.
   - Seen: at 640 by 256 it's one level line for the whole trial, with "20" written over "0". At 568 by 232, 0 is above 20, so the line climbs as the gaps close. At 455 by 208 it's also drawn across its own title. At 740 by 280 it's the right way up, but only about 12 pixels tall.
3. **If the browser's graphics restart, the squared paper, the title and the instructions don't come back.**
   - Input: at 1366 by 768, with the canvases on the GPU, let the creature fall asleep. Then end the graphics process, as a driver's reset does. I sent DevTools' `Browser.crashGpuProcess`, to a Chromium started with `--enable-gpu --use-angle=swiftshader --enable-unsafe-swiftshader --ignore-gpu-blocklist --enable-gpu-rasterization`.
   - Right: the page looks as it did, once the browser has restored its canvases. SPEC.md has the buses "across squared paper".
   - Seen: the buses and the graph came back, on a blank ground. The notes were missing until the pen next wrote. The squares, the margin's rule, the title and the instructions stayed missing through further play, until the window was resized.

### For the owner to decide

1. **Should any resize wake the creature?** A change of one pixel does, with the sign untouched. It walks another lap and sighs again, aloud if the sound is on, and the graph's clock runs for two or three seconds, which go into the trial's time. Seven such resizes finished a Sunday's trial that was asleep, and gave it a row. It looks deliberate, but README.md doesn't mention it.
2. **Should a screen reader be told of the heading's corrections?** When the paper has "Specimen" crossed out for "Creature" or "Mabel", it's still given only "Specimen". README.md says that the markup "repeats the writing for screen readers".
