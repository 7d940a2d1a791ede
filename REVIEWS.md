# Reviews

## 2027-01-08, of a22deb5

I drove the built page in Chromium by mouse, finger and keys, in seven sizes of window. I tried double clicks, dark mode, forced colors, two tabs, storage that's blocked, a notebook that's cut short or out of order, and long random sessions on each day, with resizes and a reload. On the rules alone, I ran thousands of frights and naps, and led the creature along every edge and into every corner. Nothing panicked, no proved rule was broken, and it always rested within 12 seconds. I didn't try sound, a screen reader or another browser.

### Bugs, worst first

Each was seen on the page, at 1366 by 768. Places are in screen pixels. The times in 2 and 3 have to be exact, so repeat those as page tests.

1. **Space can erase the notebook, by a button that only the mouse has touched.**
   - Input: with some results saved, click Results and "New notebook". Press the mouse on "Erase and begin again", think better of it, slide off the button and let go. The question stays open. Press Space.
   - Right: the notebook is kept. README.md says "Space only presses a button that was reached by keyboard", and without the abandoned press the focus is on "Keep this one".
   - Seen: the results and the fondness were erased, in storage too.
2. **The sign can run head on through a bus without frightening it, and frighten the next one instead.**
   - Input: open a notebook that's on Sunday, with no rows. After 10.5 seconds put the pointer at (120, 320), just ahead of No. 1, and hold the down arrow for half a second.
   - Right: No. 1 takes fright. README.md says "If the two meet head on, an arrow key or a brisk pointer frightens the bus."
   - Seen: the foot ran down the length of No. 1, just inside its side, for eight ticks. No. 1 took no notice, and then No. 2 blushed.
   - How often, on the rules: a held arrow nearly always works within 20 degrees of head on, and misses 7% of the time from 20 to 45. A pointer that comes straight at No. 1 at 280 pixels a second misses under 1% of the time if it reports 60 moves a second, but 14% if it reports 120, as on a faster screen.
3. **A frightened bus isn't stock-still if it's grazing where the track crosses itself.**
   - Input: with seed 1 and nothing saved, put the pointer at (500, 675) as the page opens. After 3.25 seconds, No. 1 is at a stop, on top of No. 6. Put the pointer on it, at (654, 524).
   - Right: it stays where it is for half a second. README.md says "It's stock-still whether it was rippling, grazing or asleep".
   - Seen: it blushed, and slid 30 pixels down the page in that half second, out from under the sign. On the rules, about one in a hundred frights at a stop moves the bus.

### For the owner to decide

1. **Should a double click on Close give up the trial?** The second click, or tap, lands on the field and spaces the buses out. Trial 4, half run, became trial 5, and so got no row.
2. **Should a trembling hand frighten a bus that drives under the sign?** Elsewhere a tremble counts as holding still. On the rules, with the sign in No. 1's path, a tremble of one pixel caused a fright in 53 of 300 tries at ten moves a second, and in 212 at sixty. On the page, in No. 2's path, it was 0 and 2 of 10.
3. **Should a slow pointer always frighten a bus that it meets head on?** README.md says that it may not. On the rules, it misses 27% of the time at 140 pixels a second, and 48% at 70. Often the bus behind takes fright instead.
4. **Should a tap on a bus frighten it, or space the buses out?** It does both, unless the gaps are neat. The blush lasts only while the finger is down, the trial is given up, and no bus can be frightened for ten seconds. So the most obvious way to try it on a phone shows almost nothing.
5. **May a tab that nobody has touched overwrite the notebook?** You've accepted that the last tab to save wins, but it takes no input to save, since the observer finishes a trial alone. I ran trials 4 to 6 in one tab, and then only looked at an older one. Its own trial 4 replaced all three.
