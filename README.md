# Field Notes on Buses

This is a web page that shows why buses come in bunches. It looks like a page of a naturalist's notebook, on which six buses, believed to be one animal, follow your pointer. The first stops for the crowds, the rest find only latecomers and gain on it, and soon they're one contented caterpillar.

## Watch a first trial

You need Stet, and Node 22.15 or later. Stet's pages are experimental, and this one has only been tried in Chromium.

    stet run --watch

1. Open http://127.0.0.1:8080, and keep your pointer off the page. The observer carries a bus stop sign about, and the buses follow it, four squares apart. If your device asks for less motion, lead them yourself.
2. Watch the graph in the margin fall as No. 1 grazes on passengers. In twenty or thirty seconds the gaps have closed, and the observer writes the finding: "Trial one. They have found each other."
3. Move your pointer onto the page to take the sign. Hold still, and the creature curls up round it.
4. Press "Results" to see how many passengers each bus picked up. Close the sheet, and click the paper to space the buses out for trial 2.

You can also run a trial with no browser. This one took 28.9 seconds, and the leader picked up 31 of the 40 passengers.

    $ stet eval site/src/page_tests/helpers/notebooks.tests 'notebook_after(1).results.rows'
    notebook_after(1).results.rows => [Row { number: 1, day: weekday, tenths: some(289), picked_up: [31, 0, 1, 3, 1, 4] }]

## What is proved, and what is only tested

    stet prove          # proves the claims
    stet test           # runs the tests, and needs Chromium for the page's
    stet test --scripts # also drives the built page, for what a page test can't do
    stet release        # writes the site to site/dist

It's proved that there are always six buses, that none overtakes, and that only passengers or the bumper ahead hold one back. So are the timing of frights, each trial's finding and row, and the care that's taken before a save. What you see and hear, and how the page takes your input, are only tested.

Each subject below has its rules, and **only those marked as proved are proved.** The proofs about the creature and its trials hold through every move of the sign, resize, click, change of day and tick. A tick is a sixtieth of a second. They leave out four things.

- They're about places along the buses' track. Its shape, and where the sign, a bus or a passenger goes on the page, are only tested.
- They count time in ticks. That the page runs sixty a second is only tested.
- They'd hold of a creature that barely moved, or never met a stop, and of one that gained too slowly to notice.
- They say nothing of a call that panics. A rule that's "checked as it runs" is kept by such a panic.

## The rules

### The buses and their gaps

Nothing draws one bus toward another. All six are given the same stride, which is how far a bus may go in one tick, and a bus loses ground by standing while people get on. While the leader grazes, the rest come on at one steady amble, however fast or slowly you're leading, unless one of them takes fright. They go no faster than that while any other bus grazes.

**Proved**

- There are always six, and none overtakes or runs into the one ahead. The leader never runs off the end of its track.
- The creature always has a stride to take, except while it rests by a still sign, in a fright's first half second, and while it's being spaced out and for one tick after.
- On a stretch where nobody is waiting, the gaps hold exactly, unless you're spacing them out. Moving the sign or resizing the page moves no bus along its track.
- As they drive, no bus goes further than the stride. One falls short of it only where someone is waiting, or against the bumper ahead.
- A tick of grazing always costs the leader the same ground, and never costs another bus more. The exceptions are while they're being spaced out, and while a follower's fright has stopped all six.

**Only tested**

- All six begin wholly inside the field and clear of each other, in a window of any shape. Their track bends to fit.
- They follow the sign's trail, slow down to graze, and soon bunch. After generated moves, clicks and resizes, they're still on their track.
- A caterpillar ripples and puts its feelers out. Where the trail crosses itself, the front climbs over the back.

**Limits**

- The others may speed up to an amble while the leader grazes, which is how they're sure to gain.
- A bus may overhang the field on a turn, or asleep in a corner.

### Passengers and days

The day button lets you test the observer's theory. A Weekday's crowds grow to between three and five, and Market day's to between six and eight, if the buses give them time. On Sunday nobody comes.

**Proved**

- No bus drives past someone who's waiting. Nobody is left behind, or leaves except by bus, and each takes the same time to board. The exceptions are a latecomer when they're spaced out, and everyone when the day is changed.
- At least two are waiting at every stop ahead of the leader, and at most one at any stop behind it.
- The size that a crowd may grow to suits the day, though the leader may come when just two are there.
- On Sunday there are no stops, and once the buses have been spaced out, every gap stays at four squares.
- A trial has one day, which a click keeps, and only a button changes it. That rubs out everyone who's waiting, spaces the buses out, and restarts the clock and the counts. It raises the trial's number just when a click would.

It's checked as it runs that a stop only opens ahead of the leader.

**Only tested**

- No queue outgrows its day's size, and people wait inside the field wherever the creature is led.
- When they're led alike for twenty trials each, Market day's median time is at most four fifths of a Weekday's, and typically two thirds. The crowds fall by chance, and one such run in 200 came to 0.82.

**Limit.** Shrinking the window may leave an open stop outside the field.

### Leading

Until you take the sign, the observer carries it about, unless your device asks for less motion. The sign keeps a little way inside the field, and stays put while the pointer is in the margin. The buses are slower than a pointer, so they skip the oldest part of a long scribble. If they catch up with a sign that's still moving, they walk round it, and go on grazing.

**Only tested**

- A mouse, one finger or the arrow keys carry the sign. The briefest tap of an arrow moves it a square, and an arrow does nothing with Ctrl, Alt or Meta.
- Wherever the sign is waved about, the buses keep walking and meeting passengers. When it's carried away, they follow.
- A pinch anywhere enlarges the page or the results, or brings the whole page back. That's tested on an emulated phone.

A pinch's first finger moves the sign, if it lands in the field.

### Holding still

Hold still, and the creature curls round the sign, opens its doors and sighs. After two seconds it skips the rest of the trail, and all six hurry alike. Curling up closes no gap, since the ring is cut to fit the creature.

**Only tested**

- The sign counts as still once it has moved less than three fifths of a square in three quarters of a second. So a twitch of the hand doesn't wake the creature, and it may curl up round a sign that only creeps.
- After generated moves, clicks, resizes or teasing, holding still ends with it curled round the sign. In a window of 1366 by 768, that typically takes up to 8 seconds, and 12 at worst.
- No bus moves in its sleep, and no gap closes unobserved as they drop off.
- The sigh can be heard once you turn the sound on. A reload turns the sound off, and a new notebook leaves it as it is.

It's checked as it runs that no sigh begins while the sound is off. A test plays the sigh without an error. Its level was measured by hand, and it swells once and fades over three and a half seconds, but nobody has listened to it.

**Limits**

- A trial with a nap after each small move may take minutes, since no stop opens while the creature is curling up.
- A resize may wake it, and the graph's clock then runs.

### Frights

Put the sign on a bus, and it takes fright. The page doesn't mention this, so that visitors find it for themselves. A fright closes no gap, because the other five stand too, unless the bus is at a stop, where it was standing anyway. People go on boarding, so the leader loses less at a stop if another bus halts the creature meanwhile.

**Proved**

- A bus takes fright when a move of the visitor's takes the sign from off it to on it. None does while they're being spaced out, or until ten seconds after the last fright's half second. Spacing out and a change of day don't shorten that wait.
- Only the visitor's pointer or arrow keys begin a fright. The sign must land on that bus, and have been off it just before the move or within the last two ticks.
- The frightened bus keeps its place on the track for half a second. Nothing prolongs a fright, and spacing out ends it. A click that does nothing leaves it alone.
- The proved rules about the gaps and the passengers hold throughout.

**Only tested**

- The sign is on a bus if its foot is anywhere in the bus's picture, from the wheels to the roof. The proofs take it on trust which bus is under the foot, or was a moment ago.
- A mouse, a finger and the arrow keys each frighten a bus. It stands stock-still with its mirrors tucked in, whether it was rippling, grazing or asleep.
- The blush shows on any of the six, and fades within two seconds. Spacing out ends it too.
- The graph's clock doesn't stop for a fright, but the sheet of results pauses one.
- A new notebook doesn't shorten the ten seconds.
- The observer notes a fright if the pen is free at any time in its half second, at most once in a trial. One that's missed leaves the note for a later one.

**Limits**

- A bus that drives under a moving or trembling sign, even head on, may take fright or not. The proofs allow either.
- A frightened bus may rise or settle as another passes beneath it.
- A reload forgets the ten seconds.

### Spacing out, and trials

Click, tap, press Space or use the button to space the buses out and begin the next trial. That does nothing while the gaps are already neat, unless a Sunday's trial has ended. A crowd goes on boarding while they're spaced out, so the leader may lose little at that trial's first stop.

**Proved**

- Only a lifted pointer, a pressed key or a button spaces the buses out, and time alone never does. It takes less than a second, leaves every gap at four squares, and is over before the trial's first reading.
- A trial ends as soon as all six are nose to tail, and they then stay together until the next. A Sunday's ends with them still apart, when the graph's clock reads 20 seconds.
- Each trial that ends gets one finding, with its own number, and the observer grows fonder at each but a Sunday's.

**Only tested**

- A long drag, an interrupted touch and two fingers aren't clicks. Other keys, a resize or a hidden tab doesn't start a trial or the study over.

**Limits**

- A click may rub out a latecomer. The stops that the leader has finished with are rubbed out, so that the next trial starts clean.
- A click in the margin does nothing.
- A tap on a bus is still a click, and so is the second half of a double click on Close.

### The graph and the notes

The margin graphs the five gaps, stacked, with the top line of the previous finished trial in pencil. It never shows closing gaps as growing. Under it the observer takes notes, and by the ninth time that they find each other is past being objective.

**Proved**

- As they drive in a trial, the observer reads the real gaps at every tick. Only the latest reading is covered.
- When a trial begins, the latest finished one is kept for the pencil line.
- No remark is made twice in a trial, and the one on latecomers is only begun after the one on grazing. That's proved of the observer's list of what's been said.
- A remark is true of the creature that the journal is shown, at the tick when the note is begun.

It's checked as it runs that the graph's axes are never inside out.

**Only tested**

- The graph keeps the earlier readings, and the pencil line for the whole trial. Its axes grow to hold both.
- Its clock keeps time, and stops while they sleep. A Sunday's graph stops at its finding, with the red ring on the top line.
- The journal is shown the right creature, and only a new trial wipes its list of what's been said.
- The notes are worded to suit, and written in order. The finding is in red, with its trial's number.
- The pen is slow, so the remark on an empty stretch is in the past tense. It isn't made if someone is about to arrive.
- Older notes leave the margin whole, and the pen keeps clear of the buttons.

**Limit.** A reload forgets the pencil line.

### The results

"Results" opens a sheet of the latest 50 finished trials, with each day's total and mean time. A mean is of the times as they're listed, and with no rows there are no totals. A click beside the sheet does nothing.

**Proved,** of the rows as the study holds them

- Each trial that ends gets one row, with its number, its day, the time on the graph's clock, and a count of each bus's passengers. No row in a notebook ever changes, and only the oldest of more than 50 is dropped.
- From the end of spacing out to the finding, a bus's count goes up by just as many as leave the queue at its door. At any other time it stays as it is. So someone who was waiting at a click counts in the next trial, if they finish getting on after its clock has started.

**Only tested**

- After generated leading, naps, clicks and changes of day, the rows match those of a second observer, who follows each passenger.
- The sheet has the right rows, totals and means. All 50 rows can be reached by wheel, finger or keys, in windows down to 320 by 568 and 800 by 360.
- The page is paused until Escape or Close puts the sheet away.

A sigh that can already be heard plays to its end behind the sheet.

### Saving, and a new notebook

The results, the day and the observer's fondness make up the notebook. It's saved in the browser as the page opens, and whenever it changes. "New notebook", on the sheet, asks and then erases it, and the sheet stays open.

The page drops saved results only if the visitor agrees, they pass 50 rows, or they can't be read, **with one exception.** A browser has no lock on its storage, so two saves within a few milliseconds may lose a row. Neither tab sees the other's save in time, and the later one stands. No proof covers that.

**Proved**

- A study that's opened from a notebook has its results, day and fondness, neat gaps and no notes. It's on the trial after the last finished one.
- "New notebook" erases nothing until its question reports a yes.
- Any other save has just read what it replaces, and keeps each of its rows unless there are 50 newer ones. That relies on a tab's notebook having the rows that it last saved or opened with, which is checked as it runs.

**Only tested**

- The notebook is saved at each change, and survives a reload. If the browser refuses to save it, the sheet says so.
- One that can't be read is replaced with a new one as the page opens, without asking. That includes one whose figures make no sense, such as a count below zero.
- The proofs take on trust what counts as readable, as keeping a row, and as a yes.
- The question is shown in the observer's hand, and is whole in windows down to 320 by 568 and 800 by 360.

### More than one tab

Once another tab has changed the saved notebook, this one saves nothing over it. It goes on with its own copy until a reload takes the other up. A trial that the observer finishes alone is a change. So is a change of day, even if it's changed back. Merely opening a tab isn't.

**Proved**

- A save is held back just when the tab has found a notebook there that isn't the one it left.

**Only tested**

- The sheet says when another tab has the notebook, in place of any word that the browser won't save.
- Agreeing to "New notebook" erases from any tab, and that tab then saves again.
- No tab has a notebook that's missing or can't be read. The first to save replaces it, even one that had been told of another tab, or has only just opened.
- Whatever three tabs do by turns, every saved row stays until it's erased.

### The focus

Space and Enter press whichever button has the focus. None of these rules is proved.

**Only tested**

- A mouse or a finger doesn't leave the focus on a button that it has used. So Space then spaces the buses out, and presses a button that was reached by Tab.
- An abandoned press, on any button, leaves the focus where it was.
- A sheet with no rows has the focus on Close if a key opened it. If a pointer opened it, it ignores Space and Enter.
- The question opens with the focus on "Keep this one".

The focus also goes to Close when the sheet's rows have just been erased.

### The picture, in any window

**Proved**

- The list of what to draw has six buses, and as many people as are waiting.

**Only tested**

- The tests read the canvas's pixels to see that everything is drawn where it should be. They cover the buses, both apart and together, the near and far doors, the sign, its dotted trail, the tire prints, the smudges, the puffs of breath, and the graph with its figures and pencil line. They cover the passengers and their hop, and know one who's behind a balloon by their legs.
- The heading and the instructions fit in the field, in a window of any shape. The four buttons are whole, and clear of the writing.
- A graph that's drawn has 0 at the bottom and an upright axis of 24 pixels or more, and is clear of its title, the notes and the buttons.
- Any window of at least 320 by 230 has the graph, and the whole of the latest line of notes. A smaller one may have no room for the graph, which is then left out until the window grows.
- A note that's taller than the whole margin, in a short window, moves up a line at a time as it's written. The pen is smaller there too.
- When the browser's graphics restart, every canvas is redrawn within two frames of its recovering, even behind the sheet, and the trial goes on.
- The markup repeats the writing for a screen reader, including the question about a new notebook.

**Limit.** A screen reader gets the heading without its corrections.

## The code

It's all in site/src. The scripts in test/ try a pinch, a long press and a restart of the graphics, in Chromium.

| Where | What |
|-|-|
| rules/ | The buses, the stops, the track and a fright's timing. Begin with convoy.stet and route.stet. |
| observer/ | The trials, their results, the journal and its wording, and the notebook that's saved. |
| study.stet, study_specs.stet | Those two, with the gait and the smudges, as one value that moves a tick at a time. Its claims sum up the rules. |
| landing.stet | Which bus the sign has been put on. |
| app.stet, session.stet, clock.stet | The markup, the study that it shows, and the clock that moves it on. |
| pointer.stet, press.stet | The mouse and fingers, and what counts as a click. |
| keys.stet, arrows.stet | The keys, and how far the arrows carry the sign. |
| focus.stet, button.stet | Where the focus goes, and every button. |
| loose_sheet.stet, question.stet | The sheet of results, and the question before a new notebook. |
| saving.stet, shelf.stet | The saved notebook, and whether another tab has it. The compiler checks that only shelf.stet uses the browser's storage. If the notebook's type changes, run `stet accept`, which records it in saved/. |
| layout.stet, canvases.stet, draw/ | Where things go, the three canvases, and the drawings on them. |
| handwriting.stet, alphabet.txt | The observer's letters, which are pen strokes and not a font. |
| luck.stet | The seed, which a page test can choose. |
| page_tests/ | The tests that open the page, by subject, and their helpers/. |
| rules/helpers.tests, visitor.tests | What the other tests share. Each of those is beside the file that it tests. |

The page uses the starter's look, widgets/dialog and extra/data_table. It leaves out widgets/shortcuts, which runs a command for each press of a key, because the arrows here have to be held. It asks its question in an `AlertDialog`, since `dialog.confirm` only shows plain type. It also leaves out `storage.slot`, which follows what other tabs save, because a study's rows mustn't change under it.
