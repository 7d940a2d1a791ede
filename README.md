# Field Notes on Buses

A notebook page on which six buses, believed to be one animal, cannot bear to stay evenly spaced.

- **Lead it.** Your pointer is a bus stop sign, and the buses follow its trail. A finger or the arrow keys will do too, and the briefest tap of an arrow moves the sign a square. The first bus stops for the crowds, the rest find only latecomers, and in twenty or thirty seconds they're a caterpillar. If it catches up with a sign that's still moving, it walks round it, and goes on grazing.
- **Hold still,** and it curls round the sign, opens its doors and sighs. After two seconds it skips the rest of the trail, and all six hurry alike. Turn the sound on to hear the sigh.
- **Put the sign on a bus,** and it takes fright. It stands for half a second with its mirrors tucked in, and its blush fades within two. The other five stand too, unless it's at a stop, where it was standing anyway. No bus takes another fright for ten seconds, or any while they're being spaced out, which also ends one. If the pen is free the observer notes it, at most once in a trial. The page doesn't mention this, so that visitors find it for themselves.
- **Click,** tap or press Space to space the buses out and begin the next trial. Space doesn't press a button again after a mouse or a finger has used it, and a press that's abandoned makes no difference to Space or Enter.
- **Pinch** anywhere to enlarge the page or the results, or to bring the whole of it back. One finger still leads the buses, and two never space them out.
- **Change the day,** to test the observer's theory. A Weekday's crowds grow to between three and five, and Market day's to between six and eight, if the buses give them time. On Sunday nobody comes, and after 20 seconds on the graph's clock the trial ends with the buses still apart. Changing the day rubs out everyone who's waiting, spaces the buses out and restarts the clock. It raises the trial's number only if a click would have.
- **Open the results,** for the latest 50 finished trials: each one's day, its time, and how many passengers each bus picked up between the clock's start and the finding. The page is paused until Escape or the Close button puts the sheet away.

The results, the day and the observer's fondness are kept in the browser, and a reload goes on from the trial after the last finished one. "New notebook", on the sheet, asks in the observer's hand and then erases them. If what's saved can't be read, a new notebook is begun, and if nothing can be saved, the sheet says so.

Once another tab has changed the saved notebook, this one saves nothing over it. It goes on with its own copy, and its sheet says so until a reload takes the other up. Merely opening a tab isn't a change. Agreeing to "New notebook" erases from any tab, and that tab then saves again.

The margin graphs the five gaps, stacked, with the top line of the previous finished trial in pencil. Under the graph the observer takes notes, and by the ninth time that they find each other is past being objective. Any window of at least 320 by 230 has the graph, with an upright axis of 24 pixels or more, and at least the latest line of notes. A smaller one may have no room for the graph, which is then left out until the window grows.

    stet run --watch    # serves it at http://127.0.0.1:8080, and needs Node 22.15 or later
    stet test           # the page's tests need Chromium
    stet test --scripts # also drives the built page, for what a page test can't do
    stet prove
    stet release        # writes the site to site/dist

It's written in Stet, whose pages are experimental. This one has only been tried in Chromium.

## The rules that it keeps

Nothing draws one bus toward another. All six are given the same stride, and a bus loses ground by standing while people get on. Even curling up closes no gap, since the ring is cut to fit the creature. Nor does a fright. Only the visitor's moving the sign causes one, there are never two within ten seconds, and each one ends.

The page drops saved results only if the visitor agrees, they pass 50 rows, or they can't be read. The graph never shows closing gaps as growing.

**These are proved,** of the `Study` that the page keeps, through every move of the sign, resize, click, change of day and tick. A tick is a sixtieth of a second, and the stride is how far a bus may go in one.

- There are always six, and none overtakes or runs into the one ahead. The leader never runs off the end of its track.
- It never stands idle. It always has a stride to take, except while it rests by a still sign, in a fright's first half second, and while it's being spaced out and for one tick after.
- On a stretch where nobody is waiting, the gaps hold exactly, unless you're spacing them out. Moving the sign or resizing the page moves no bus along its track.
- As they drive, no bus goes further than the shared stride. One falls short of it only where someone is waiting, or against the bumper ahead, and none drives past someone who's waiting.
- Nobody is left behind, or leaves except by bus, and each takes the same time to board. The exceptions are that spacing out rubs out the latecomers, and changing the day rubs out everyone.
- At least two are waiting at every stop ahead of the leader, and at most one at any stop behind it.
- A tick of grazing always costs the leader the same ground, and never costs another bus more. The exceptions are while they're being spaced out, and while a follower's fright has stopped all six.
- A bus takes fright when a move of the visitor's takes the sign from off it to on it. None does while they're being spaced out, or until ten seconds after the last fright's half second.
- Only the visitor's move of the sign begins a fright. The sign must land on that bus, and have been off it just before the move or within the last two ticks.
- The frightened bus keeps its place on the track for half a second. Nothing prolongs a fright, and spacing out ends it. The rules above about the gaps and the passengers hold throughout.
- Time alone never spaces the buses out. Spacing out takes less than a second, leaves every gap at four squares, and is over before the trial's first reading.
- A trial has one day, which a click keeps. Changing the day leaves nobody waiting, restarts the clock and the counts, and raises the trial's number just when a click would.
- On Sunday there are no stops, and once the buses have been spaced out, every gap stays at four squares.
- As they drive in a trial, the observer reads the real gaps at every tick. The trial ends as soon as all six are nose to tail, and they then stay together until the next. A Sunday's ends when the graph's clock reads 20 seconds.
- Each trial that ends gets one finding, with its own number, and the observer grows fonder at each but a Sunday's.
- It gets one row too, with its number, day, counts and the time on the graph's clock. No row in a notebook ever changes, and only the oldest of more than 50 is dropped.
- From the end of spacing out to the finding, a bus's count goes up by just as many as leave the queue at its door. At any other time it stays as it is.
- When a trial begins, the latest finished one is kept for the pencil line. That it's still there later in the trial is only tested.
- A study that's opened from a notebook has its results, day and fondness, neat gaps and no notes, and is on the trial after its top row.
- No remark is made twice in a trial, and the one on latecomers is only begun after the one on grazing. That's proved of the observer's list of what's been said. That only a new trial wipes the list is only tested.

**Where the proofs stop.**

- They're about places along the track. Its shape, and where the sign, a bus or a passenger goes on the page, are only tested.
- They count time in ticks. That the page runs sixty a second, and that the graph's clock keeps time and stops for a nap, are only tested.
- They'd hold of a creature that barely moved, or never met a stop, and of one that gained too slowly to notice. What counts as a still sign is only tested.
- If a bus drives under a sign that's moving, or even trembling, they allow it to take fright or not. So they don't promise a fright when the two meet head on.
- Which bus is under the sign's foot, or was a moment ago, is only tested. So are the blush, the mirrors, holding the bus's picture still, and handing the ten seconds on to a new notebook. A reload forgets the ten seconds.
- Only the latest reading is proved. Keeping the earlier ones for the graph is only tested, and so are wording a finding and writing it out.
- A remark is proved to be true of the creature that the journal is shown, at the tick when the note is begun. Showing it the right creature, each remark's wording, and writing the notes in order are only tested. The pen is slow, so the remark on an empty stretch is in the past tense.
- The list of what to draw is proved to have six buses, and as many people as are waiting. Painting them is only tested.
- The size that a crowd may grow to is proved to suit the day. That no queue outgrows it is only tested, and the leader may come when just two are there.
- The rows are proved as the study holds them. The day's totals and means, writing them on the sheet, pausing, and saving and reading the notebook are only tested.
- A proof says nothing of a call that panics.

**The compiler checks** that only a lifted pointer, a pressed key or one of the buttons can space the buses out, that only a button changes the day, that only the pointer and the arrow keys can frighten a bus, and that only shelf.stet uses the browser's storage.

It's proved that "New notebook" erases nothing until its question reports a yes. Showing the question, and what counts as a yes, are only tested. A notebook that can't be read is replaced without asking.

It's proved that any other save has just read what it replaces, and keeps each of its rows unless there are 50 newer ones. It's also proved that a save is held back just when the tab has found a notebook there that isn't the one it left. The first relies on a tab's notebook having the rows that it last saved or opened with, which is checked on every call. What counts as readable or as keeping a row, saving at each change, and the sheet's notice are only tested. No proof covers two tabs that save at the same instant.

**These are checked as it runs,** by a panic: a stop only opens ahead of the leader, no sigh begins while the sound is off, the graph's axes are never inside out, and a tab never saves a notebook that has lost rows of its own.

**These are only tested.**

- All six begin wholly inside the field and clear of each other, in a window of any shape. Their track bends to fit.
- The buses follow the trail, slow down to graze, and soon bunch. None moves in its sleep, and no gap closes unobserved as they drop off.
- Wherever the sign is waved about, they keep walking and meeting passengers. When it's carried away, they follow.
- After generated moves, clicks and resizes, they're still on their track, and holding still ends with the creature curled round the sign. A twitch of the hand doesn't wake it.
- In a window of 1366 by 768, it typically rests within 8 seconds of holding still, and within 12 at worst.
- Wherever the creature is led, people wait inside the field, on a Weekday or on Market day.
- Led alike for twenty trials each, Market day's median time is at most four fifths of a Weekday's. It's typically two thirds. The crowds fall by chance, and one such run in 200 came to 0.82.
- After generated leading, naps, clicks and changes of day, the rows match those of a second observer, who follows each passenger.
- The sheet pauses the page, and its 50 rows can be reached by wheel, finger or keys, in windows down to 320 by 568 and 800 by 360. The four buttons are whole, and clear of the writing.
- The notebook survives a reload. Nonsense, a refusal to save and a second tab are dealt with as is said here. Whatever three tabs do by turns, every saved row stays until it's erased.
- A caterpillar ripples and puts its feelers out, and the front climbs over the back.
- The mouse, touch and keys do what's said above. An interrupted touch, other keys, a resize or a hidden tab doesn't start a trial or the study over.
- On an emulated phone, a pinch anywhere undoes an enlargement, and is never taken for a tap.
- Mouse, finger and arrow keys each frighten a bus. Unless another passes beneath it, it's stock-still whether it was rippling, grazing or asleep, and the blush shows on all six. The sheet pauses a fright, the graph's clock doesn't stop for one, and after generated teasing the creature still comes to rest by the sign.
- Space spaces the buses out after a mouse or a finger has used a button, and presses one that was reached by Tab. An abandoned press, on any button, leaves the focus where it was.
- The question about a new notebook is handwritten and whole, in windows down to 320 by 568 and 800 by 360, and its words are there for a screen reader.
- When the browser's graphics restart, every canvas is redrawn within two frames of its recovering, even behind the sheet, and the trial goes on.
- The heading and the instructions fit in the field, in a window of any shape.
- In a window of any size, a graph that's drawn has 0 at the bottom, and is clear of its title, the notes and the buttons. From 320 by 230 up it's always drawn, and the latest line of notes is whole.
- Older notes leave the margin whole, and the pen keeps clear of the buttons.
- The finding is written in red, with its trial's number.
- The buses, both apart and together, the passengers and their hop, the near and far doors, the sign, its dotted trail, the tire prints, the smudges, the puffs of breath, the graph with its figures and pencil line are drawn where they should be. The tests read the canvas's pixels, and know a passenger behind a balloon by their legs.

A test plays the sigh without an error. Its level was measured by hand, and it swells once and fades over three and a half seconds, but nobody has listened to it.

## Limits that the owner has accepted

- A click may rub out a latecomer, so that the next trial starts clean.
- A bus may overhang the field on a turn, or asleep in a corner.
- The others may speed up to an amble while the leader grazes, which is how they're sure to gain.
- A trial with a nap after each small move may take minutes, since no stop opens while it's curling up.
- A click in the margin does nothing.
- Shrinking the window may leave an open stop outside the field.
- A reload forgets the graph's pencil line.
- A bus that drives under a moving or trembling sign, even head on, may take fright or not.
- A frightened bus keeps its place on the track, but may rise or settle as another passes beneath it.
- A tap on a bus is still a click, and so is the second half of a double click on Close.
- A resize may wake the creature, and the graph's clock then runs.
- A screen reader gets the heading without its corrections.

## Where the brief was silent

- Until you take the sign, the observer carries it about, unless your device asks for less motion.
- A click does nothing while the gaps are already neat, unless a Sunday's trial has ended. A long drag isn't a click.
- Spacing out rubs out the stops that the leader has finished with, so that the next trial has none of this one's latecomers. A crowd goes on boarding meanwhile, so the leader may lose little at that trial's first stop.
- The observer doesn't call it an empty stretch if someone is about to arrive.
- A pinch's first finger moves the sign, if it lands in the field.
- The sign keeps a little way inside the field, and stays put while the pointer is in the margin.
- The buses are slower than a pointer, so they skip the oldest part of a long scribble. Where the trail crosses itself, the front of the creature climbs over the back.
- While the leader grazes, the rest come on at one steady amble, however fast or slowly you're leading, unless one of them takes fright. They go no faster than that while any other bus does.
- The sign counts as still once it has moved less than three fifths of a square in three quarters of a second, so the creature may curl up round one that only creeps.
- A note that's taller than the whole margin, in a short window, moves up a line at a time as it's written. The pen is smaller there too.
- The graph's clock stops while they sleep.
- The sign is on a bus if its foot is anywhere in the bus's picture, from the wheels to the roof.
- People go on boarding during a fright. So the leader loses less at a stop if another bus halts the creature meanwhile.
- The ten seconds between frights begin when the half second is up. Spacing out, a change of day and a new notebook don't shorten them, but a reload forgets them.
- A fright is noted if the pen is free at any time in its half second. One that's missed leaves the note for a later one.
- Spacing out ends the blush too. A click that does nothing, at neat gaps, leaves a fright alone.
- A Sunday's graph stops at its finding, with the red ring on the top line. The axes grow to hold the pencil line too.
- Someone who was waiting at a click counts in the next trial, if they finish getting on after its clock has started.
- A mean is of the times as they're listed. With no rows, the sheet gives no totals.
- The question opens with the focus on "Keep this one". A sheet with no rows has it on Close if a key opened it, or if its rows have just been erased.
- A click beside the sheet does nothing, and it stays open after a new notebook is begun. A sigh that can already be heard plays to its end.
- The notebook is saved as the page opens, and whenever it changes. So one that can't be read is replaced at once. That includes one whose figures make no sense, such as a count below zero.
- A change of day in another tab is a change, even if it's changed back. So is a trial that the observer finishes there alone.
- No tab has a notebook that's missing or can't be read. The first to save replaces it, even one that had been told of another tab, or has only just opened.
- A browser has no lock on its storage. If two tabs save within a few milliseconds, neither sees the other's save in time, and the later one stands.

## The code

It's all in site/src. The scripts in test/ try a pinch, a long press and a restart of the graphics, in Chromium.

| Where | What |
|-|-|
| rules/ | The buses, the stops, the track and a fright's timing. Begin with convoy.stet and route.stet. |
| observer/ | The trials, their results, the journal and its wording, and the notebook that's saved. |
| study.stet | Those two, with the gait and the smudges, as one value that moves a tick at a time. Its claims sum up the rules. |
| handwriting.stet, alphabet.txt | The observer's letters, which are pen strokes and not a font. |
| draw/, canvases.stet | The drawings, and the three canvases that they go on. |
| loose_sheet.stet, question.stet | The sheet of results, and the question before a new notebook. |
| shelf.stet | The browser's storage, and whether another tab has the notebook. If the notebook's type changes, run `stet accept`, which records it in saved/. |
| landing.stet | Which bus the sign has been put on. |
| luck.stet | The seed, which a page test can choose. |
| button.stet | Every button, and what a pointer's press does to the focus. |
| press.stet, arrows.stet | What counts as a click, and how far the arrow keys carry the sign. |
| session.stet, app.stet | The state, the input and the markup, which repeats the writing for screen readers, but for the heading's corrections. |

The page uses the starter's look, widgets/dialog and extra/data_table. It leaves out widgets/shortcuts, which runs a command for each press of a key, because the arrows here have to be held. It asks its question in an `AlertDialog`, since `dialog.confirm` only shows plain type. It also leaves out `storage.slot`, which follows what other tabs save, because a study's rows mustn't change under it.
