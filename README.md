# Field Notes on Buses

A notebook page on which six buses, believed to be one animal, cannot bear to stay evenly spaced.

- **Lead it.** Your pointer is a bus stop sign, and the buses follow its trail. A finger or the arrow keys will do too. The first bus stops for the crowds, the rest find only latecomers, and in about twenty seconds they're a caterpillar.
- **Hold still,** and it curls round the sign, opens its doors and sighs. Turn the sound on to hear that.
- **Click,** tap or press Space to space the buses out and begin the next trial.

The margin graphs the five gaps, stacked. Under the graph the observer takes notes, and by the ninth finding is past being objective.

    stet run --watch    # serves it at http://127.0.0.1:8080, and needs Node 22.15 or later
    stet test           # the page's tests need Chromium
    stet prove
    stet release        # writes the site to site/dist

It's written in Stet, whose pages are experimental. This one has only been tried in Chromium.

## The rules that it keeps

Nothing draws one bus toward another. All six are given the same stride, and a bus loses ground by standing while people get on. Even curling up closes no gap, since the ring is cut to fit the creature.

**These are proved,** of the buses' places along their track. A proof says nothing of a call that panics.

- There are always six, and none overtakes or runs into the one ahead.
- On a stretch where nobody is waiting, the gaps hold exactly, whatever the sign does, unless you're spacing them out.
- As they drive, no bus goes further than the shared stride. One falls short of it only where someone is waiting, or against the bumper ahead, and none drives past someone who's waiting.
- A stop takes the same time to board each passenger. It opens with two, and once it has been emptied, no more than one waits there. Telling a stop that a bus has pulled up is only tested.
- Spacing out doesn't end until every gap is four squares.
- A trial ends at the first reading in which all six are nose to tail. Taking the readings and writing down the finding are only tested.

**These are only tested.**

- The buses follow the trail, soon bunch, and then stay together. A click spaces them out within a second.
- After generated moves, clicks and resizes, holding still ends with the creature curled round the sign.
- The mouse, touch and keys do what's said above, and an interrupted touch does nothing.
- The buses, their doors, the sign, the graph and its figures are drawn where they should be. The tests read the canvas's pixels.

The look of the ripple, the feelers and the smudges was judged by eye. A test plays the sigh without an error, but nobody has listened to it.

## Where the brief was silent

- Until you take the sign, the observer carries it about, unless your device asks for less motion.
- A click does nothing while the gaps are already neat. A long drag isn't a click.
- The sign keeps a little way inside the field, and stays put while the pointer is in the margin.
- The buses are slower than a pointer, so they skip the oldest part of a long scribble. Where the trail crosses itself, the front of the creature climbs over the back.
- All six slow down while any of them grazes, and the graph's clock stops while they sleep.
- Nothing is saved, so a reload begins again at trial one.

## The code

It's all in site/src.

| Where | What |
|-|-|
| rules/ | The buses, the stops and the track. Begin with convoy.stet and route.stet. |
| observer/ | The trials, the journal and its wording. |
| study.stet | Those two, with the gait and the smudges, as one value that moves a tick at a time. |
| handwriting.stet, alphabet.txt | The observer's letters, which are pen strokes and not a font. |
| draw/, sheets.stet | The drawings, and the three canvases that they go on. |
| session.stet, app.stet | The state, the input and the markup, which repeats the writing for screen readers. |

The page uses the starter's look. It leaves out widgets/shortcuts, which runs a command for each press of a key, because the arrows here have to be held.
