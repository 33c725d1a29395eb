# Scribble a Jig

Shade or zigzag on the plank, and every turn of your pen makes a wooden tap. When you lift the pen, the page finds the pulse in those taps, decides whether they fall in twos or threes, and nudges them into a repeating bar. A loose-jointed doll dances the result, while each scribble redraws itself in time. All the sound is synthesized in the page.

It's written in Stet, whose pages are experimental. It has only been tried in Chromium.

    stet run --watch    # serves it at http://127.0.0.1:8080 (needs Node 22.15 or later)
    stet test           # runs the tests
    stet prove          # proves the claims
    stet release        # writes the site to site/dist

## Using it

- **Long strokes are heel stamps, and short ones are toe taps.** The rule in the plank's corner shows where one becomes the other. Taps sound higher toward the top of the plank.
- **Even strokes fall in twos.** That goes for boxes, stars and circles too. Slow out and quick back falls in threes, and so do triangles. The four samples show how, and pressing one borrows it.
- **Each scribble has a card,** with its meter, its bar and how far its taps were moved on average. A filled dot is a heel and a hollow one is a toe. The thread above it starts where the tap was drawn.
- **To erase a scribble,** press the cross on its card, or pick up the eraser and press the scribble.
- **The plank is saved in the browser,** and Share copies a link that holds the whole jig. A jig that you open from a link only replaces your saved one once you change it.
- **Keys:** P dances or stops, E picks up the eraser, Ctrl+Z and Ctrl+Shift+Z undo and redo, and Escape abandons a scribble.

## The rules

1. Every kept tap falls on a whole subdivision of the bar, in the order it was drawn.
2. The meter that moves the taps least is chosen.
3. Erasing a scribble silences exactly the taps that came from it.
4. Only a figure that comes round again after three strokes is heard as a triangle. Any other shape gets the meter, tempo and steps of a zigzag whose turns come at the same times. So strokes at an even pace fall in twos, unless they go round in triangles.

A triangle may be rough, tilted, drawn either way round, or travel across the plank. One that's too short or too rough to tell is heard as a zigzag, and these are the limits.

- It needs five taps, which is twice round, and all three corners have to be sharp enough to tap.
- Each run of five taps is a round, and more than half of the rounds have to pass. In one that does, the pen turns the same way three times, and its fourth stroke differs from its first by no more than half the length of the longer. That allows about 30 degrees, or corners that are 10 units out on sides of 100.
- None of a round's three sides may bow by more than 18% of their average length. So a hexagon or a trapezoid isn't a triangle, though it taps three times on the way round.

**An open question.** Zigzags were to stay as they are, but a few even ones fall in threes, against rule 4, because a pulse only lasts from 80 ms to 2.4 s. They're some with strokes of 33 ms or less, some with just two taps that are 1.4 s or more apart, and some with three or four that are 3 s or more apart. Any shape with those times does the same. Should they change?

The brief left some things open, and these are the choices that were made.

- A scribble is all that's drawn before the pen lifts, and lasts up to 12 seconds. One that never turns back isn't kept. The plank holds eight.
- Each scribble has its own pulse and meter, so twos can play against threes, and erasing one never moves another's taps.
- They share a bar of four beats. The first scribble sets the tempo, and each one's pulse is danced as half a beat, one beat or two, whichever was closest to its own speed.
- A scribble that's too long for one bar runs on, and repeats after a whole number of bars.
- The pulse follows a hand that speeds up or slows down. So a tap's movement is measured as a share of that pulse, and not in milliseconds. It's added up over all the taps that were drawn, and a tie goes to twos.
- A link or a saved plank is tidied afresh when it's opened, and keeps its tempo. If one from before rule 4 has a box that was taken for a triangle, that's danced as if it had just been drawn at that tempo.
- If two taps land on the same subdivision, the first is kept. The card then says how many were kept.

## What's proved, and what's only tested

Proved, for every input on which the code returns:

- A scribble sounds each of its kept taps, in the order they were drawn, and nothing else. It only sounds on a whole subdivision of the bar (scribble.stet, bar.stet).
- Given where the taps lie in the pulse, each kept one is on its nearest subdivision, and the other meter wouldn't move them less in all. A tap is only left out if an earlier one has already reached its subdivision (rhythm.stet).
- Two figures that aren't taken for triangles, and whose taps come at the same times, get the same pulse, with each tap at the same place in it (pulse.stet). Which figures are taken for triangles is only tested.
- After an erase, each tick of the dance has just the taps that it had before, less those of the erased scribble (plank.stet).

Only tested:

- Finding the reversals, telling heels from toes, and finding the pulse.
- Telling a triangle from other figures, and that even strokes fall in twos. figures.tests draws whole families of shapes with an unsteady hand.
- Turning ticks into times for the speaker, and cutting off an erased scribble's taps that were already on their way. These tests listen through a fake speaker. The real one is only tested for running without a fault, and nobody has yet judged the sound by ear.
- The redrawing, the doll, the cards, the gestures, undo, saving and links.

## The code

It's all in site/src, with each file's tests beside it.

| Part | Files |
|-|-|
| From a pen to a rhythm | mark, triangle, pulse, rhythm, bar, scribble, plank |
| Other plain logic | conductor, retrace, doll, leg, wood, sample, packing |
| State | studio, player, pen, eraser, speaker |
| Views | app, toolbar, and those that end in `_view` |

It uses Stet's look, icons, toasts, tooltips, shortcuts and extra/undo. The drawings are its own SVG.
