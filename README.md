# Scribble a Jig

This page turns doodling into rhythm. You shade or zigzag on a plank, and every turn of your pen makes a wooden tap. When you lift the pen, the page finds the pulse in those taps, decides whether they fall in twos or threes, and nudges them into a repeating bar. A loose-jointed doll dances the result, while each scribble redraws itself in time. All the sound is synthesized in the page.

It's written in Stet, whose pages are experimental, and it has only been tried in Chromium.

## Make a first jig

Run this command, which needs Node 22.15 or later, and open http://127.0.0.1:8080.

    stet run --watch

1. Press "Stomp", which is one of the four samples at the foot of the page. The doll starts to dance at 119 beats a minute. A red card says "In twos", "4 taps" and "Comes in on beat 1".
2. Press "Later" on that card. It now says "Comes in on beat 1½".
3. Press "Stop". Without lifting the pen, draw five long strokes on the plank, down and up by turns, and take about half a second over each. When you let go, a blue card says "In twos" and "4 taps", and the doll dances both scribbles.
4. Press "Share" to copy a link that holds the whole jig.

P dances or stops, E picks up the eraser, and Ctrl+Z and Ctrl+Shift+Z undo and redo. Escape abandons a scribble, and puts the eraser down.

## How far you can rely on it

It's proved that every kept tap falls on a whole subdivision of the bar in the order drawn, that the meter which moves the taps least is chosen, and that erasing a scribble takes just its own taps out of the dance. There are also proofs about steady scribbles, moves, calls and answers, and keeping a friend's jig apart from yours.

Those proofs are about taps, and not about your hand. Which turns of the pen become taps is only tested, and so are old links, most of saving and Undo, all that you see, and the real speaker. **Nobody has judged the sound by ear.** [The details](#whats-proved-in-detail) follow the rules and their limits.

## The rules

Lengths are in the plank's own units, of which there are 800 across it.

### Scribbles and taps

A scribble is all that's drawn before the pen lifts. One that never turns back isn't kept, and the plank holds eight. Pressing a sample borrows it.

**A sharp turn between two strokes makes one tap, whatever came before.** A stroke is at least 10 units long, and anything less is a tremor.

- A right angle is sharp, and so is anything sharper. Between long, straight strokes, so is a turn from about 80 degrees.
- A gentler corner makes no tap, unless it leaves the pen heading about 75 degrees from its line since the last tap. That's how circles and hexagons tap.
- A tap's time is when the pen turned, however short or slow the next stroke. A pen that rests in a corner taps as it sets off. The knock that you hear while drawing may come later.
- Long strokes are heel stamps, and short ones are toe taps. The rule in the plank's corner shows where one becomes the other. Taps sound higher toward the top of the plank.
- A pen that runs over the edge is heard just as if there were room, though its ink stays on the plank.
- A busy page hears every turn that the browser recorded, at the time recorded. A scribble keeps its turns, and about one point a frame between them, so a quick mouse doesn't make long links.

### Twos and threes

**The meter that moves the taps least is chosen,** and a tie goes to twos. The pulse follows a hand that speeds up or slows down, so a tap's movement is measured as a share of that pulse, and not in milliseconds. It's added up over all the taps that were drawn. Each scribble has its own pulse and meter, so twos can play against threes.

**Only a triangle is heard by its shape.** Any other figure, such as a box, a star or a circle, gets the meter, tempo and steps of a zigzag whose turns come at the same times. Triangles fall in threes, and so do strokes that go slowly out and quickly back.

A triangle is a figure that comes round again after three strokes. It may be rough, tilted, drawn either way round, or travel across the plank. One that fails any of these tests is heard as a zigzag.

- It needs five taps, which is twice round, and all three corners have to be sharp enough to tap.
- Each run of five taps is a round, and more than half of the rounds have to pass. In one that does, the pen turns the same way three times, and its fourth stroke differs from its first by no more than half the length of the longer. That allows about 30 degrees, or corners that are 10 units out on sides of 100.
- None of a round's three sides may bow by more than 18% of their average length. So a hexagon or a trapezoid isn't a triangle, though it taps three times on the way round.

**A steady scribble falls in twos with every tap, unless it's a triangle.** A run of three or more gaps between taps is *steady* if none is over a quarter longer than the one next to it. The rule covers one such run, or several that each go about twice or four times as fast or slow as the one before, and the dance keeps those doublings. The pulse of anything else is a guess, and may fall in either meter or lose taps.

- "About twice" is from 1.6 to 2.5 times, and "about four times" is from 3.4 to 5. So three times as quick is left to fall in threes.
- That compares the three gaps before the change with the three after it, or failing that, the two runs' average gaps.
- A tap is only timed to the pen's nearest report, so in practice a run goes on until a gap is over two fifths longer than its neighbor. A change that's no more sudden than that is drift, and isn't danced as a doubling.
- Each run is danced evenly, even if it drifted. Where the guess wouldn't have done that, the taps are spaced exactly before the meter is chosen, and their card shows no nudge.

### The bar

**Every kept tap falls on a whole subdivision of the bar, in the order it was drawn within its scribble.** Half beats in twos, and thirds of a beat in threes, count as whole subdivisions even for a slow scribble. If two taps land on the same subdivision, the first is kept.

The scribbles share a bar of four beats. The first sets the tempo, and each one's pulse is danced as half a beat, one beat, two or four, whichever was closest to its own speed. A scribble that's too long for one bar runs on, and repeats after a whole number of bars. That stretch is its *phrase*.

**Erasing a scribble silences exactly the taps that came from it,** and moves no others. To erase one, press the cross on its card, which lights it up first, or pick up the eraser and press the scribble.

### Cards

Each scribble has a card, which gives its meter, its entry and how many of its taps were kept. It also says whether that meter fits better than the other, and pressing those words shows how far the taps were moved on average.

The card's dots stand where they sound, in one bar. While the dance is stopped, that's the bar which has the entry. A filled dot is a heel and a hollow one is a toe, and an arrowhead marks the first tap. The thread above a dot starts where the tap was drawn.

### Entries

A scribble's *entry* is the place in its phrase where its first tap falls. That's on a half beat in twos, and on a third of a beat in threes. The other taps follow at their usual distances, and any that pass the phrase's end come round to its start.

- All phrases count from the start of the dance, and a scribble is then silent until its entry. Once it has come in, a move doesn't make it wait again.
- If the dance is going at a scribble's first tap, and doesn't stop before the pen lifts, its entry is the one nearest to where the dance was when the pen turned. A tie goes to the later.
- Any other new scribble enters on beat one. That includes one that's borrowed, and one whose first tap came in the pause before the first beat.

**Moving a scribble shifts all its taps alike.** Each time round, it has the same taps, order, spacing, meter and part, and no other scribble changes. To move one, press "Earlier", "Later" or "To beat one", or drag its dots sideways, where the drawn bar's width is one bar.

A drag is seen and heard as it goes, and is saved when you let go. It's dropped if the browser takes the finger to scroll, or if something else changes the scribbles first.

### Calls and answers

A scribble's *part* is Always, Call or Answer, which you choose on its card. A new or borrowed one is on Always.

**A scribble on Call or Answer plays every other time round, and choosing a part changes nothing else** about it or any other scribble. On Call it plays its first, third and fifth time round, and so on, and on Answer its second, fourth and sixth. It rests in between, for as long as its phrase, and never sounds a tap that it wouldn't on Always.

- Each scribble counts its own times round from the start of the dance, whenever it was added, moved or given its part. A time round runs from its entry, so taps that pass the phrase's end play or rest with the ones before them.
- Any number of scribbles may call or answer, and the dance goes on even when all of them are resting.
- While a scribble rests, it makes no sound, the doll takes no step for it, it lies faded without a nib, and its card says "Resting". To the eye, each time round begins with the stroke that leads to its first tap, so a scribble is redrawn whole or not at all. One on Answer is already resting while it waits for its entry.
- A choice of part, like a move, is heard within a quarter of a second, and doesn't start or stop the dance.

### Undo

Undo holds 60 steps. Each move or choice of part is one, unless it changes nothing, and so are "Back to mine" and "Replace mine with this". A drag of the dots or of the tempo is one step from press to release. Arrow keys on the tempo count as one until the slider loses the focus, or something else changes the plank.

### Your jig and a friend's

Your own jig is saved in the browser. A save or a link is tidied afresh when it's opened, and keeps its tempo. If what's saved can't be read, the page says so, and keeps a copy in the browser's storage, as `plank.unread`.

**A saved jig of yours that has scribbles changes only when you change that jig itself, or press "Replace mine with this", or undo or redo one of those.**

- A link opens as "A friend's jig", even if it's just like yours. Your changes to it are kept in that tab's address, so a reload and Share have them.
- "Back to mine" shows your own jig, as Undo and the browser's Back also do. "Replace mine with this" saves the friend's in its place, and undoing that saves your old jig again. If your saved plank is bare, those buttons don't show, and your first change makes the friend's jig yours.
- Going back, Undo or Redo first ends a scribble that you're drawing on the friend's jig, so that it can't land on yours.
- Tabs share your own jig. When one changes it, the others take that in, and a friend's jig that's showing stays and dances on. There Undo keeps only the steps to, from and within a friend's jig, so it never brings back an older jig of yours, and Redo is forgotten.

**Switching jigs silences the one that you left, and neither jig's taps, meter or tempo change.** A link, "Back to mine" and the browser's Back stop the dance. After Undo or Redo it goes on with the jig that now shows, so a scribble that's in both plays on, with that jig's entry and part.

### Old links and saves

Links and saves are now in version 5. **A jig in any of versions 1 to 4 opens with all its scribbles, their tempo and their parts,** and is heard by today's rules.

- Versions 1 and 2 have no entries, so their scribbles enter on beat one. Versions 1 to 3 have no parts, so theirs are on Always.
- If a scribble is now heard differently, and its entry is no longer a place in its phrase, it takes the nearest, counting round the end if the phrase has shrunk.
- If its pulse has changed by over a quarter, it's danced as if it had just been drawn, allowing for any slide of the tempo that shows.
- Version 1 took some boxes for triangles. Such a box is danced as if it had just been drawn at that tempo, but with a pulse of two beats at most.
- An old scribble may have up to 64,535 points. All of them are on the plank, so a point off it means that the link is damaged.
- An old scribble is only heard from what was saved. One that ran over the edge was saved flat against it, and one from a busy page lacks the reports that were missed, so those may be misheard.

## Limits

### Drawing

- A scribble ends by itself after 12 seconds or 12,000 points, and the page says so. A point is each place that the pen has moved to, before the scribble is thinned.
- A turn is only timed as well as the pen's place is known, which is to a unit or two. That can be a tenth of a second or more for a pen that creeps. One that sets off from a rest may tap up to 80 ms early, or more if it's slow.
- A right angle between strokes of under 15 units is sometimes missed, and a corner of 60 or 70 degrees may tap if the hand shakes.
- A browser that doesn't hand over its reports, as on a site without https, gives a busy page only one point a frame.

### Finding the pulse

- Very slow triangles and skips may fall in twos, since a pulse lasts 2.4 s at most. A triangle does so from about 850 ms a side, and "slow out and quick back" can from about 3 s a trip.
- A very quick stroke back may not be heard as a skip. Up to four to one, it's in threes with every tap. At 600 ms out and 100 ms back, a pen that keeps its speed falls in twos and keeps about half its taps, but one that slows into its corners can get threes with every tap.
- A hand that doubles its gap and drifts back, again and again, loses the doublings that would give a gap more steps than it took milliseconds.

### Drawing along with the dance

- The scribble finds its own pulse, and doesn't use the dance's beat. So an uneven rhythm often comes back as another, even if it was drawn exactly in time.
- Only the first tap decides the entry. If that one is early or late, the others are too.
- The delay of wireless headphones isn't allowed for, so a scribble that's drawn along with them may come in late.

### The dance and its sound

- Taps are cued a fifth of a second ahead. So a scribble may repeat or miss taps at the moment when it's moved, and a new one misses any that come round that soon after the pen lifts.
- For the same reason, a tap may sound up to a fifth of a second after a choice has made its card say "Resting".
- A call and an answer may overlap if their phrases or entries differ. A move round the end of the phrase, as with "Earlier" from beat one, takes the entry nearly a whole phrase away, so it swaps the bars that are played for those that are rested. That one press can put an answer on top of its call.
- An erase leaves the room's echo of a tap that has already sounded, about 30 dB below the tap, for up to half a second.
- The dance falls silent in a hidden tab until it shows again, though the button still says Stop.
- If the audio device stalls, or its clock drifts too far from the page's, the speaker catches up in one jump. One gap in the beat is then too long or too short, and two scribbles' taps can change places. Taps are skipped while the device is asleep.

### Saving, links and Undo

- A jig that "Replace mine with this" replaced is only kept in Undo. It's gone after a reload, another tab's change or 60 more changes.
- Your changes to a friend's jig are only in that tab's address and its Undo. To keep them, use Share or "Replace mine with this". After a long drag of the tempo, the address can take half a second to catch up.
- Undo and Redo don't end a scribble that you're drawing on your own jig. If they bring back a friend's jig in mid-stroke, the scribble lands there.
- A link doesn't check its own length. One that's cut exactly at the end of a scribble opens without the later ones, and says nothing.
- The notice that storage is full doesn't come back once it's dismissed, so later changes go unsaved without a word.
- A browser that's killed may lose the last minute's changes.

### Keyboards and phones

- A keyboard only borrows the four samples, and can't make a rhythm of its own.
- Holding P starts and stops the dance at each repeat of the key.
- Whatever touches the plank first is the pen. A stylus or a second finger draws nothing while a hand rests there.
- On a phone, a scroll that starts on the tempo slider can change the tempo, and that's saved.
- The page scrolls sideways on a phone that's 320 wide.

## What's proved, in detail

The proofs cover every input on which the code returns. Finding the pulse is also proved to end without a panic, and packing a plank never panics. Elsewhere, an index or a sum that isn't proved safe is checked at run time, but the rules about the bar, the meter, erasing and triangles don't rely on such a check. The proofs about the page's state rely on Stet's model of a page, which is experimental.

**Taps.** It's proved that they're in the order drawn, and that each is a heel exactly when its stroke is long. None is timed before the point that's taken for its corner, nor after the pen's first report from 10 units away, unless it shares the time of the tap before. Thinning keeps a scribble's ends and every point where it tapped. Which turns tap, and the rest of their timing, are only tested.

**The meter.** Its rule is proved from the positions that the taps are given in the pulse, and so is the rule that only a triangle is heard by its shape. It's only tested that the pulse is the one that a listener would hear, that the positions match the drawing, and which tempo and pace a pulse gets.

**Triangles.** It's proved that one needs five taps, and a fourth stroke that repeats the first in most rounds. Turning and bowing are only tested, and so is that real triangles and skips fall in threes.

**Steady scribbles.** Falling in twos with every tap is proved for one run, and for changes that show in the three gaps either side, unless two taps share a millisecond. Keeping the doublings, dancing evenly, changes that only show in the averages, and the allowance of two fifths are only tested.

**The bar.** Its rule is proved for any entry, as far as handing each tap to the speaker once, with its own footfall and place. So is that a phrase is the fewest bars that hold its taps, and that a tap which comes a pulse or more after the one before is always kept. Which scribbles have come in, and that the dance keeps its tempo, are only tested.

**The speaker's timing.** It's proved that a tap which is handed over in time is set to sound within 40 ms of when it's due, or 10 ms more than the audio device's buffer if that's longer. The beat is exact while the page's clock and the device's keep together. That's for clocks that have run for under a year. However they behave, a tap is set at least 5 ms after its scribble's last one, or else is skipped.

**Erasing.** It's proved that the dance loses just that scribble's taps, and that the speaker is told to hush exactly the scribbles that leave the plank, or all of them if it's left bare or the dance stops. Only the dance and the pen can play, and the pen never uses the ink of a scribble on the plank. It's only tested which scribble is picked, that the dance plays the plank that's showing, and that Undo, Redo and another tab's change hush what they take away.

**Entries and parts.** Where an entry may be, which one is nearest to a given moment, what a move or a choice changes, and which times round play are all proved. So is that neither a move nor a choice starts the dance. Finding that moment is only tested, and so are what each button or drag asks for, that the result is shown and saved, how soon it's heard, and how a rest looks.

**Two jigs.** It's proved that nothing saves but a change to the plank, a replacement, Undo and Redo. When the page is asked to save a change, it saves one to your jig, but not one to a friend's unless yours is bare. Another tab's change leaves a friend's jig showing, and a link or going back hushes every scribble and shows the jig that it's given. It's only tested that every change asks to be saved and unpacks as it was, which jig is set aside, what a replacement, Undo and Redo save, and that the address follows a friend's jig.

**The rest.** It's proved that showing another plank drops a drag and ends a slide of the tempo, and that only Escape, or the browser taking the pointer away, abandons a scribble. Old links and saves, Undo, the gestures, the ink, the cards and the doll are otherwise only tested.

No proof reaches Web Audio, and the page tests listen through a fake speaker. So test/speaker.mjs plays the built page through Chromium, and checks the times, footfalls, sides and pitch of the knocks in its samples, and that a hush really cuts them off. Its audio device is simulated, including one that sleeps, one that sticks and one with a long buffer.

## The code

    stet test --scripts    # runs the tests, and tries the built page too (needs Chromium)
    stet prove             # proves the claims
    stet release --scripts # writes the site to site/dist

The program is in site/src, and each name below is a .stet file there.

| Job | Files |
|-|-|
| From a pen to taps | geometry has the points, turn finds the turns, mark keeps the taps, and thinning drops spare points. |
| From taps to a pulse | pulse has the types, and hearing chooses between guess and steady. triangle tells that one shape. |
| From a pulse to a dance | rhythm chooses the meter, bar has the tempo, scribble sets taps in the bar, and plank holds the scribbles. |
| Links and saves | packing has today's format, old_jigs has the old ones and the rules that must stay fixed for them, and link_text has the numbers that they share. |
| Changing a jig | studio performs every request, on the pair in jigs. history has Undo, saving has the storage, and address has the link. |
| Gestures | pen, eraser and dragging turn them into requests. |
| Playing | player runs the frames, conductor cues the taps, and speaker sounds them with audio_clock and wood. doll, leg and retrace work out the motion. |
| Views | app is the page, with toolbar and the files that end in `_view`. sample has the scribbles to borrow. |

A file's tests are beside it, under the same name. A subject that spans several files has its own .tests file, and those are figures, over_the_edge, drawing_along, moving, taking_turns, erasing, friends_jig and two_jigs. All the shared helpers are in site/src/helpers. The spec functions and the tests' models look like copies of the code on purpose, so keep each apart from what it checks.

The scripts in test/ try the built page, and are skipped if they can't find Chromium. Besides speaker.mjs, busy.mjs draws on a page that's short of frames, and longest.mjs draws the largest scribbles and checks that a full plank fits in a link.

The page uses Stet's look, icons, toasts, tooltips, shortcuts and extra/undo. A card's choice is the look's segmented buttons, and the drawings are the page's own SVG. The dots aren't dragged by extra/sortable, which reorders rows, or by extra/gestures, which is for panning and pinching with any number of fingers.
