# Scribble a Jig

Shade or zigzag on the plank, and every turn of your pen makes a wooden tap. When you lift the pen, the page finds the pulse in those taps, decides whether they fall in twos or threes, and nudges them into a repeating bar. A loose-jointed doll dances the result, while each scribble redraws itself in time. All the sound is synthesized in the page.

It's written in Stet, whose pages are experimental. It has only been tried in Chromium.

    stet run --watch       # serves it at http://127.0.0.1:8080 (needs Node 22.15 or later)
    stet test --scripts    # runs the tests, and tries the built page too (needs Chromium)
    stet prove             # proves the claims
    stet release --scripts # writes the site to site/dist

## Using it

- **Long strokes are heel stamps, and short ones are toe taps.** The rule in the plank's corner shows where one becomes the other. Taps sound higher toward the top of the plank.
- **Even strokes fall in twos.** That goes for boxes, stars and circles too, and for shading that slows down, speeds up or doubles its pace. Slow out and quick back falls in threes, and so do triangles, unless they're very slow. The four samples show how, and pressing one borrows it.
- **Run over the edge if you like.** The ink stays on the plank, and the pen is heard just as if there were room.
- **Draw along with the dance,** and the scribble comes in where you made its first tap. That place in its phrase is its *entry*.
- **Each scribble has a card,** which gives its meter and its entry, and says whether that meter fits better than the other. Press those words to see how far its taps were moved on average. While the dance is stopped, it shows the bar that has the entry.
- **A card's dots stand where they sound.** A filled dot is a heel and a hollow one is a toe, and an arrowhead marks the first tap. The thread above a dot starts where the tap was drawn.
- **To move an entry,** press "Earlier", "Later" or "To beat one", or drag the dots sideways. The drawn bar's width is one bar. Each press or drag is one step for Undo, unless it moves nothing. A move is heard within a quarter of a second, and doesn't start or stop the dance.
- **To have scribbles take turns,** choose Always, Call or Answer on each card. A choice is one step for Undo, unless it was chosen already. It's heard within a quarter of a second, and doesn't start or stop the dance.
- **To erase a scribble,** press the cross on its card, which lights it up first, or pick up the eraser and press the scribble.
- **Each drag of the tempo is one step for Undo,** from press to release. Arrow keys count as one step until the slider loses the focus, or something else changes the plank.
- **The plank is saved in the browser,** and Share copies a link that holds the whole jig. If what's saved can't be read, the page says so, and keeps a copy in the browser's storage, as `plank.unread`.
- **A link opens as "A friend's jig",** even if it's just like yours. Your changes to it are kept in that tab's address, so a reload and Share have them, and your own jig stays as it was.
- **"Back to mine" shows your own jig,** as Undo and the browser's Back also do, and **"Replace mine with this"** saves the friend's in its place. Each is one step for Undo, and undoing a replacement saves your old jig again. Going back, Undo or Redo first ends a scribble that you're drawing on the friend's jig, so that it can't land on yours. If your saved plank is bare, the buttons don't show, and your first change makes the friend's jig yours.
- **Tabs share your own jig.** When one changes it, the others take that in, and a friend's jig that's showing stays and dances on. There Undo keeps only the steps to, from and within a friend's jig, so it never brings back an older jig of yours, and Redo is forgotten.
- **Keys:** P dances or stops, E picks up the eraser, Ctrl+Z and Ctrl+Shift+Z undo and redo, and Escape abandons a scribble.

## The rules

1. Whatever the entries, every kept tap falls on a whole subdivision of the bar, in the order it was drawn within its scribble. Half beats in twos, and thirds of a beat in threes, count as whole subdivisions even for a slow scribble.
2. The meter that moves the taps least is chosen.
3. Erasing a scribble silences exactly the taps that came from it.
4. Only a figure that comes round again after three strokes is heard as a triangle. Any other shape gets the meter, tempo and steps of a zigzag whose turns come at the same times. So strokes at an even pace fall in twos, unless they go round in triangles.
5. A saved jig of yours that has scribbles changes only when you change that jig itself, or press "Replace mine with this", or undo or redo one of those.
6. Switching jigs silences the one that you left, and neither jig's taps, meter or tempo change. A link, "Back to mine" and the browser's Back stop the dance. After Undo or Redo it goes on with the jig that now shows, so a scribble that's in both plays on, with that jig's entry and part.
7. Moving a scribble shifts all its taps alike. Each time round, it has the same taps, order, spacing and meter, and no other scribble changes.
8. A scribble on Call or Answer plays every other time round, and never sounds a tap that it wouldn't on Always.
9. A choice changes nothing else about that scribble, and nothing about any other.
10. A sharp turn between two strokes makes one tap, timed at that turn, on or off the plank, and whatever came before.
11. A steady scribble, or one that only doubles or quadruples its pace, falls in twos with every tap, unless it's a triangle. The dance keeps those doublings.
12. Every jig that opened before still opens, with all its scribbles, their tempo and their parts.

A stroke is at least 10 units long, where the plank is 800 across, and anything less is a tremor.

- A right angle is sharp, and so is anything sharper. Between long, straight strokes, so is a turn from about 80 degrees.
- A gentler corner makes no tap, unless it leaves the pen heading about 75 degrees from its line since the last tap. That's how circles and hexagons tap.
- A tap's time is when the pen turned, however short or slow the next stroke. A pen that rests in a corner taps as it sets off. The knock that you hear while drawing may come later.
- A busy page hears every turn that the browser recorded, at the time recorded. A scribble keeps its turns, and about one point a frame between them, so a quick mouse doesn't make long links.

A run of three or more gaps between taps is *steady* if none is over a quarter longer than the one next to it. Rule 11 covers one such run, or several that each go about twice or four times as fast or slow as the one before. **The pulse of anything else is a guess,** and may fall in either meter or lose taps.

- "About twice" is from 1.6 to 2.5 times, and "about four times" is from 3.4 to 5. So three times as quick is still left to fall in threes.
- That compares the three gaps before the change with the three after it, or failing that, the two runs' average gaps.
- A tap is only timed to the pen's nearest report, so in practice a run goes on until a gap is over two fifths longer than its neighbor. A change that's no more sudden than that is drift, and isn't danced as a doubling.
- Each run is danced evenly, even if it drifted. Where the guess wouldn't have done that, the taps are spaced exactly, and their card shows no nudge.

An entry is on a half beat in twos, and on a third of a beat in threes. The other taps follow at their usual distances, and any that pass the phrase's end come round to its start.

- All phrases count from the start of the dance, and a scribble is then silent until its entry. Once it has come in, a move doesn't make it wait again.
- If the dance is going at a scribble's first tap, and doesn't stop before the pen lifts, its entry is the one nearest to where the dance was when the pen turned. A tie goes to the later.
- Any other scribble enters on beat one: one that's borrowed, one from a link or a save that's older than entries, and one whose first tap came while stopped or in the pause before the first beat.
- A drag is seen and heard as it goes, and is saved when you let go. It's dropped if the browser takes the finger to scroll, or if something else changes the scribbles first.

Always, Call or Answer is a scribble's *part*. On Call it plays its first, third and fifth time round, and so on, and on Answer its second, fourth and sixth. It rests in between, for as long as its phrase.

- Each scribble counts its own times round from the start of the dance, whenever it was added, moved or given its part. A time round runs from its entry, so taps that pass the phrase's end play or rest with the ones before them.
- Any number of scribbles may call or answer, and the dance goes on even when all of them are resting.
- While a scribble rests, it makes no sound, the doll takes no step for it, it lies faded without a nib, and its card says "Resting". To the eye, each time round begins with the stroke that leads to its first tap, so a scribble is redrawn whole or not at all. One on Answer is already resting while it waits for its entry.
- A new or borrowed scribble is on Always, and so is one from a link or a save that's older than parts. A move keeps the part.

A triangle may be rough, tilted, drawn either way round, or travel across the plank. One that's too short or too rough to tell is heard as a zigzag, and these are the limits.

- It needs five taps, which is twice round, and all three corners have to be sharp enough to tap.
- Each run of five taps is a round, and more than half of the rounds have to pass. In one that does, the pen turns the same way three times, and its fourth stroke differs from its first by no more than half the length of the longer. That allows about 30 degrees, or corners that are 10 units out on sides of 100.
- None of a round's three sides may bow by more than 18% of their average length. So a hexagon or a trapezoid isn't a triangle, though it taps three times on the way round.

The brief left some things open, and these are the choices that were made.

- A scribble is all that's drawn before the pen lifts, or it reaches a limit below. One that never turns back isn't kept. The plank holds eight.
- Each scribble has its own pulse and meter, so twos can play against threes, and erasing one never moves another's taps.
- They share a bar of four beats. The first scribble sets the tempo, and each one's pulse is danced as half a beat, one beat, two or four, whichever was closest to its own speed.
- A scribble that's too long for one bar runs on, and repeats after a whole number of bars.
- The pulse follows a hand that speeds up or slows down. So a tap's movement is measured as a share of that pulse, and not in milliseconds. It's added up over all the taps that were drawn, and a tie goes to twos.
- A link or a saved plank is tidied afresh when it's opened, and keeps its tempo. If one from before rule 4 has a box that was taken for a triangle, that's danced as if it had just been drawn at that tempo, but with a pulse of two beats at most.
- One from before rules 10 and 11 is heard by them too. If a scribble's entry is then no longer a place in its phrase, it takes the nearest, counting round the end if the phrase has shrunk. If its pulse has changed by over a quarter, it's danced as if it had just been drawn, allowing for any slide of the tempo that shows.
- If two taps land on the same subdivision, the first is kept. The card then says how many were kept.

## Limits

- **Very slow triangles and skips may fall in twos.** A pulse lasts 2.4 s at most. So a triangle falls in twos from about 850 ms a side, and "slow out and quick back" can from about 3 s a trip.
- **A very quick stroke back isn't a skip.** Up to four to one, it's in threes with every tap. At 600 ms out and 100 ms back, it falls in twos and keeps half of them.
- **A scribble that's drawn along with the dance finds its own pulse,** and doesn't use the dance's beat. So an uneven rhythm often comes back as another, even if it was drawn exactly in time.
- **A turn is only timed as well as the pen's place is known,** which is to a unit or two. That can be a tenth of a second or more for a pen that creeps. One that sets off from a rest may tap up to 80 ms early, or more if it's slow.
- **A right angle between strokes of under 15 units is sometimes missed,** and a corner of 60 or 70 degrees may tap if the hand shakes.
- **An old scribble is only heard from what was saved.** One that ran over the edge was saved flat against it, and one from a busy page lacks the reports that were missed, so those may still be misheard.
- **A browser that doesn't hand over its reports,** as on a site without https, gives a busy page only one point a frame.
- **A hand that doubles its gap and drifts back, again and again,** loses the doublings that would give a gap more steps than it took milliseconds.
- **Only the first tap decides the entry.** If that one is early or late, the others are too.
- **The delay of wireless headphones isn't allowed for,** so a scribble that's drawn along with them may come in late.
- **A scribble may repeat or miss taps at the moment when it's moved.** Taps are cued a fifth of a second ahead, so a new scribble also misses any that come round that soon after the pen lifts.
- **A choice doesn't change the taps that are already cued,** so one may sound up to a fifth of a second after its card says "Resting".
- **A call and an answer may overlap** if their phrases or entries differ, since each counts its own times round. A move round the end of the phrase, as with "Earlier" from beat one, takes the entry nearly a whole phrase away, so it swaps the bars that are played for those that are rested. That one press can put an answer on top of its call.
- **An erase leaves the room's echo** of a tap that has already sounded, about 30 dB below the tap, for up to half a second.
- **A keyboard only borrows** the four samples, and can't make a rhythm of its own.
- **Whatever touches the plank first is the pen.** A stylus or a second finger draws nothing while a hand rests there.
- **The dance falls silent in a hidden tab,** until it shows again, though the button still says Stop.
- **A scroll that starts on the tempo slider can change the tempo,** on a phone, and that's saved.
- **Holding P starts and stops the dance** at each repeat of the key.
- **The page scrolls sideways on a phone that's 320 wide.**
- **A jig that "Replace mine with this" replaced is only kept in Undo,** which holds 60 steps. It's gone after a reload, another tab's change or 60 more changes.
- **Undo and Redo don't end a scribble that you're drawing on your own jig.** If they bring back a friend's jig in mid-stroke, the scribble lands there.
- **A link doesn't check its own length.** One that's cut exactly at the end of a scribble opens without the later ones, and says nothing.
- **The notice that storage is full doesn't come back once it's dismissed,** so later changes go unsaved without a word.
- **A browser that's killed may lose the last minute's changes.**
- **Two scribbles' taps can change places after the audio device stalls.** Rule 1 is about the order within one scribble.
- **A scribble ends by itself after 12 seconds or 12,000 points,** and the page says so. A point is each place that the pen has moved to, before the scribble is thinned. An old link or saved jig may have up to 64,535 in a scribble, and still opens.
- **Your changes to a friend's jig are only in that tab's address and its Undo.** To keep them, use Share or "Replace mine with this". After a long drag of the tempo, the address can take half a second to catch up.

## What's proved, and what's only tested

The proofs cover every input on which the code returns. Finding the pulse is also proved to end without a panic, for any mark that has a tap. Elsewhere, an index or a sum that isn't proved safe is checked at run time. None of rules 1 to 4 relies on a check at run time.

Two gaps are shared by several rules.

- **The proofs are about taps, and not about your hand.** Which turns of the pen become taps is only tested, and so is most of their timing. See rule 10.
- **Hushing and saving are proved, but not that the page always asks for them.** It's only tested that every change to your jig is saved, and that Undo, Redo and another tab's change hush the scribbles that they take away.

### Rule 1: on a subdivision, in the order drawn

Proved:

- A mark's taps are in the order that they were drawn. None is timed before its turn, and each is a heel stamp exactly when its own stroke is long (mark.stet).
- The pulse keeps the taps in that order (pulse.stet).
- Of the taps that are nearest to one subdivision, the first is kept and no other. A tap that comes a pulse or more after the one before is always kept, however long the scribble (scribble.stet).
- Wherever it enters, and each time round that it plays, a scribble sounds each kept tap in order, at its own distance from the entry, with that tap's own footfall and the nearest place on the plank to its turn, and nothing else. It only sounds on a whole subdivision, and its phrase is the fewest bars that hold it (scribble.stet, bar.stet).
- The dance hands each of those taps to the speaker once, in order, and hands it nothing else. It only holds back those of a scribble that's still waiting for its entry (plank.stet, conductor.stet, player.stet).
- A tap that's handed over in time is set to sound within 40 ms of when it's due, or 10 ms more than the audio device's buffer if that's longer. While the page's clock and the device's keep together, the beat is exact. This is for clocks that have run for under a year (audio_clock.stet).
- However those clocks behave, a tap is set to sound at least 5 ms after its scribble's last one, or else is skipped (audio_clock.stet).

Only tested: which scribbles have come in, that the dance keeps going at its tempo, and that the speaker plays the right sound at the time that was set.

If the two clocks drift further apart than that, the speaker catches up in one jump, so one gap in the beat is too long or too short. A tap that would then overtake its scribble's last one is skipped. Two different scribbles' taps can still change places. Taps are also skipped while the audio device is asleep.

### Rule 2: the meter that moves the taps least

Proved:

- Every tap is given a position in its own scribble's pulse, whether that was drawn, borrowed or opened from a link (scribble.stet).
- From those positions, each kept tap goes to its nearest subdivision. The other meter wouldn't move the taps less in all, and a tie goes to twos (rhythm.stet).

Only tested: that the pulse is the one that a listener would hear, and that each tap's position matches when it was drawn. Steady taps are an exception to this rule: they may first be spaced in twos, by rule 11, and that move isn't counted.

### Rule 3: erasing silences exactly its own taps

Proved:

- After an erase, each moment of the dance has just the taps that it had before, less those of the erased scribble (plank.stet).
- The erased plank is the one that the page is then told to show (studio.stet).
- Showing another plank tells the speaker to hush exactly the scribbles that have gone, and not one that has only been moved or given another part. If the plank is left bare, or the dance is stopped, it's told to hush them all (studio.stet, player.stet).
- Only the dance and the pen can ask the speaker to play, and the pen never sounds in the ink of a scribble that's on the plank (app.stet, player.stet).

Only tested: which scribble the eraser or a card's cross picks, that the dance plays the plank that's showing, and that a hush really cuts off the taps that were on their way. The room's echo of a tap that has already sounded isn't cut off, and dies away within half a second.

### Rule 4: only a triangle is heard by its shape

Proved:

- Two figures that aren't taken for triangles, and whose taps come at the same times, get the same pulse, meter and steps. A new scribble's tempo and pace depend on nothing about it but its pulse (pulse.stet, scribble.stet, plank.stet).
- A figure is only taken for a triangle if it has five taps, and in more than half of its rounds the fourth stroke repeats the first (triangle.stet).
- Taps that come at an even pace fall in twos, at any speed, unless they're taken for a triangle. That's part of rule 11.

Only tested: the limits on turning and bowing, that real triangles are taken for triangles, that they and lopsided strokes fall in threes, and which tempo and pace a pulse gets. figures.tests draws whole families of shapes with an unsteady hand.

### Rules 5 and 6: your own jig and a friend's

Proved:

- Nothing saves but a change to the plank, "Replace mine with this", Undo and Redo (app.stet).
- When the page is asked to save a change, it saves one to your own jig. It doesn't save one to a friend's, unless yours is bare (studio.stet).
- Taking in another tab's change saves nothing, and doesn't put your jig in place of a friend's (studio.stet).
- The switch that a link or going back makes tells the speaker to hush every scribble, and shows the jig that it's given, unchanged (studio.stet).
- Packing a plank for a save or a link never panics (packing.stet).

Only tested: that the right jig is set aside and switched to, what a replacement, Undo and Redo save, that a save reaches the browser and unpacks as it was, and that the address follows a friend's jig. two_jigs.tests checks those against a plain model, through random moves and another tab's saves. test/longest.mjs draws the largest scribbles on the built page, and checks that the pen stops at its limit and that a full plank still fits in a link.

### Rule 7: entries and moves

Proved:

- An entry is always on a half beat in twos or a third of a beat in threes, and within its phrase (scribble.stet).
- Given the moment of its first tap, a scribble that joins others enters at the nearest place in its phrase, and a tie goes to the later. The first on a bare plank enters on beat one (plank.stet).
- A move takes the entry by just so many places, round the ends of the phrase, or to beat one. It changes nothing else about that scribble, nor any other scribble, nor the tempo (plank.stet).
- After a move, the phrase is as long as before, and sounds the same at each distance from the entry (scribble.stet).
- A move never starts the dance, and showing another plank always drops a drag (studio.stet).

Only tested: finding that moment in the dance, which move each button or drag makes, that the moved plank is the one that's shown and saved, how soon a move is heard, and that old links open with every entry on beat one.

### Rules 8 and 9: calls and answers

Proved:

- Counting phrases from its entry, a call sounds just as it would on Always in each odd time round, and an answer in each even one. In the others it sounds nothing. A scribble on Always never rests (scribble.stet).
- A tap that a scribble would sound on Always is sounded on just one of Call and Answer, and neither sounds anything else (scribble.stet). Rule 1 follows those taps to the speaker.
- A choice gives that scribble that part. It changes nothing else about it, nor any other scribble, nor the tempo (plank.stet).
- A new or borrowed scribble is on Always, and a move keeps the part (plank.stet).
- A choice never starts the dance (studio.stet).

Only tested: which choice each button makes, that the plank with the choice is the one that's shown and saved, how soon it's heard, that it doesn't stop the dance, that old links open on Always, and how a rest looks on the card, the plank and the doll.

### Rule 10: a tap at each sharp turn

Proved:

- A tap is never timed before the point that's taken for its corner. Nor is it timed after the pen's first report from 10 units away, unless it shares the time of the tap before (mark.stet, turn.stet).
- Thinning a scribble keeps its two ends and every point where it tapped (mark.stet).

Only tested: all the rest. turn.tests draws any mix of sharp and gentle corners, at any size and speed and in any place, and checks which tap and when, before and after thinning. test/busy.mjs shares a pointer's reports among moves on the built page, and checks that the same scribble is saved, and how long its link is. The ink's staying on the plank is tested too.

### Rule 11: steady scribbles

Proved:

- Taps in one steady run fall in twos, and each has a step to itself, so by rule 1 it's kept. So do several runs, if the three gaps either side of each change are about two or four to one. This is unless they're taken for a triangle, or two taps come in the same millisecond (steady.stet, pulse.stet).

Only tested: that the dance keeps the doublings and is otherwise even, changes that only show in the runs' averages, and the allowance of two fifths.

### Rule 12: old jigs

This is only tested. old_jigs.tests opens a real old link, and any scribble that a model of the old rules would have saved.

### The real speaker, and the rest

No proof reaches the calls to Web Audio in speaker.stet, and the page tests listen through a fake speaker. So test/speaker.mjs plays the built page through Chromium's Web Audio, and picks the knocks out of the samples. It checks their times, footfalls, sides and pitch, through moving, choosing a part, erasing, undoing and stopping. It only runs with `--scripts`, and is skipped if it can't find Chromium. Its audio device is simulated, including one that sleeps, one that sticks and one with a long buffer. Nobody has yet judged the sound by ear.

The compiler checks that only Escape, or the browser taking the pointer away, abandons a scribble. It's proved that showing another plank ends a slide of the tempo. Otherwise the redrawing, the doll, the cards, the gestures and undo are only tested. The proofs about studio.stet, player.stet, pen.stet and app.stet rely on Stet's model of a page, which is experimental.

## The code

It's all in site/src, with each file's tests beside it. The tests of the built page are in test/.

| Part | Files |
|-|-|
| From a pen to a rhythm | mark, turn, triangle, steady, pulse, rhythm, bar, scribble, plank |
| Other plain logic | conductor, audio_clock, retrace, doll, leg, wood, sample, packing |
| State | studio, player, pen, eraser, dragging, speaker |
| Views | app, toolbar, and those that end in `_view` |

It uses Stet's look, icons, toasts, tooltips, shortcuts and extra/undo. A card's choice is the look's segmented buttons. The drawings are its own SVG. The dots aren't dragged by extra/sortable, which reorders rows, or by extra/gestures, which is for panning and pinching with any number of fingers.
