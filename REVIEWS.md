# Reviews

## 9 January 2027, at 7862a57

Two bugs, both in how the pen's turns become taps. Neither loses any work.

They were seen on the released page in Chromium, with mouse events sent in real time, 80 a second. Places are in the plank's own units, which are about a pixel each on a desktop. The pen never rests, and keeps a steady speed unless it says otherwise.

### Bug 1: a turn into a short or slow stroke is timed late, which gives the wrong meter or entry

**The meter.** On a bare plank, from (200, 100), go right 200, down 25, left 200 and up 25, for nine strokes of 500 ms each.

- Right: "In twos", with taps 500 ms apart, as a box of 200 by 200 gets at that pace. Rule 4 says that it's danced as a zigzag whose turns come at the same times, and that strokes at an even pace fall in twos.
- Seen: "In threes", with taps 333 and 667 ms apart by turns.
- It's the same for a zigzag of 120 forward and 25 back, which is heels and toes by turns. With a hand that slows into each corner, it's also so for 200 by 30, and for 200 by 40 at 750 ms a side.

**The entry.** With Stomp dancing at 120, draw three strokes of 40 down, up and down, a second each, turning exactly on beats 2 and 4.

- Right: "Comes in on beat 2", as strokes of 100 get. README.md says that the entry is the one nearest to where the dance was when the pen turned.
- Seen: "Comes in on beat 2½".
- It's the same for strokes of 60 with a hand that slows into each corner, and for toes of 20 that are 500 ms apart.

### Bug 2: shading that runs over the plank's edge gets the wrong meter, or extra taps

**The meter.** On a bare plank, from (100, 340), go down and up by 260, and right by 12 each time, for nine strokes of 500 ms. So each lower turn is 100 past the edge, which is 46 pixels on a phone.

- Right: "In twos", with taps 500 ms apart, as it gets higher up the plank. Even strokes fall in twos.
- Seen: "In threes", with taps 333 and 667 ms apart by turns. A finger on a 390 by 800 phone also gives threes, and so does a mouse that goes only 60 past the edge and slows into each turn.

**The taps.** On a bare plank, from (100, 300), go by (60, 300) and (-40, -300) by turns, for nine strokes of 300 ms.

- Right: 8 taps, 300 ms apart, as it gets from (100, 100). The hand reversed eight times.
- Seen: 17 taps, over two bars, with gaps of 100, 100, 200 and 200 ms, again and again.

### For the owner to decide

1. **Should a scribble that's drawn along with the dance use the dance's beat?** It finds its own pulse, so a rhythm that's drawn exactly in time often comes back as another. Of the 127 one-bar rhythms on half beats that start on beat 1 and have two taps or more, 32 came back as drawn. 75 fell in threes, and 19 lost a tap. Taps on 1, 2, 3 and 3½ are danced on 1, 2, 3 and 4. Taps on 1, 3½ and 4 keep only two, over two bars.
2. **Should a replaced jig be kept somewhere other than Undo?** After "Replace mine with this", your old jig is gone for good once the tab is reloaded, another tab changes the jig, or you make 60 more changes. Each press of "Later" is one. README.md doesn't give the limit of 60 steps.
3. **Should a call and an answer stay apart after a small move?** With a call and an answer of one bar each, one press of "Earlier" on the answer puts seven of its eight taps on top of the call, and leaves the bars between almost silent. README.md gives this as a limit.
4. **Should the dance go on in a hidden tab?** It falls silent until the tab shows again, and the button still says Stop. README.md doesn't say so.
5. **Should Undo or Redo end a scribble on your own jig too?** Press "Back to mine", start to draw, and press Ctrl+Z before lifting. The scribble lands on the friend's jig. The other way round is prevented.
6. **Should a link check its own length?** One that's cut exactly at the end of a scribble opens without the later ones, and says nothing. Every other cut that was tried was reported as damaged.
7. **Should it fit a phone that's 320 wide?** The page is 347 wide there, so it scrolls sideways.

### Also tried, with no bug found

- The times of the knocks that reach Web Audio, against a separate model, for six random planks of five scribbles with mixed paces, entries and parts.
- The keys, with the focus on the page, the slider, and a button that has just gone. Double clicks on a cross, a sample, "Later", Undo and Dance. Dragging a card's dots by finger into the next bar.
- Back, Forward, "Back to mine" and a replacement, straight after a long drag of the tempo. Back in mid-stroke, a damaged link over a friend's jig, two tabs, and returning to the page after another tab's change.
- Storage that's full, which the page reports, and storage that's blocked, where it still plays.
- Eight scribbles of 11.5 seconds and 114 taps each, at five widths. The dance kept to 60 frames a second.

Nothing was judged by ear, or tried in another browser.

## 9 January 2027, a second review, at 591ba42

Three more bugs, numbered on from those above. The code hasn't changed since that review. Bug 3 throws away a scribble that has just been drawn. None harms a saved jig.

They were seen on the released page in Chromium, with mouse or touch events sent in real time, 60 a second unless it says otherwise. The plank is bare in bugs 3 and 4, and the pen never rests. Places are in the plank's own units.

### Bug 3: after one gentle corner, a zigzag's sharp turns make no taps

**The whole scribble.** From (40, 300), go right 50. Then go by (50, -50) and (50, 50) by turns, for nine strokes. Each stroke takes 250 ms.

- Right: 8 taps, as the same zigzag gets without the first short line. It has eight right angles, and SPEC.md says that every reversal makes a tap.
- Seen: no taps. The scribble is thrown away, with "That never turned back, so it has no taps. Try going to and fro."
- It's the same by finger, and with a hand that slows into each corner. It's also so for sharper turns, of 127 degrees: go right 200, and then by (20, -40) and (20, 40).

**The rest of a scribble.** From (40, 300), draw 13 strokes of that first zigzag, but with one low tooth, so that the fifth and sixth are (50, -30) and (50, 30).

- Right: at least 9 taps, for the three right angles before that tooth and the six after it. With no low tooth it gets 12.
- Seen: "3 taps", with no warning. Nothing after the tooth sounds.

An unsteady hand is enough. Of 100 such zigzags with no low tooth, whose corners were up to 10 units out, 10 were thrown away and 25 more kept half their taps or fewer. Those 100 were sent as scripted events, and not in real time. Steeper zigzags, of 50 by 70, rarely lost a tap.

### Bug 4: a scribble that changes pace falls in threes, though nothing in it is in threes

**Heels and then toes.** From (100, 300), go up and down by 200, and right by 20, for four strokes of 500 ms. Go on up and down by 60, and right by 10, for nine strokes of 125 ms.

- Right: "In twos", with all 12 taps. Every tap is on a multiple of 125 ms, so twos needn't move any, and SPEC.md chooses the meter that moves them least. With two slow strokes, or with 17 quick ones, that's what it gets.
- Seen: "In threes" and "10 of 12 taps kept". The eight toes are danced as six, 167 ms apart. It's the same by finger, and with a hand that slows into each corner.
- Toes that are only twice as quick as the heels stay in twos, but can be lost. Six strokes of 500 ms and five of 250 ms keep 8 of 10, and the toes are danced 500 ms apart.

This is like question 1, but there's no dance here whose beat could be used.

**Slowing down.** From (100, 300), go up and down by 150, and right by 10, for 16 strokes. The first takes 150 ms, and each takes 20 ms more than the one before.

- Right: "In twos". No stroke is even a seventh longer than the one before, and README.md says that the pulse follows a hand that slows down, and gives no limit.
- Seen: "In threes", and the middle is danced as a skip, with gaps of 198 and 396 ms by turns.

### Bug 5: on a slow phone, even shading falls in threes or loses taps

Use a 390 by 800 phone with Chromium's processor slowed six times, and borrow all four samples, so that they're dancing. From (100, 300), shade by finger up and down by 150, and right by 12, for 17 strokes of 100 ms. Slow into each turn, and send 120 events a second.

- Right: "In twos" with 16 taps, by rule 4. The browser's own record of the finger (`getCoalescedEvents`) had all 16 turns every time, about 100 ms apart.
- Seen: "In threes" in 3 tries of 8. With seven zigzags of six seconds dancing instead, it was 5 tries of 8, and one had only 14 taps. The page was getting 18 to 29 moves a second in the tries that went wrong.
- At full speed, with those seven dancing, all 8 tries were right.

### For the owner to decide

8. **Should a very quick stroke back still be a skip?** The sample says "Slow out and quick back falls in threes". At 600 ms out and 100 ms back, it falls in twos and keeps 4 of 8 taps. Up to four to one, it's in threes with every tap.
9. **Should a stylus or a second finger draw while a hand rests on the plank?** Whatever touches first is the pen. So the stylus leaves nothing, and lifting the hand gives "That never turned back".
10. **Should a scroll that starts on the tempo slider change the tempo?** On a phone, a swipe straight up from the slider's track took it from 119 to 198, and saved that.
11. **Should each failed save be reported?** With storage full, the notice doesn't come back once it has been dismissed. A scribble that's drawn after that is gone at a reload.
12. **Should holding P count as one press?** It starts and stops the dance at each repeat of the key.

### Also tried, with no bug found

- Even shading from 50 to 150 ms a stroke, waves, circles and ovals, which all fell in twos. 1,800 triangles with uneven timing, which all fell in threes.
- 500 random actions, with keys pressed and links opened in mid-stroke and mid-drag. Nothing panicked, and at every tenth a new tab at the same address showed the same cards and tempo.
- Eight scribbles that stamp together, at 120 and 200 beats a minute. The sound didn't clip.
- A link with a query or with /index.html, a link over an unreadable save, and a link and "Back to mine" while storage is full. Double presses of "Back to mine" and "Replace mine with this". Holding Enter on a cross.
- Forced colors, Caps Lock, a Russian keyboard, and six more window sizes, with a phone on its side.

Nothing was judged by ear, or tried in another browser. Touch, the stylus and the slow phone were simulated.
