# Reviews

## 9 January 2027, at 7862a57

Two bugs, both in how the pen's turns become taps. Neither loses any work.

They were seen on the released page in Chromium, with mouse events sent in real time, 80 a second. Places are in the plank's own units, which are about a pixel each on a desktop. The pen never rests, and keeps a steady speed unless it says otherwise.

### Bug 1: a turn into a short or slow stroke is timed late, which gives the wrong meter or entry

**The meter.** On a bare plank, from (200, 100), go right 200, down 25, left 200 and up 25, for nine strokes of 500 ms each.

- Right: "In twos", with taps 500 ms apart, as a box of 200 by 200 gets at that pace. Rule 4 says that it's danced as a zigzag whose turns come at the same times, and that strokes at an even pace fall in twos.
- Seen: "In threes", with taps 333 and 667 ms apart by turns.
- It's the same for a zigzag of 120 forward and 25 back, which is heels and toes by turns. With a hand that slows into each corner, it's also so for 200 by 30, and for 200 by 40 at 750 ms a side.

**The entry.** With Stomp dancing at 120, draw three strokes of 40 down, up and down, a second each, turning exactly on beats 2 and 4.

- Right: "Comes in on beat 2", as strokes of 100 get. README.md says that the entry is the one nearest to where the dance was when the pen turned.
- Seen: "Comes in on beat 2½".
- It's the same for strokes of 60 with a hand that slows into each corner, and for toes of 20 that are 500 ms apart.

### Bug 2: shading that runs over the plank's edge gets the wrong meter, or extra taps

**The meter.** On a bare plank, from (100, 340), go down and up by 260, and right by 12 each time, for nine strokes of 500 ms. So each lower turn is 100 past the edge, which is 46 pixels on a phone.

- Right: "In twos", with taps 500 ms apart, as it gets higher up the plank. Even strokes fall in twos.
- Seen: "In threes", with taps 333 and 667 ms apart by turns. A finger on a 390 by 800 phone also gives threes, and so does a mouse that goes only 60 past the edge and slows into each turn.

**The taps.** On a bare plank, from (100, 300), go by (60, 300) and (-40, -300) by turns, for nine strokes of 300 ms.

- Right: 8 taps, 300 ms apart, as it gets from (100, 100). The hand reversed eight times.
- Seen: 17 taps, over two bars, with gaps of 100, 100, 200 and 200 ms, again and again.

### For the owner to decide

1. **Should a scribble that's drawn along with the dance use the dance's beat?** It finds its own pulse, so a rhythm that's drawn exactly in time often comes back as another. Of the 127 one-bar rhythms on half beats that start on beat 1 and have two taps or more, 32 came back as drawn. 75 fell in threes, and 19 lost a tap. Taps on 1, 2, 3 and 3½ are danced on 1, 2, 3 and 4. Taps on 1, 3½ and 4 keep only two, over two bars.
2. **Should a replaced jig be kept somewhere other than Undo?** After "Replace mine with this", your old jig is gone for good once the tab is reloaded, another tab changes the jig, or you make 60 more changes. Each press of "Later" is one. README.md doesn't give the limit of 60 steps.
3. **Should a call and an answer stay apart after a small move?** With a call and an answer of one bar each, one press of "Earlier" on the answer puts seven of its eight taps on top of the call, and leaves the bars between almost silent. README.md gives this as a limit.
4. **Should the dance go on in a hidden tab?** It falls silent until the tab shows again, and the button still says Stop. README.md doesn't say so.
5. **Should Undo or Redo end a scribble on your own jig too?** Press "Back to mine", start to draw, and press Ctrl+Z before lifting. The scribble lands on the friend's jig. The other way round is prevented.
6. **Should a link check its own length?** One that's cut exactly at the end of a scribble opens without the later ones, and says nothing. Every other cut that was tried was reported as damaged.
7. **Should it fit a phone that's 320 wide?** The page is 347 wide there, so it scrolls sideways.

### Also tried, with no bug found

- The times of the knocks that reach Web Audio, against a separate model, for six random planks of five scribbles with mixed paces, entries and parts.
- The keys, with the focus on the page, the slider, and a button that has just gone. Double clicks on a cross, a sample, "Later", Undo and Dance. Dragging a card's dots by finger into the next bar.
- Back, Forward, "Back to mine" and a replacement, straight after a long drag of the tempo. Back in mid-stroke, a damaged link over a friend's jig, two tabs, and returning to the page after another tab's change.
- Storage that's full, which the page reports, and storage that's blocked, where it still plays.
- Eight scribbles of 11.5 seconds and 114 taps each, at five widths. The dance kept to 60 frames a second.

Nothing was judged by ear, or tried in another browser.
