import test_tabs { BrowserTab, css, open_tab, wait }
import ./packing
import ./plank { Plank }
import ./sample { Sample }
import ./speaker { Speaker }
import ./helpers/gestures { scribble, scribble_threes }
import ./helpers/links { jig_of }
import ./helpers/listening { QuietSpeaker, record_dance }
import ./helpers/marks { by_turns, drawn }
import ./helpers/tabs { entries_in, figures_in, meters_and_counts_in, open_drawn, press }

with test_tabs, Speaker = QuietSpeaker {}

fn has_note(tab: BrowserTab, footfall: Str, tick: Int) -> Bool {
  tab.count(css(".score .{footfall}[cx='{tick * 7}']")) == 1
}

// All that each card says, apart from its buttons.
fn card_in(tab: BrowserTab) -> List<Text> {
  tab.texts(css(".score li"))
    .map(it => it.replace(" Earlier Later To beat one Always Call Answer", ""))
}

test "a card shows the meter, where each tap went, and how far they moved" {
  tab = open_tab("/")
  expect tab.count(css(".score li")) == 0

  // The second tap is at 55% of the pulse. That's 5% from a half and 11.7% from two thirds.
  scribble(tab, 100, 100, [(200, 0, 250), (-60, 0, 275), (60, 0, 225), (-200, 0, 99)])
  expect card_in(tab) == ["In twos 3 taps Comes in on beat 1 Twos fit better than threes"]
  expect figures_in(tab) == ["Nudged 1.7% of a pulse, against 3.9% in threes."]
  expect has_note(tab, "heel", 0) and has_note(tab, "toe", 6) and has_note(tab, "toe", 12)
  expect tab.count(css(".score circle")) == 3 and tab.count(css(".step")) == 9
  expect tab.count(css(".nudge[d='M46.2 1v4L42 14v6']")) == 1
  expect tab.name_of(css(".score li > svg")) == "The red scribble: heel, toe, toe"
}

test "a card in threes has twelve steps to the bar" {
  tab = open_tab("/")
  scribble_threes(tab)
  expect card_in(tab) == ["In threes 5 taps Comes in on beat 1 Threes fit better than twos"]
  expect figures_in(tab) == ["Nudged 0.0% of a pulse, against 6.7% in twos."]
  expect [0, 8, 12, 20, 24].all(tick => has_note(tab, "toe", tick))
  expect tab.count(css(".step")) == 13
}

test "a card says when taps were too close to keep, and when the meters tie" {
  tab = open_tab("/")
  scribble(tab, 100, 100, [(200, 0, 250), (-200, 0, 250)])
  expect card_in(tab) == ["In twos 1 tap Comes in on beat 1 Twos and threes fit alike"]
  expect figures_in(tab) == ["Nudged 0.0% of a pulse, as in threes."]
  gaps = [250, 250, 250, 250, 250, 20, 230, 250, 250, 250]
  scribble(tab, 100, 200, List.filled_by(10, i => (if i % 2 == 0 { 50 } else { -50 }, 0, gaps[i])))
  expect tab.texts(css("[data-ink=blue] .count")) == ["8 of 9 taps kept"]
}

test "a long scribble's card turns to each bar as it's danced" {
  tab = open_tab("/")
  tab.set_frame_rate(10)
  scribble(tab, 100, 200, List.filled_by(11, i => (if i % 2 == 0 { 50 } else { -50 }, 0, 250)))
  expect tab.texts(css(".bar")) == ["bar 1 of 2"] and tab.count(css(".score circle")) == 8
  wait(3s)
  expect tab.texts(css(".bar")) == ["bar 2 of 2"] and tab.count(css(".score circle")) == 2
  expect has_note(tab, "toe", 0) and has_note(tab, "toe", 6)
  wait(2s)
  expect tab.texts(css(".bar")) == ["bar 1 of 2"]
}

test "a card's dots stand where they sound, and the first tap's is marked" {
  // Two heels and two toes by turns, for nine taps, with the second tap drawn a little late.
  var jig = Plank()
  times = [250, 525, 750, 1000, 1250, 1500, 1750, 2000, 2250, 2500]
  jig.add(
    drawn([(100, 100, 0)] + List.filled_by(10, i => ([300, 100, 150, 100][i % 4], 100, times[i])))
  )
  tab = open_tab("/#{packing.pack(jig)}")
  expect entries_in(tab) == ["beat 1 of bar 1"] and tab.texts(css(".bar")) == ["bar 1 of 2"]
  expect tab.count(css(".first[d^='M0 ']")) == 1

  // Only the first tap is left in the second bar, which a stopped card turns to.
  press(tab, "red", "Earlier")
  expect entries_in(tab) == ["beat 4½ of bar 2"] and tab.texts(css(".bar")) == ["bar 2 of 2"]
  expect tab.count(css(".score circle")) == 1 and has_note(tab, "heel", 42)
  expect tab.count(css(".first[d^='M294 ']")) == 1

  tab.set_frame_rate(6)
  tab.click("Dance")
  expect tab.texts(css(".bar")) == ["bar 1 of 2"] and tab.count(css(".first")) == 0
  expect has_note(tab, "heel", 0) and has_note(tab, "toe", 6) and has_note(tab, "heel", 42)
  expect tab.count(css(".nudge[d='M4.2 1v4L0 14v6']")) == 1
}

test "a slow scribble's card has a line for each half beat" {
  tab = open_tab("/#{jig_of(:stomp)}")
  expect tab.count(css(".step")) == 9
}

test "the playhead is halfway along the bar after two beats" {
  tab = open_tab("/")
  tab.click("Borrow Stomp")
  tab.type("Tempo", "60")
  wait(2300ms)

  // The dance starts a frame or two after the press, and a tick is 7 units wide.
  expect 23.0 * 7.0 < playhead_place(tab) <= 24.0 * 7.0
}

test "a card's cross shows which scribble it would erase, to a keyboard as to a mouse" {
  tab = open_tab("/")
  for title in ["Stomp", "Skip"] { tab.click("Borrow {title}") }
  has_mouse = each(true, false)
  for ink in ["red", "blue"] {
    cross = "Erase the {ink} scribble"
    if has_mouse { tab.hover(cross) } else { tab.focus(cross) }
    expect tab.count(css(".halo")) == 1 and tab.count(css("[data-ink={ink}] .halo")) == 1
  }

  if has_mouse { tab.hover("Share") } else { tab.focus("Share") }
  expect tab.count(css(".halo")) == 0
}

test "the playhead doesn't jump back when the tempo is raised" {
  tab = open_tab("/")
  tab.click("Borrow Stomp")
  tab.type("Tempo", "60")
  wait(2300ms)
  before = playhead_place(tab)
  tab.type("Tempo", "200")
  wait(20ms)
  expect before < playhead_place(tab) < before + 7.0
}

fn playhead_place(tab: BrowserTab) -> F64 {
  line = tab.attribute(css(".playhead"), "d") else ""
  line[1..].cut(' ').0.to_float() else panic("the line begins with its place")
}

// The four samples twice over, each on another entry, and with the three parts by turns.
fn full_link() -> Text {
  var full = Plank()
  for i in 0..8 {
    ink = full.add(Sample.all[i % 4].mark())
    full.move(ink, :by_places(i * 5 - 6))
    full.choose(ink, Part.all[(i + 1) % 3])
  }

  "/#{packing.pack(full)}"
}

test "eight cards fit a desktop and a phone, where a thumb can hit their buttons" {
  set_time_limit(3m)
  tab = open_tab(full_link())
  (width, least_size) = each((1280, 24.0), (390, 44.0))
  tab.resize(width, 800)
  expect not tab.overflows_horizontally(css("html, .score li, .score [role=group], .score button"))
  cards = tab.bounding_boxes(css(".score li"))
  expect cards.size == 8 and cards.all(it => it.height == cards[0].height)

  controls = tab.bounding_boxes(css(".score :is(button, summary, li > svg)"))
  expect controls.size == 8 * 9
  for i, box in controls {
    expect box.width >= least_size and box.height >= least_size
    expect not controls[..i].any(it => it.overlaps(box))
  }
}

test "a card that says Resting keeps its size, and nothing on it moves or is covered" {
  set_time_limit(3m)
  tab = open_tab(full_link())
  tab.resize(each(1280, 390, 340), 800)
  tab.set_frame_rate(4)
  tab.focus("Dance")
  pieces = css(".score :is(li, button, summary, .entry)")
  stopped = tab.bounding_boxes(pieces)
  tab.press("enter")
  wait(1s)
  expect tab.bounding_boxes(pieces) == stopped

  words = tab.bounding_boxes(css(".resting"))
  others = tab.bounding_boxes(css(".score li > :not(.resting)"))
  expect words.size == 3 and not words.any(word => others.any(it => it.overlaps(word)))
}

test "a long rest is kept, and a bar that has no taps is read out as a rest" {
  set_time_limit(3m)
  var strokes = by_turns([(0, 150), (0, -150)], 9, 500)
  strokes.insert(5, (0, 0, 4500))
  tab = open_drawn(100, 100, strokes)
  expect meters_and_counts_in(tab) == ["In twos", "8 taps"]
  expect tab.texts(css(".bar")) == ["bar 1 of 5"]

  // A recording counts its beats at 120.
  tab.type("Tempo", "120")
  tab.set_frame_rate(8)
  recording = record_dance(tab)
  wait(3s)
  expect tab.texts(css(".bar")) == ["bar 2 of 5"]
  expect tab.name_of(css(".score li > svg")) == "The red scribble: a rest"
  expect recording.beats(:red, after: 6500ms) == "1 2 3 4 14 15 16 17"
}
