// Draws past the plank's edges, where the pen is heard just as if there were room to spare.
import random
import test_tabs { BrowserTab, css, open_tab }
import ./mark { Footfall }
import ./speaker { Speaker }
import ./helpers/gestures { Pointer, scribble }
import ./helpers/listening { QuietSpeaker, beat_of, listen }
import ./helpers/marks { by_turns }
import ./helpers/tabs { meters_and_counts_in, share_jig }

with test_tabs, Speaker = QuietSpeaker {}

// The meter and the count of taps on the card, and then the first eight footfalls and their times.
fn heard_in(tab: BrowserTab) -> (List<Text>, List<Footfall>, List<Int>) {
  tab.set_frame_rate(8)
  tab.click("Dance")
  heard = listen(4s)[..8]
  tab.click("Stop")
  (meters_and_counts_in(tab), heard.map(it => it.0.footfall), beat_of(heard, :red))
}

test "shading that runs past the bottom is eight even heels, after a reload and from a link too" {
  set_time_limit(3m)
  (y, out, back, ms) = each((340, (12, 260), (12, -260), 500), (300, (60, 300), (-40, -300), 300))
  pointer = each(Pointer.all)
  tab = open_tab("/")
  if pointer == :finger { tab.resize(390, 800) }
  tab.set_frame_rate(4)
  scribble(tab, 100, y, by_turns([out, back], 9, ms), motion: :even(5), pointer: pointer)
  tab.click("Stop")

  card: List<Text> = ["In twos", "8 taps"]
  expected = (card, List.filled(8, Footfall.heel), List.filled_by(8, i => i * ms))
  expect heard_in(tab) == expected
  jig = share_jig(tab)
  tab.reload()
  expect heard_in(tab) == expected
  expect heard_in(open_tab("/#{jig}", browser: "friend")) == expected
}

// All that the card and the slider say about a scribble.
fn said_in(tab: BrowserTab) -> (List<Text>, Text?, Text) {
  stave = tab.attribute(css(".score li > svg"), "aria-label")
  (meters_and_counts_in(tab), stave, tab.value("Tempo"))
}

test "a scribble is heard alike from the middle and from each corner, and its ink stays on the plank" {
  set_time_limit(3m)
  (left, top) = (each(15, 785), each(15, 485))
  var rng = random.new(left + top)

  // A test's pointer can't leave the window, which ends a little above the plank.
  var strokes = by_turns([(120, 60), (-120, -60)], 2, 250), down = 0
  for _ in 0..3 {
    to = rng.between(-80, 80)
    strokes.push((rng.between(-80, 80), to - down, 250))
    down = to
  }

  (roomy, cramped) = (open_tab("/"), open_tab("/", browser: "other"))
  for tab in [roomy, cramped] { tab.resize(1600, 900) }
  for (tab, x, y) in [(roomy, 400, 250), (cramped, left, top)] {
    tab.set_frame_rate(4)
    scribble(tab, x, y, strokes, motion: :even(5))
    tab.click("Stop")
  }

  expect said_in(cramped) == said_in(roomy)

  ink = cramped.attribute(css(".scribble .ink"), "points") else ""
  for place in ink.words() {
    (x, y) = place.cut(',')
    expect x.to_int() is some(0..=800) and y?.to_int() is some(0..=500)
  }
}

test "the ink stays on the plank when the pointer leaves it" {
  tab = open_tab("/")
  scribble(tab, 100, 20, [(0, -40, 200), (0, 100, 200)])
  expect tab.attribute(css(".scribble .ink"), "points") == "100,20 100,0 100,30 100,80"
}
