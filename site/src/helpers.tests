import test_tabs { BrowserTab, css, open_blank_tab, wait }
import ./packing
import ./plank { Plank }
import ./sample { Sample }
import ./scribble { Hit, Ink }
import ./speaker { Speaker }

// A speaker that makes no sound. A test reads what it was asked to play from the port's calls.
pub data QuietSpeaker {}

pub QuietSpeaker is Speaker {
  fn wake(self) {}

  fn play(self, _hit: Hit, _due_ms: F64) {}

  fn hush(self, _ink: Ink) {}
}

pub fn the_plank() -> Text { css("#plank") }

// Puts the pen down at (x, y), and then makes each stroke, which is given as (dx, dy, ms). The
// stroke begins with a short move, so that the turn is noticed as promptly as a real hand's is.
pub fn start_scribble(tab: BrowserTab, x: Int, y: Int, strokes: [(Int, Int, Int)]) {
  var across = F64(x), down = F64(y)
  tab.point_at(the_plank(), across, down)
  tab.pointer_down()
  for (dx, dy, ms) in strokes {
    tab.point_at(the_plank(), across + F64(dx) / 2.0, down + F64(dy) / 2.0)
    wait(Duration.from_ms(ms))
    across += F64(dx)
    down += F64(dy)
    tab.point_at(the_plank(), across, down)
  }
}

pub fn scribble(tab: BrowserTab, x: Int, y: Int, strokes: [(Int, Int, Int)]) {
  start_scribble(tab, x, y, strokes)
  tab.pointer_up()
}

// Heel, toe, toe, heel, 250 ms apart, which is twos at 120 beats a minute.
pub fn scribble_twos(tab: BrowserTab) {
  scribble(tab, 100, 100, [
    (200, 0, 250), (-60, 10, 250), (60, 10, 250), (-200, 10, 250), (100, 10, 250),
  ])
}

// Five toe taps, 400 and 200 ms apart by turns, which is threes at 100 beats a minute.
pub fn scribble_threes(tab: BrowserTab) {
  scribble(tab, 500, 300, [
    (10, 80, 200), (10, -80, 400), (10, 80, 200), (10, -80, 400), (10, 80, 200), (10, -80, 200),
  ])
}

pub fn inks_on_plank(tab: BrowserTab) -> List<Text> {
  ["red", "blue", "green", "purple", "black", "teal", "pink", "brown"]
    .filter(ink => tab.count(css(".scribble[data-ink={ink}]")) == 1)
    .map(ink => Text(ink))
}

// The part after the "#" in a link to a jig that's just this sample.
pub fn jig_of(sample: Sample) -> Text {
  var jig = Plank()
  _ = jig.add(sample.mark()) catch _ { panic("a sample has taps") }
  packing.pack(jig)
}

// The hits that the speaker has been sent since the first `count`, with when each was due.
pub fn heard_since(count: Size) -> List<(Hit, F64)> {
  Speaker.play.calls[count..].map(call => (call.args.hit, call.args.due_ms))
}

// Waits, and returns what was heard meanwhile.
pub fn listen(time: Duration) -> List<(Hit, F64)> {
  before = Speaker.play.calls.size
  wait(time)
  heard_since(before)
}

// The milliseconds from the first of these hits to each of those in one ink.
pub fn beat_of(heard: [(Hit, F64)], ink: Ink) -> List<Int> {
  heard
    .filter(it => it.0.ink == ink)
    .map(it => (it.1 - heard[0].1).round().to_int_clamped(0, 100_000))
}

// Presses one of the buttons on a scribble's card.
pub fn press(tab: BrowserTab, ink: Str, label: Str) {
  tab.click(css("[data-ink={ink}] button", text: label))
}

// What each card says after "Comes in on".
pub fn entries_in(tab: BrowserTab) -> List<Text> {
  tab.texts(css(".entry")).map(it => Text(it.strip_prefix("Comes in on ") else "unreadable: {it}"))
}

// The part that's chosen on each card.
pub fn parts_in(tab: BrowserTab) -> List<Text> { tab.texts(css(".score [aria-pressed=true]")) }

// Your own jig is Stomp at 120 beats a minute, so a beat is 500 ms, with a heel on each.
pub fn open_stomp_at_120() -> BrowserTab {
  var jig = Plank()
  _ = jig.add(Sample.stomp.mark()) catch _ { panic("a sample has taps") }
  jig.tempo = 120
  tab = open_blank_tab()
  tab.store(:local, "plank", "\"{packing.pack(jig)}\"")
  tab.visit("/")
  tab.set_frame_rate(8)
  tab
}

// The beats on which one ink's hits were due, at 120 beats a minute. The dance's first is beat 1,
// and its second bar begins on beat 5.
pub fn beats_of(heard: [(Hit, F64)], ink: Ink, start_ms: F64) -> Text {
  heard
    .filter(it => it.0.ink == ink)
    .map(
      it => ((it.1 - start_ms) / 500.0 + 1.0).to_fixed(2).replace(".00", "").replace(".50", ".5")
    )
    .join(" ")
}

// Presses Dance, and waits for the red scribble's first tap to be cued. Gives the time when it's
// due.
pub fn start_dance(tab: BrowserTab) -> F64 {
  before = Speaker.play.calls.size
  tab.click("Dance")
  while Speaker.play.calls.size == before { wait(125ms) }

  Speaker.play.calls[before].args.due_ms
}
