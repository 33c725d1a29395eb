// Listens to the page through a fake speaker.
import test_tabs { BrowserTab, wait }
import ../scribble { Hit, Ink }
import ../speaker { Speaker }

// A speaker that makes no sound. A test reads what it was asked to play from the port's calls.
pub data QuietSpeaker {}

pub QuietSpeaker is Speaker {
  fn wake(self) {}

  fn play(self, _hit: Hit, _due_ms: F64) {}

  fn hush(self, _ink: Ink) {}
}

// The hits that the speaker has been sent since the first `count`, with when each was due.
pub fn heard_since(count: Size) -> List<(Hit, F64)> {
  Speaker.play.calls[count..].map(call => (call.args.hit, call.args.due_ms))
}

// Waits, and returns what was heard meanwhile.
pub fn listen(time: Duration) -> List<(Hit, F64)> {
  before = Speaker.play.calls.size
  wait(time)
  heard_since(before)
}

// The milliseconds from the first of these hits to each of those in one ink.
pub fn beat_of(heard: [(Hit, F64)], ink: Ink) -> List<Int> {
  heard
    .filter(it => it.0.ink == ink)
    .map(it => (it.1 - heard[0].1).round().to_int_clamped(0, 100_000))
}

// The beats on which one ink's hits were due, at 120 beats a minute. The dance's first is beat 1,
// and its second bar begins on beat 5.
pub fn beats_of(heard: [(Hit, F64)], ink: Ink, start_ms: F64) -> Text {
  heard
    .filter(it => it.0.ink == ink)
    .map(
      it => ((it.1 - start_ms) / 500.0 + 1.0).to_fixed(2).replace(".00", "").replace(".50", ".5")
    )
    .join(" ")
}

// Presses Dance, and waits for the red scribble's first tap to be cued. Gives the time when it's
// due.
pub fn start_dance(tab: BrowserTab) -> F64 {
  before = Speaker.play.calls.size
  tab.click("Dance")
  while Speaker.play.calls.size == before { wait(125ms) }

  Speaker.play.calls[before].args.due_ms
}

// What has been heard since the dance was started. `from` counts the hits that came before.
pub data Recording { from: Size, start_ms: F64 }

// Presses Dance. The first tap to be cued has to be on beat 1, as Stomp's first heel is.
pub fn record_dance(tab: BrowserTab) -> Recording {
  from = Speaker.play.calls.size
  Recording { from, start_ms: start_dance(tab) }
}

// The beats on which one ink has been heard, after listening for this much longer.
pub fn Recording.beats(self, ink: Ink, after: Duration = 0s) -> Text {
  wait(after)
  beats_of(heard_since(@from), ink, @start_ms)
}
