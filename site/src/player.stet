// Runs the dance, a frame at a time.
import ./conductor { Conductor, Cue }
import ./doll { Doll }
import ./dragging
import ./pen
import ./retrace
import ./scribble { Hit, Ink, Scribble }
import ./speaker { Speaker }
import ./studio

// More than this many ripples are never visible at once.
const most_ripples = 24

// The ring that spreads from a corner as its tap sounds.
pub data Ripple { key number: Int, hit: Hit }

pub var dancer = Doll {}
pub var ripples: List<Ripple> = []

pub var is_playing = false

// How far the dance has got, in ticks, or none while it's stopped.
pub var playhead: F64? = none

// This is made at the first frame after the dance starts, since it counts by the frames' clock.
var timekeeper: Conductor? = none

pub fn has_come_in(ink: Ink) -> Bool { @timekeeper?.come_in.has(ink) else false }

pub fn is_resting(scribble: Scribble) -> Bool {
  @playhead is some(playhead)
    and retrace.is_resting(scribble, playhead, has_come_in: has_come_in(scribble.ink))
}

// The tick that the dance was on at a recent moment, or 0 if it wasn't going.
pub fn tick_at(ms: F64) -> Size { @timekeeper?.tick_at(ms, studio.jigs.shown.tempo) else 0 }

task run_frames {
  run while @is_playing or not @dancer.is_still()

  var last_ms = await Window.next_frame()
  loop {
    now_ms = await Window.next_frame()
    @dancer.advance((now_ms - last_ms) / 1000.0, now_ms, @timekeeper?.waiting else [])
    if @is_playing { keep_time(now_ms) }
    last_ms = now_ms
  }
}

fn keep_time(now_ms: F64) {
  // The speaker gets just what the conductor cues, in order, and with the times that it gave.
  claim every Conductor.look_ahead(_, _, _) returned cues {
    identical(
      Speaker.play.calls.map(call => Cue { hit: call.args.hit, due_ms: call.args.due_ms }),
      cues,
    )
  }

  if @timekeeper is none { @timekeeper = Conductor(now_ms) }
  edit conductor = @timekeeper else panic("it has just been made")
  for cue in conductor.look_ahead(now_ms, dragging.plank) { Speaker.play(cue.hit, cue.due_ms) }
  @playhead = conductor.playhead(now_ms, studio.jigs.shown.tempo)
  for hit in conductor.take_due(now_ms) { show(hit) }
}

fn show(hit: Hit) {
  @dancer.strike(hit)
  @ripples.push(Ripple { number: (@ripples.last()?.number else 0) + 1, hit })
  if @ripples.size > most_ripples { _ = @ripples.remove(0) }
}

// Sounds a tap that the pen has just made.
pub fn strike_now(hit: Hit, now_ms: F64) {
  // The pen never sounds in a scribble's ink, or erasing that one would silence the pen too.
  proved require not studio.jigs.shown.has(hit.ink)

  Speaker.play(hit, now_ms)
  show(hit)
}

// Starts from the top of the bar, unless the dance is already going.
pub fn play() {
  Speaker.wake()
  @is_playing = not studio.jigs.shown.scribbles.is_empty()
}

pub fn stop() {
  claim every ink: Ink { Speaker.hush(ink) called }

  for ink in Ink.all { Speaker.hush(ink) }
  @is_playing = false
  @playhead = none
  @timekeeper = none
  pen.lose_the_beat()
}

pub fn toggle() {
  if @is_playing { stop() } else { play() }
}

// Silences one scribble, including the hits that it has already cued.
pub fn silence(ink: Ink) {
  claim Speaker.hush.calls.map(call => call.args.ink) == [ink]

  Speaker.hush(ink)
  if edit @timekeeper is some(conductor) { conductor.withdraw(ink) }
  @ripples.retain(ripple => ripple.hit.ink != ink)
}
