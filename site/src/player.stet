// Runs the dance, a frame at a time.
import ./conductor { Conductor }
import ./scribble { Ink }
import ./speaker { Speaker }
import ./studio

pub var is_playing = false

// How far the dance has got, in ticks, or none while it's stopped.
pub var playhead: F64? = none

// This is made at the first frame after the dance starts, since it counts by the frames' clock.
var timekeeper: Conductor? = none

task run_frames {
  run while @is_playing

  loop { keep_time(await Window.next_frame()) }
}

fn keep_time(now_ms: F64) {
  if @timekeeper is none { @timekeeper = Conductor(now_ms) }
  edit conductor = @timekeeper else return
  for cue in conductor.look_ahead(now_ms, studio.plank) { Speaker.play(cue.hit, cue.due_ms) }
  _ = conductor.take_due(now_ms)
  @playhead = conductor.playhead(now_ms, studio.plank.tempo)
}

// Starts from the top of the bar, unless the dance is already going.
pub fn play() {
  Speaker.wake()
  @is_playing = not studio.plank.scribbles.is_empty()
}

pub fn stop() {
  for ink in Ink.all { Speaker.hush(ink) }
  @is_playing = false
  @playhead = none
  @timekeeper = none
}

pub fn toggle() {
  if @is_playing { stop() } else { play() }
}
