// Works out how a scribble redraws itself. The nib reaches each kept corner just as its tap sounds,
// and in between it speeds up and slows down as the hand did.
import ./geometry { Spot }
import ./scribble { Scribble }

// On this tick, the nib is at this one of the mark's points. It may be past the phrase's end.
data Waypoint { tick: F64, point: Size }

pub type Route {
  points: List<Spot>,
  // How much ink has been laid at each point.
  lengths: List<F64>,
  waypoints: List<Waypoint>,
  phrase_ticks: F64,
}

// `length` is how much of the mark has been redrawn.
pub data Nib { x: F64, y: F64, length: F64, is_down: Bool }

pub fn Route.new(scribble: Scribble) -> Route {
  points = scribble.mark.spots()
  var lengths: List<F64> = [0.0]
  for i in 1..points.size {
    lengths.push(lengths[i - 1] + points[i - 1].distance(points[i]))
  }

  Route {
    points,
    lengths,
    waypoints: waypoints_of(scribble),
    phrase_ticks: F64(scribble.phrase_ticks()),
  }
}

// The strokes before the first tap and after the last one share the gap between those taps.
fn margin_of(scribble: Scribble) -> F64 {
  last = scribble.rhythm.notes[scribble.rhythm.notes.size - 1]
  gap = scribble.phrase_ticks() - scribble.tick_of(last)
  min(F64(scribble.step_ticks()), F64(gap) / 2.0)
}

// To the eye, a time round begins with the stroke that leads to its first tap, so that a scribble
// is redrawn whole or not at all. The wait for its entry goes with its first time round.
pub fn is_resting(scribble: Scribble, playhead: F64, has_come_in: Bool = false) -> Bool {
  tick = (playhead + margin_of(scribble)).floor().to_int() else panic("the playhead counts ticks")
  if tick < scribble.entry and not has_come_in { return scribble.rests_in(0) }
  scribble.rests_at(tick)
}

fn waypoints_of(scribble: Scribble) -> List<Waypoint> {
  entry = F64(scribble.entry)
  corners = scribble.rhythm.notes.map(note => Waypoint {
    tick: entry + F64(scribble.tick_of(note)),
    point: scribble.mark.taps[note.tap].corner,
  })

  last_tick = corners[corners.size - 1].tick
  margin = margin_of(scribble)
  start = Waypoint { tick: entry - margin, point: 0 }
  end = Waypoint { tick: last_tick + margin, point: scribble.mark.points.size - 1 }
  [start] + corners + [end]
}

// The nib waits for the scribble's entry, unless the scribble came in before it was moved there.
pub fn Route.nib_at(self, playhead: F64, has_come_in: Bool = false) -> Nib {
  start = @waypoints[0].tick
  if playhead < start and not has_come_in { return Nib { ..@nib_on(0), is_down: false } }

  tick = playhead - ((playhead - start) / @phrase_ticks).floor() * @phrase_ticks
  next = max(1, @waypoints.partition_point(it => it.tick <= tick))
  if next == @waypoints.size { return Nib { ..@nib_on(@points.size - 1), is_down: false } }

  (from, to) = (@waypoints[next - 1], @waypoints[next])
  @nib_between(from.point, to.point, (tick - from.tick) / (to.tick - from.tick))
}

// Where the hand was when this share of the time from one point to another had passed.
fn Route.nib_between(self, from: Size, to: Size, share: F64) -> Nib {
  ms = mix(F64(@points[from].ms), F64(@points[to].ms), share)
  next = from + @points[from..to].partition_point(it => F64(it.ms) < ms)
  if next == from { return @nib_on(from) }

  (a, b) = (@nib_on(next - 1), @nib_on(next))
  (a_ms, b_ms) = (F64(@points[next - 1].ms), F64(@points[next].ms))
  along = (ms - a_ms) / max(b_ms - a_ms, 1.0)
  Nib {
    x: mix(a.x, b.x, along),
    y: mix(a.y, b.y, along),
    length: mix(a.length, b.length, along),
    is_down: true,
  }
}

fn Route.nib_on(self, index: Size) -> Nib {
  Nib { x: F64(@points[index].x), y: F64(@points[index].y), length: @lengths[index], is_down: true }
}

fn mix(from: F64, to: F64, share: F64) -> F64 { from + (to - from) * share }
