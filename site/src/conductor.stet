// Counts ticks against the clock, and cues each hit a little before it's due. That gives the
// speaker time to play it exactly, and the doll time to lift its foot.
import ./bar { Tempo, bar_ticks, beat_ticks, quickest_tempo, tick_ms }
import ./geometry { longest_mark_ms }
import ./plank { Plank }
import ./scribble { Hit, Ink }

pub const look_ahead_ms = 200.0

// The pause before the first tick, in which the first strokes start to redraw themselves.
pub const count_in_ms = 300.0

// A turn of the pen may not be noticed until the mark ends, so this many ticks are remembered.
const most_spans = longest_mark_ms * quickest_tempo * beat_ticks / 60_000 + bar_ticks

// Adding up the ticks' lengths can leave one due a hair late, which mustn't decide a tie.
const rounding_ticks = 0.0001

pub data Cue { hit: Hit, due_ms: F64 }

// A tick lasts for as long as the tempo said when it was cued.
data Span { tick: Size, from_ms: F64, length_ms: F64 }

pub type Conductor {
  // The first tick that hasn't been cued, and when it's due.
  next_tick: Size = 0,
  next_tick_ms: F64,
  // What has been cued but isn't due yet, with the soonest first.
  pub readonly waiting: List<Cue> = [],
  // The latest ticks to have been cued, in order.
  spans: List<Span> = [],
  // The scribbles that have been heard. If one is moved, it doesn't wait for its entry again.
  pub readonly come_in: Set<Ink> = Set(),
}

pub fn Conductor.new(now_ms: F64) -> Conductor { Conductor { next_tick_ms: now_ms + count_in_ms } }

// Cues the hits that will soon be due, and returns them. None is ever returned twice.
pub fn Conductor.look_ahead(edit self, now_ms: F64, plank: Plank) -> List<Cue> {
  // It goes on from the tick that was next, and cues all that sounds on each tick, in order.
  claim @next_tick >= old @next_tick
  claim result.map(cue => cue.hit) == hits_between(plank, old @come_in, old @next_tick, @next_tick)

  // Each cue then waits for the doll, behind the earlier ones unless there was a stall.
  claim identical(@waiting, (if old @next_tick_ms < now_ms { [] } else { old @waiting }) + result)

  // It stops only when it has looked far enough.
  claim not @next_tick_ms < now_ms + look_ahead_ms

  // After a stall, such as a hidden tab, the dance picks up where it was and doesn't rush to catch
  // up.
  if @next_tick_ms < now_ms {
    @next_tick_ms = now_ms
    @waiting.clear()
  }

  var cues = List<Cue>()
  while @next_tick_ms < now_ms + look_ahead_ms {
    for hit in heard_at(plank, @come_in, @next_tick) {
      cues.push(Cue { hit, due_ms: @next_tick_ms })
    }

    @spans.push(Span { tick: @next_tick, from_ms: @next_tick_ms, length_ms: tick_ms(plank.tempo) })
    @next_tick += 1
    @next_tick_ms += tick_ms(plank.tempo)
  }

  if @spans.size > most_spans { @spans.remove_range(0, @spans.size - most_spans) }
  @waiting.extend(cues)
  cues
}

spec fn hits_between(plank: Plank, come_in: Set<Ink>, from: Size, to: Size) -> [Hit] {
  range_list(from, to).flat_map(tick => heard_at(plank, come_in, tick))
}

// When the dance starts, a scribble is silent until its entry.
fn heard_at(plank: Plank, come_in: Set<Ink>, tick: Size) -> List<Hit> {
  claim result == plank.hits_at(tick).filter(hit => result.has(hit))

  // Nothing is held back but a scribble that's still waiting to come in.
  claim every scribble in plank.scribbles {
    if scribble.hit_at(tick) is some(hit) {
      result.has(hit) == (tick >= scribble.entry or come_in.has(scribble.ink))
    }
  }

  plank.hits_at(tick)
    .filter(hit => come_in.has(hit.ink) or not plank.is_before_entry(hit.ink, tick))
}

// Removes and returns the hits whose time has come.
pub fn Conductor.take_due(edit self, now_ms: F64) -> List<Hit> {
  due = @waiting.filter(cue => cue.due_ms <= now_ms).map(cue => cue.hit)
  @waiting.retain(cue => cue.due_ms > now_ms)
  for hit in due { @come_in.add(hit.ink) }
  due
}

// Withdraws the cues of a scribble that has been erased.
pub fn Conductor.withdraw(edit self, ink: Ink) {
  claim identical(@waiting, (old @waiting).filter(cue => cue.hit.ink != ink))

  @waiting.retain(cue => cue.hit.ink != ink)
  _ = @come_in.swap_remove(ink)
}

// How far the dance had got at a recent moment, in ticks. It's negative during the count-in, and
// stands still during a stall.
pub fn Conductor.playhead(self, ms: F64, tempo: Tempo) -> F64 {
  span = @spans.last_where(it => it.from_ms <= ms)
    else @spans.first()
    else Span { tick: @next_tick, from_ms: @next_tick_ms, length_ms: tick_ms(tempo) }
  F64(span.tick) + min((ms - span.from_ms) / span.length_ms, 1.0)
}

// The tick that the dance was on at a recent moment. Until the first beat, that's 0.
pub fn Conductor.tick_at(self, ms: F64, tempo: Tempo) -> Size {
  (@playhead(ms, tempo) + rounding_ticks).floor().to_int_clamped(0, @next_tick)
}
