// Opens the scribbles of jigs that were packed in versions 1 to 4.
//
// They're heard by today's rules, but their paces and entries were chosen for what was heard then.
// So the old rules are run too, to tell what has changed. People keep links, so those rules have
// to stay fixed. They're all named in this file, and old_jigs.tests pins their answers.
import ./bar { Pace, Tempo, bar_ticks, beat_ticks }
import ./geometry { Point }
import ./guess { guess_pulse }
import ./hearing { find_pulse }
import ./link_text { Reader }
import ./mark { Mark }
import ./pulse { Period, Pulse }
import ./scribble { Ink, Part, Scribble }
import ./triangle { is_triangle }
import ./turn { Sign }

// One scribble, just as it was packed.
data OldScribble { ink: Ink, pace: Pace, entry: Int, part: Part, points: List<Point> }

// Gives none for one that's damaged.
pub fn read_scribble(edit reader: Reader, version: Int, tempo: Tempo) -> Scribble? {
  hear_afresh(try read_fields(edit reader, version), version, tempo)
}

// Entries came in version 3, parts in version 4, and points off the plank only in version 5.
fn read_fields(edit reader: Reader, version: Int) -> OldScribble? {
  ink = try Ink.all.get(try reader.number())
  pace = try Pace.all.get(try reader.number())
  entry = if version >= 3 { (try reader.number()) * bar_ticks + (try reader.number()) } else { 0 }
  part = if version >= 4 { try Part.all.get(try reader.number()) } else { Part.always }
  points = try reader.points()
  if points.any(it => it.spot() != it) { return none }
  OldScribble { ink, pace, entry, part, points }
}

fn hear_afresh(saved: OldScribble, version: Int, tempo: Tempo) -> Scribble? {
  (old_mark, new_mark) = (try old_mark_through(saved.points), try mark.through(saved.points))
  if old_mark.taps.is_empty() or new_mark.taps.is_empty() { return none }
  (old_pulse, new_pulse) = (old_pulse_of(old_mark), find_pulse(new_mark))

  var pace = saved.pace
  if version == 1 {
    pace = pace_after_version_1(pace, old_mark, old_pulse.period_ms, tempo)
  }

  pace = pace_after_version_4(pace, old_pulse.period_ms, new_pulse.period_ms, tempo)

  var scribble = Scribble(saved.ink, new_mark, pace)
  scribble.choose(saved.part)

  // An entry that isn't one of this scribble's places has been damaged, unless those have changed.
  scribble.enter_near(saved.entry)
  has_changed = old_mark != new_mark or old_pulse != new_pulse
  if scribble.entry == saved.entry or has_changed { scribble } else { none }
}

// These three old rules are still today's too, so they share its code. Before you change what that
// code answers, put a copy of it here.
fn old_pulse_of(old_mark: Mark) -> Pulse { guess_pulse(old_mark) }

fn was_triangle_since_version_2(old_mark: Mark) -> Bool { is_triangle(old_mark) }

fn old_pace_for(period_ms: Period, tempo: Tempo) -> Pace { bar.pace_for(period_ms, tempo) }

// The mark with the taps that versions 1 to 4 heard. Today's rules find a tap wherever these find
// their first, if not sooner, so no old scribble is left without one.
fn old_mark_through(points: [Point]) -> Mark? {
  var old_mark = Mark(try points.first())
  for point in points[1..] {
    if old_mark.add_point(point) { old_mark.heed(old_look(old_mark)) }
  }

  old_mark
}

// Their only turn was a reversal, of 75 degrees between strokes of 10 units. It was timed at its
// corner, or 80 ms before it showed if that was later. This is apart from turn.stet on purpose.
fn old_look(old_mark: Mark) -> Sign {
  (start, tip) = (old_mark.points[old_mark.stroke_start], old_mark.points[old_mark.stroke_tip])
  latest = old_mark.last_point()
  (length, further) = (start.distance(tip), tip.distance(latest))
  ahead = (tip.x - start.x) * (latest.x - tip.x) + (tip.y - start.y) * (latest.y - tip.y)
  if old_mark.stroke_tip == old_mark.stroke_start or length < 10.0 { return :onward }
  if F64(ahead) > 0.25 * length * further { return :onward }
  if further < 10.0 { :unsure } else { :turned(old_mark.stroke_tip, max(tip.ms, latest.ms - 80)) }
}

// Version 1 had another rule for triangles. If that misheard the figure, its pace is chosen afresh.
// Any other is kept, since the tempo may have been slid after it was chosen.
fn pace_after_version_1(pace: Pace, old_mark: Mark, old_ms: Period, tempo: Tempo) -> Pace {
  if was_triangle_in_version_1(old_mark) == was_triangle_since_version_2(old_mark) { return pace }

  // These links were danced before a pulse could be four beats, and have to sound as they did.
  afresh = old_pace_for(old_ms, tempo)
  if afresh == :stately { :slow } else { afresh }
}

fn was_triangle_in_version_1(old_mark: Mark) -> Bool {
  corners = old_mark.taps.map(tap => old_mark.points[tap.corner])
  corners.size >= 5 and mismatch(corners, 3) < mismatch(corners, 2)
}

// How unlike a stroke is, on average, to the one that comes `lag` strokes later.
fn mismatch(corners: [Point], lag: Int) -> F64 {
  var total = 0.0
  for i in lag + 1..corners.size {
    (from, to) = (corners[i - 1], corners[i])
    (earlier_from, earlier_to) = (corners[i - 1 - lag], corners[i - lag])
    across = (to.x - from.x) - (earlier_to.x - earlier_from.x)
    down = (to.y - from.y) - (earlier_to.y - earlier_from.y)
    total += F64(across).hypot(F64(down))
  }

  total / F64(corners.size - lag - 1)
}

// A pace is also chosen afresh if its pulse has changed by over a quarter since version 4.
fn pace_after_version_4(pace: Pace, old_ms: Period, new_ms: Period, tempo: Tempo) -> Pace {
  if 4 * max(old_ms, new_ms) <= 5 * min(old_ms, new_ms) { return pace }
  if pace == old_pace_for(old_ms, tempo) { return bar.pace_for(new_ms, tempo) }

  // The tempo has been slid, so this scribble stays as much quicker or slower as the others.
  bar.pace_near(F64(pace.pulse_ticks * new_ms) / F64(beat_ticks * old_ms))
}
