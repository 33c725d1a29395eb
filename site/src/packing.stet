// Packs a plank into text that fits in a link. Only the pen's movements are packed, and unpacking
// tidies them afresh, so no link can hold a rhythm that breaks the rules.
//
// The text is base64 of a list of numbers: the version, the tempo, and then for each scribble its
// ink, its pace, its entry as whole bars and ticks, its part, its count of points, and each point's
// difference from the one before.
import codec
import ./bar { Pace, Tempo, bar_ticks, beat_ticks }
import ./geometry { Coordinate, Elapsed, Point }
import ./mark { Mark }
import ./plank { Plank }
import ./pulse
import ./scribble { Ink, Part, Scribble }
import ./triangle { is_triangle }

// Versions 1 to 4 have no points off the plank, and their paces and entries were chosen by other
// rules for taps and pulses. 1 to 3 have no parts, 1 and 2 have no entries, and version 1's paces
// were chosen by another rule for triangles.
const version = 5
const origin = Point { x: 0, y: 0, ms: 0 }

pub fn pack(plank: Plank) -> Text {
  // Every plank can be packed.
  claim never panics

  var bytes = List<u8>()
  put(edit bytes, version)
  put(edit bytes, plank.tempo)
  for scribble in plank.scribbles {
    (bars, ticks) = (scribble.entry / bar_ticks, scribble.entry % bar_ticks)
    for number in [Int(scribble.ink), Int(scribble.pace), bars, ticks, Int(scribble.part)] {
      put(edit bytes, number)
    }

    put(edit bytes, scribble.mark.points.size)
    var last = origin
    for point in scribble.mark.points {
      for difference in [point.x - last.x, point.y - last.y, point.ms - last.ms] {
        put(edit bytes, if difference < least_number { difference + wrap } else { difference })
      }

      last = point
    }
  }

  codec.base64_url(bytes)
}

// Gives none for text that's damaged, or isn't a plank at all.
pub fn unpack(text: Str) -> Plank? {
  var reader = Reader { bytes: try codec.from_base64_exact(text, codec.base64_url_safe) }
  packed_version = try reader.number()
  if not 1 <= packed_version <= version { return none }

  var plank = Plank()
  plank.tempo = try Tempo.of(try reader.number())
  while reader.at < reader.bytes.size {
    saved = try reader.scribble(packed_version, plank.tempo)
    if not plank.restore(saved) { return none }
  }

  plank
}

// A pace that was chosen for a pulse that's no longer heard is chosen afresh. Any other is kept,
// since the tempo may have been slid after it was chosen.
fn pace_after_version_1(old_mark: Mark, pace: Pace, tempo: Tempo) -> Pace {
  if was_triangle_in_version_1(old_mark) == is_triangle(old_mark) { return pace }

  // These links were danced before a pulse could be four beats, and have to sound as they did.
  afresh = bar.pace_for(pulse.guess(old_mark).period_ms, tempo)
  if afresh == :stately { :slow } else { afresh }
}

// The same goes for a pulse that has changed by over a quarter since version 4.
fn pace_after_version_4(old_mark: Mark, drawing: Mark, pace: Pace, tempo: Tempo) -> Pace {
  (old_ms, new_ms) = (pulse.guess(old_mark).period_ms, pulse.find(drawing).period_ms)
  if 4 * max(old_ms, new_ms) <= 5 * min(old_ms, new_ms) { return pace }
  if pace == bar.pace_for(old_ms, tempo) { return bar.pace_for(new_ms, tempo) }

  // The tempo has been slid, so this scribble stays as much quicker or slower as the others.
  bar.pace_near(F64(pace.pulse_ticks * new_ms) / F64(beat_ticks * old_ms))
}

fn was_triangle_in_version_1(drawing: Mark) -> Bool {
  corners = drawing.taps.map(tap => drawing.points[tap.corner])
  corners.size >= 5 and mismatch(corners, 3) < mismatch(corners, 2)
}

// How unlike a stroke is, on average, to the one that comes `lag` strokes later.
fn mismatch(corners: [Point], lag: Int) -> F64 {
  var total = 0.0
  for i in lag + 1..corners.size {
    (from, to) = (corners[i - 1], corners[i])
    (earlier_from, earlier_to) = (corners[i - 1 - lag], corners[i - lag])
    across = (to.x - from.x) - (earlier_to.x - earlier_from.x)
    down = (to.y - from.y) - (earlier_to.y - earlier_from.y)
    total += F64(across).hypot(F64(down))
  }

  total / F64(corners.size - lag - 1)
}

// Most numbers are small, and take one byte. The others take two more, after this marker.
const long_marker = 255
const least_number = -1000

// A leap off the plank can be less than that, so it wraps round to the numbers that no leap needs.
const wrap = 65_536

fn put(edit bytes: List<u8>, number: Int) {
  if -127 <= number <= 127 { return bytes.push(u8(number + 127)) }
  bytes.push(long_marker)
  bytes.put_be16(u16(number - least_number))
}

type Reader { bytes: List<u8>, at: Size = 0 }

fn Reader.number(edit self) -> Int? {
  first = try @bytes.get(@at)
  @at += 1
  if first != long_marker { return Int(first) - 127 }

  long = try @bytes.be16(@at)
  @at += 2
  Int(long) + least_number
}

fn Reader.difference(edit self) -> Int? {
  number = try @number()
  if number > wrap / 2 { number - wrap } else { number }
}

fn Reader.scribble(edit self, packed_version: Int, tempo: Tempo) -> Scribble? {
  ink = try Ink.all.get(try @number())
  var pace = try Pace.all.get(try @number())
  entry = if packed_version >= 3 { (try @number()) * bar_ticks + (try @number()) } else { 0 }
  part = if packed_version >= 4 { try Part.all.get(try @number()) } else { Part.always }
  var points = List<Point>()
  for _ in 0..try @number() { points.push(try @point_after(points.last() else origin)) }

  drawing = try mark.through(points)
  if drawing.taps.is_empty() { return none }

  var is_heard_afresh = false
  if packed_version < 5 {
    old_mark = try mark.through_as_in_version_4(points)
    if old_mark.taps.is_empty() or points.any(it => it.spot() != it) { return none }
    if packed_version == 1 { pace = pace_after_version_1(old_mark, pace, tempo) }
    pace = pace_after_version_4(old_mark, drawing, pace, tempo)
    is_heard_afresh = old_mark != drawing or pulse.guess(old_mark) != pulse.find(drawing)
  }

  var saved = Scribble(ink, drawing, pace)
  saved.choose(part)

  // An entry that isn't one of this scribble's places has been damaged, unless those have changed.
  saved.enter_near(entry)
  if saved.entry == entry or is_heard_afresh { saved } else { none }
}

fn Reader.point_after(edit self, last: Point) -> Point? {
  x = try Coordinate.of(last.x + try @difference())
  y = try Coordinate.of(last.y + try @difference())
  Point { x, y, ms: try Elapsed.of(last.ms + try @difference()) }
}
