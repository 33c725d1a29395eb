// Tells where the pen turned, and when. There are two ways to find a turn. A sharp corner shows in
// the arms either side of it. A curve has no corner, but in the end it heads away from the line of
// the stroke so far, which is a reversal.
import ./geometry { Elapsed, Point, bow_of, longest_mark_ms }

// Anything shorter is a tremor of the hand, and not a stroke.
const shortest_stroke = 10.0

// That's about 75 degrees, which is where a reversal starts. A sharp corner needs more, since
// `is_sharp` allows for a slip: about 80 between long arms, and nearly 90 between the shortest.
const turn_cosine = 0.25

// A corner is looked for between arms of each of these lengths. Short arms find it in a small
// zigzag, and long ones find it when it's rounded, or falls between two of the pen's reports.
const arm_lengths: List<F64> = [shortest_stroke, 20.0, 40.0, 80.0]

// Looking no further back than this for a corner keeps a pen that trembles on the spot from slowing
// the page.
const most_points_in_a_corner = 300

// An arm that bows by more than this share of its length is a curve or a tremor.
const deepest_bow = 0.12

// A pen that's clear of its corner at the first report set off at most this long before.
const longest_turn_ms = 80

// What the pen's latest point shows. It's unsure while the pen has left the line of its stroke by
// no more than a tremor.
pub type Sign = onward | unsure | turned(corner: Size, ms: Elapsed)

// Looks at the last of these points, where the stroke so far runs from `start` to `tip`. This has
// to find a tap wherever the rule in old_jigs.stet finds its first, or an old jig would be refused.
pub fn look(points: [Point], start: Size, tip: Size) -> Sign {
  proved require start <= tip < points.size
  proved require every i in 1..points.size { points[i - 1].ms <= points[i].ms }

  from = max(start, points.size - most_points_in_a_corner)
  if sharp_corner(points[from..]) is some(corner) { return turned_at(points, from + corner) }

  latest = points[points.size - 1]
  if tip == start or carries_on(points[start], points[tip], latest) { return :onward }
  if points[tip].distance(latest) < shortest_stroke { :unsure } else { turned_at(points, tip) }
}

fn turned_at(points: [Point], corner: Size) -> Sign {
  proved require corner < points.size
  proved require every i in 1..points.size { points[i - 1].ms <= points[i].ms }

  :turned(corner, set_off_ms(points[corner..]))
}

// Whether `next` continues the stroke from `start` to `tip`.
fn carries_on(start: Point, tip: Point, next: Point) -> Bool {
  length = start.distance(tip)
  if length < shortest_stroke { return true }

  ahead = (tip.x - start.x) * (next.x - tip.x) + (tip.y - start.y) * (next.y - tip.y)
  F64(ahead) > turn_cosine * length * tip.distance(next)
}

// If the stroke has only just gone round a sharp corner, this gives the index of that point. Just
// the arms either side of it count, so it doesn't matter which way the pen went before.
fn sharp_corner(stroke: [Point]) -> Size? {
  require stroke.size > 0
  claim if result is some(corner) { 0 < corner < stroke.size - 1 }

  end = stroke.size - 1
  for length in arm_lengths {
    from = back_from(stroke, back_from(stroke, end, length), length)
    if stroke[from..].all(it => it.is_within(shortest_stroke, stroke[end])) { return none }

    corner = from + apex(stroke[from..])
    start = back_from(stroke, corner, length)
    if start < corner < end and is_sharp(stroke[start..=corner], stroke[corner..]) { return corner }
  }

  none
}

// The latest point that's this far before another, or else the first.
fn back_from(stroke: [Point], index: Size, length: F64) -> Size {
  claim result <= index

  stroke[..index].find_last_where(it => not it.is_within(length, stroke[index])) else 0
}

// The point that's furthest out of the way from the first to the last.
fn apex(points: [Point]) -> Size {
  (first, last) = (points[0], points[points.size - 1])
  var found = 0, longest = 0.0
  for i, point in points {
    detour = first.distance(point) + point.distance(last)
    if detour > longest {
      found = i
      longest = detour
    }
  }

  found
}

// Each arm's end may be a unit out, so short arms have to meet more sharply than long ones.
fn is_sharp(before: [Point], after: [Point]) -> Bool {
  (start, corner, end) = (before[0], after[0], after[after.size - 1])
  (way_in, way_out) = (start.distance(corner), corner.distance(end))
  ahead = (corner.x - start.x) * (end.x - corner.x) + (corner.y - start.y) * (end.y - corner.y)
  min(way_in, way_out) >= shortest_stroke
    and F64(ahead) + way_in + way_out <= turn_cosine * way_in * way_out
    and bow_of(before) <= deepest_bow * way_in + 0.5
    and bow_of(after) <= deepest_bow * way_out + 0.5
}

// When the pen set off from the corner that a stroke starts at. That's as it turned, unless it
// rested there, however much it trembled meanwhile.
fn set_off_ms(stroke: [Point]) -> Elapsed {
  proved require stroke.size > 0 and every i in 1..stroke.size { stroke[i - 1].ms <= stroke[i].ms }
  claim stroke[0].ms <= result <= stroke[stroke.size - 1].ms
  claim is_prompt(stroke, result)

  corner = stroke[0]
  clear = stroke.find_where(it => not it.is_within(shortest_stroke, corner)) else stroke.size - 1
  var ms = corner.ms
  for i in 1..=clear {
    invariant corner.ms <= ms <= stroke[clear].ms

    if not stroke[i - 1].is_within(shortest_stroke / 2.0, corner) { continue }

    lead_ms = if i == clear { longest_turn_ms } else { run_up_ms(corner, stroke[i], stroke[clear]) }
    ms = max(ms, stroke[i].ms - lead_ms)
  }

  ms
}

// How long a pen takes to reach `near` from a standstill in the corner, if it gathers speed evenly
// and goes on to `far`. One that keeps its speed takes less, so this never makes its tap late.
fn run_up_ms(corner: Point, near: Point, far: Point) -> Elapsed {
  share = (corner.distance(near) / corner.distance(far)).sqrt()
  (F64(far.ms - near.ms) * share / (1.0 - share)).round().to_int_clamped(0, longest_mark_ms)
}

// Whether a moment is no later than any at which the pen was a stroke's length from the corner.
pub spec fn is_prompt(stroke: [Point], ms: Int) -> Bool {
  every point in stroke {
    point.is_within(shortest_stroke, stroke[0]) or ms <= point.ms
  }
}
