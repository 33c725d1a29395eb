// Tells a triangle from every other figure. It's the only shape that changes how taps are heard.
// Old jigs rely on its answers, so read old_jigs.stet before you change them.
import ./mark { Mark }

// A round is three strokes, and a fourth to show that the pen has come round again.
const taps_in_a_round = 5

// A side that bows by more than this share of the average side is a curve, or has a corner that
// was too gentle to tap. So circles and hexagons can tap three times a round and not be triangles.
const deepest_bow = 0.18

// How far the pen went between one tap and the next.
data Stroke { across: Int, down: Int }

// Each tap starts a round, and most of those have to be triangles, so one slip needn't spoil it.
pub fn is_triangle(mark: Mark) -> Bool {
  // Whatever else it does, a triangle has to come round again after three strokes, most of the
  // time.
  claim if result {
    mark.taps.size >= 5
      and 2 * range_list(0, mark.taps.size - 4).count(tap => is_back_on_course(mark, tap))
        > mark.taps.size - 4
  }

  rounds = max(mark.taps.size - taps_in_a_round + 1, 0)
  var triangles = 0
  for tap in 0..rounds {
    invariant triangles <= range_list(0, tap).count(it => is_back_on_course(mark, it))

    if comes_round(mark, tap) and has_straight_sides(mark, tap) { triangles += 1 }
  }

  2 * triangles > rounds
}

// Whether the stroke after this tap comes again three strokes later, to within half the longer one.
spec fn is_back_on_course(mark: Mark, tap: Int) -> Bool {
  if not 0 <= tap < mark.taps.size - 4 { return false }
  (a, b) = (mark.points[mark.taps[tap].corner], mark.points[mark.taps[tap + 1].corner])
  (c, d) = (mark.points[mark.taps[tap + 3].corner], mark.points[mark.taps[tap + 4].corner])
  4 * squared(b.x - a.x - (d.x - c.x), b.y - a.y - (d.y - c.y))
    <= max(squared(b.x - a.x, b.y - a.y), squared(d.x - c.x, d.y - c.y))
}

spec fn squared(across: Int, down: Int) -> Int { across * across + down * down }

// Whether the pen turns the same way three times, and then repeats the stroke that it began with.
// This compares strokes and not places, so the figure is free to travel.
fn comes_round(mark: Mark, tap: Size) -> Bool {
  claim if result { is_back_on_course(mark, tap) }

  (first, second) = (stroke_after(mark, tap), stroke_after(mark, tap + 1))
  (third, fourth) = (stroke_after(mark, tap + 2), stroke_after(mark, tap + 3))
  turns = [turn(first, second), turn(second, third), turn(third, fourth)]
  (turns.all(it => it > 0) or turns.all(it => it < 0)) and repeats(first, fourth)
}

fn has_straight_sides(mark: Mark, tap: Size) -> Bool {
  sides = [tap, tap + 1, tap + 2]
  average_side = sides.sum(it => F64(stroke_after(mark, it).squared_length()).sqrt()) / 3.0
  sides.all(it => mark.bow_after(it) <= deepest_bow * average_side)
}

fn stroke_after(mark: Mark, tap: Size) -> Stroke {
  (from, to) = (mark.points[mark.taps[tap].corner], mark.points[mark.taps[tap + 1].corner])
  Stroke { across: to.x - from.x, down: to.y - from.y }
}

fn Stroke.squared_length(self) -> Int { @across * @across + @down * @down }

// This is positive for a clockwise turn, and negative for one the other way.
fn turn(from: Stroke, to: Stroke) -> Int { from.across * to.down - from.down * to.across }

// Whether two strokes differ by no more than half the length of the longer.
fn repeats(a: Stroke, b: Stroke) -> Bool {
  difference = Stroke { across: a.across - b.across, down: a.down - b.down }
  4 * difference.squared_length() <= max(a.squared_length(), b.squared_length())
}
