// Tells a triangle from every other figure. It's the only shape that changes how taps are heard.
import ./mark { Mark }

// A round is three strokes, and a fourth to show that the pen has come round again.
const taps_in_a_round = 5

// A side that bows by more than this share of the average side is a curve, or has a corner that
// was too gentle to tap. So circles and hexagons can tap three times a round and not be triangles.
const deepest_bow = 0.18

// How far the pen went between one tap and the next.
data Stroke { across: Int, down: Int }

// Each tap starts a round, and most of those have to be triangles, so one slip needn't spoil it.
pub fn is_triangle(mark: Mark) -> Bool {
  rounds = max(mark.taps.size - taps_in_a_round + 1, 0)
  triangles = List
    .filled_by(rounds, tap => tap)
    .count(tap => comes_round(mark, tap) and has_straight_sides(mark, tap))
  2 * triangles > rounds
}

// Whether the pen turns the same way three times, and then repeats the stroke that it began with.
// This compares strokes and not places, so the figure is free to travel.
fn comes_round(mark: Mark, tap: Size) -> Bool {
  (first, second) = (stroke_after(mark, tap), stroke_after(mark, tap + 1))
  (third, fourth) = (stroke_after(mark, tap + 2), stroke_after(mark, tap + 3))
  turns = [turn(first, second), turn(second, third), turn(third, fourth)]
  (turns.all(it => it > 0) or turns.all(it => it < 0)) and repeats(first, fourth)
}

fn has_straight_sides(mark: Mark, tap: Size) -> Bool {
  sides = [tap, tap + 1, tap + 2]
  average_side = sides.sum(it => F64(stroke_after(mark, it).squared_length()).sqrt()) / 3.0
  sides.all(it => mark.bow_after(it) <= deepest_bow * average_side)
}

fn stroke_after(mark: Mark, tap: Size) -> Stroke {
  (from, to) = (mark.points[mark.taps[tap].corner], mark.points[mark.taps[tap + 1].corner])
  Stroke { across: to.x - from.x, down: to.y - from.y }
}

fn Stroke.squared_length(self) -> Int { @across * @across + @down * @down }

// This is positive for a clockwise turn, and negative for one the other way.
fn turn(from: Stroke, to: Stroke) -> Int { from.across * to.down - from.down * to.across }

// Whether two strokes differ by no more than half the length of the longer.
fn repeats(a: Stroke, b: Stroke) -> Bool {
  difference = Stroke { across: a.across - b.across, down: a.down - b.down }
  4 * difference.squared_length() <= max(a.squared_length(), b.squared_length())
}
