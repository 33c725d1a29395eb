// Draws paths with any mix of sharp and gentle corners, and checks which of them tap.
import random { Rng }
import ./mark { through }
import ./helpers/marks { Hand, any_course, reports, stroked }

test "each sharp turn makes one tap whatever came before, and a gentle one makes none" (seed: u32) {
  var rng = random.new(seed)
  course = any_course(edit rng)
  mark = stroked(400, 250, course.strokes, each(Hand.all))
  expect mark.taps.size == course.turns.size
  for i, tap in mark.taps {
    // A quick pen can pass a corner between two reports.
    corner = mark.points[tap.corner]
    stride = max(
      corner.distance(mark.points[tap.corner - 1]),
      corner.distance(mark.points[tap.corner + 1]),
    )
    expect corner.distance(course.turns[i]) < max(10.0, stride)
  }
}

test "any mark has the same taps wherever it lies, on the plank or off it" (
  seed: u32,
  across: i8,
  down: i8,
) {
  var rng = random.new(seed)
  mark = stroked(400, 250, any_course(edit rng).strokes, each(Hand.all))
  moved = mark.points.map(it => {
    Point.near(F64(it.x + 20 * Int(across)), F64(it.y + 20 * Int(down)), F64(it.ms))
  })

  expect through(moved)?.taps == mark.taps
}

test "at each tap's time, the pen is at that turn" (seed: u32) {
  var rng = random.new(seed)
  course = any_course(edit rng)
  hand = each(Hand.all)
  each_ms = reports(400, 250, course.strokes, hand, 1000)
  for i, tap in stroked(400, 250, course.strokes, hand).taps {
    turn = course.turns[i]
    expect (tap.ms - turn.ms).abs() <= 17 or each_ms[tap.ms].distance(turn) <= 5.0
  }
}

// Of going to and fro at any size and speed, this has each stroke and when it began.
fn any_shading(rest_ms: Int, edit rng: Rng) -> (List<(Int, Int, Int)>, List<Int>) {
  var strokes = List<(Int, Int, Int)>(), starts = List<Int>()
  for i in 0..5 {
    starts.push(strokes.sum(it => it.2))
    length = rng.between(15, [60, 300][rng.below(2)])
    strokes += [(0, [length, -length][i % 2], rng.between(60, 1500)), (0, 0, rest_ms)]
  }

  (strokes, starts)
}

test "however short or slow the next stroke, a tap is as the pen turns, or sets off from a rest" (
  seed: u32,
) {
  var rng = random.new(seed)
  (rest_ms, tremor) = each((0, 0), (500, 0), (500, 1))
  hand = each(Hand.all)
  (strokes, starts) = any_shading(rest_ms, edit rng)
  var points = reports(400, 250, strokes, hand, 60)
  for edit point in points { point.x += rng.between(-tremor, tremor) }

  taps = through(points)?.taps else []
  expect taps.size == 4

  // A very slow pen is a long while within a unit or two of its corner, and may tap anywhere in
  // that.
  each_ms = reports(400, 250, strokes, hand, 1000)
  for i, tap in taps {
    (start_ms, (_, length, ms)) = (starts[i + 1], strokes[2 * i + 2])
    expect (tap.ms - start_ms).abs() <= 80 or each_ms[tap.ms].distance(each_ms[start_ms]) <= 2.0
    if rest_ms > 0 { expect tap.ms >= start_ms - 80 - 5 * ms / length.abs() }
  }
}
