import random
import ./helpers/marks { Hand, any_course, reports }

test "a quick mouse's mark keeps its turns and their times when it's thinned" (seed: u32) {
  var rng = random.new(seed)
  course = any_course(edit rng)
  hand = each(Hand.all)
  whole = through(reports(400, 250, course.strokes, hand, 1000)) else panic("the pen went down")
  kept = thinned(whole)
  expect kept.points.size <= 2 + whole.last_point().ms / 10 + whole.taps.size
  expect kept.taps.size == course.turns.size

  each_ms = reports(400, 250, course.strokes, hand, 1000)
  for i, tap in kept.taps { expect each_ms[tap.ms].distance(course.turns[i]) <= 5.0 }
}
