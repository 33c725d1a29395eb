// Draws paths with any mix of sharp and gentle corners, and checks which of them tap.
import math { pi }
import random { Rng }
import ./mark { Hand, Point, stroked }

// `turns` has the place and time of each sharp turn.
pub data Course { strokes: List<(Int, Int, Int)> = [], turns: List<Point> = [] }

// It starts in the middle of the plank. A sharp turn is a right angle or more. Between two of
// them, the pen keeps within 28 degrees of one heading, so that gentle corners can't add up.
pub fn any_course(edit rng: Rng) -> Course {
  var course = Course {}, end = Point { x: 400, y: 250, ms: 0 }
  var heading = rng.between(0, 359), middle = heading
  for i in 0..rng.between(2, 5) {
    if i > 0 and rng.chance(0.5) {
      course.turns.push(end)
      heading += rng.between(93, 267)
      middle = heading + rng.between(-28, 28)
    } else {
      heading = middle + rng.between(-28, 28)
    }

    (length, angle) = (F64(rng.between(20, 50)), F64(heading) * pi / 180.0)
    ms = F64(end.ms + rng.between(150, 500))
    next = Point.near(F64(end.x) + length * angle.cos(), F64(end.y) + length * angle.sin(), ms)
    course.strokes.push((next.x - end.x, next.y - end.y, next.ms - end.ms))
    end = next
  }

  course
}

test "each sharp turn makes one tap whatever came before, and a gentle one makes none" (seed: u32) {
  var rng = random.new(seed)
  course = any_course(edit rng)
  mark = stroked(400, 250, course.strokes, each(Hand.all))
  expect mark.taps.size == course.turns.size
  for i, tap in mark.taps {
    expect mark.points[tap.corner].distance(course.turns[i]) < 10.0
  }
}
