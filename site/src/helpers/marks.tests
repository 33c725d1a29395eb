// Marks and strokes to test with, which need no page.
import math { pi }
import random { Rng }
import ../geometry { Point }
import ../mark { Mark, through }

// Draws straight lines between corners, each given as (x, y, ms), in ten moves apiece.
pub fn drawn(corners: [(Int, Int, Int)]) -> Mark {
  var mark = Mark(Point { x: corners[0].0, y: corners[0].1, ms: corners[0].2 })
  for i in 1..corners.size {
    (from, to) = (corners[i - 1], corners[i])
    for move in 1..=10 {
      mark.extend(Point {
        x: from.0 + (to.0 - from.0) * move / 10,
        y: from.1 + (to.1 - from.1) * move / 10,
        ms: from.2 + (to.2 - from.2) * move / 10,
      })
    }
  }

  mark
}

// Goes round these corners, and round again, for this many strokes of `ms` apiece.
pub fn round_and_round(corners: [(Int, Int)], strokes: Int, ms: Int) -> Mark {
  drawn(List.filled_by(strokes + 1, i => {
    (x, y) = corners[i % corners.size]
    (x, y, i * ms)
  }))
}

// Shading whose taps come at exactly these times, since the pen leaves each corner at once.
pub fn tapped_at(times: [Int]) -> Mark {
  var mark = Mark(Point { x: 100, y: 100, ms: 0 })
  for i, ms in times {
    mark.extend(Point { x: 100 + i, y: if i % 2 == 0 { 300 } else { 100 }, ms })
    mark.extend(Point { x: 100 + i, y: 200, ms })
  }

  mark
}

pub fn evenly(taps: Int, gap_ms: Int) -> List<Int> { List.filled_by(taps, i => i * gap_ms) }

// Five taps in twos, to a pulse of 500 ms.
pub fn even_mark() -> Mark { tapped_at([100, 350, 600, 850, 1100]) }

// Five taps in threes, to a pulse of 600 ms.
pub fn lopsided_mark() -> Mark { tapped_at([100, 500, 700, 1100, 1300]) }

// A hand keeps its speed through each stroke, or slows into each corner.
pub type Hand = steady | slowing

// What a pen that goes down at (x, y) reports, this many times a second. Each stroke is given as
// (dx, dy, ms). The reports take no notice of the corners, so most fall either side of one.
pub fn reports(x: Int, y: Int, strokes: [(Int, Int, Int)], hand: Hand, rate: Int) -> List<Point> {
  var points: List<Point> = [Point { x, y, ms: 0 }], across = F64(x), down = F64(y), start_ms = 0
  for (dx, dy, ms) in strokes {
    while points.size * 1000 <= (start_ms + ms) * rate {
      now_ms = F64(points.size * 1000) / F64(rate)
      time = (now_ms - F64(start_ms)) / F64(ms)
      share = if hand == :steady { time } else { (1.0 - (pi * time).cos()) / 2.0 }
      points.push(Point.near(across + F64(dx) * share, down + F64(dy) * share, now_ms))
    }

    across += F64(dx)
    down += F64(dy)
    start_ms += ms
  }

  points + [Point.near(across, down, F64(start_ms))]
}

// The mark that those strokes leave on an ordinary screen.
pub fn stroked(x: Int, y: Int, strokes: [(Int, Int, Int)], hand: Hand) -> Mark {
  through(reports(x, y, strokes, hand, 60)) else panic("the pen went down")
}

// This many strokes of `ms` apiece, which make each of these moves in turn.
pub fn by_turns(moves: [(Int, Int)], count: Int, ms: Int) -> List<(Int, Int, Int)> {
  List.filled_by(count, i => (moves[i % moves.size].0, moves[i % moves.size].1, ms))
}

// Long strokes of 500 ms, and then short ones.
pub fn heels_and_toes(heels: Int, toes: Int, toe_ms: Int) -> List<(Int, Int, Int)> {
  by_turns([(20, -200), (20, 200)], heels, 500) + by_turns([(10, -60), (10, 60)], toes, toe_ms)
}

// `turns` has the place and time of each sharp turn.
pub data Course { strokes: List<(Int, Int, Int)> = [], turns: List<Point> = [] }

// It starts in the middle of the plank, and may leave it. A sharp turn is a right angle or more.
// Between two of them, the pen keeps within 28 degrees of one heading, so that gentle corners can't
// add up.
pub fn any_course(edit rng: Rng) -> Course {
  var course = Course {}, end = Point { x: 400, y: 250, ms: 0 }
  var heading = rng.between(0, 359), middle = heading
  for i in 0..rng.between(2, 12) {
    if i > 0 and rng.chance(0.5) {
      course.turns.push(end)
      heading += rng.between(93, 267)
      middle = heading + rng.between(-28, 28)
    } else {
      heading = middle + rng.between(-28, 28)
    }

    (length, angle) = (F64(rng.between(20, [50, 250][rng.below(2)])), F64(heading) * pi / 180.0)
    ms = F64(end.ms + rng.between(150, 500))
    next = Point.near(F64(end.x) + length * angle.cos(), F64(end.y) + length * angle.sin(), ms)
    course.strokes.push((next.x - end.x, next.y - end.y, next.ms - end.ms))
    end = next
  }

  course
}
