import math { pi, tau }

// Draws straight lines between corners, each given as (x, y, ms), in ten moves apiece.
pub fn drawn(corners: [(Int, Int, Int)]) -> Mark {
  var mark = Mark(Point { x: corners[0].0, y: corners[0].1, ms: corners[0].2 })
  for i in 1..corners.size {
    (from, to) = (corners[i - 1], corners[i])
    for move in 1..=10 {
      mark.extend(Point {
        x: from.0 + (to.0 - from.0) * move / 10,
        y: from.1 + (to.1 - from.1) * move / 10,
        ms: from.2 + (to.2 - from.2) * move / 10,
      })
    }
  }

  mark
}

// Goes round these corners, and round again, for this many strokes of `ms` apiece.
pub fn round_and_round(corners: [(Int, Int)], strokes: Int, ms: Int) -> Mark {
  drawn(List.filled_by(strokes + 1, i => {
    (x, y) = corners[i % corners.size]
    (x, y, i * ms)
  }))
}

// Shading whose taps come at exactly these times, since the pen leaves each corner at once.
pub fn tapped_at(times: [Int]) -> Mark {
  var mark = Mark(Point { x: 100, y: 100, ms: 0 })
  for i, ms in times {
    mark.extend(Point { x: 100 + i, y: if i % 2 == 0 { 300 } else { 100 }, ms })
    mark.extend(Point { x: 100 + i, y: 200, ms })
  }

  mark
}

// A hand keeps its speed through each stroke, or slows into each corner.
pub type Hand = steady | slowing

// What a pen that goes down at (x, y) reports, this many times a second. Each stroke is given as
// (dx, dy, ms). The reports take no notice of the corners, so most fall either side of one.
pub fn reports(x: Int, y: Int, strokes: [(Int, Int, Int)], hand: Hand, rate: Int) -> List<Point> {
  var points: List<Point> = [Point { x, y, ms: 0 }], across = F64(x), down = F64(y), start_ms = 0
  for (dx, dy, ms) in strokes {
    while points.size * 1000 <= (start_ms + ms) * rate {
      now_ms = F64(points.size * 1000) / F64(rate)
      time = (now_ms - F64(start_ms)) / F64(ms)
      share = if hand == :steady { time } else { (1.0 - (pi * time).cos()) / 2.0 }
      points.push(Point.near(across + F64(dx) * share, down + F64(dy) * share, now_ms))
    }

    across += F64(dx)
    down += F64(dy)
    start_ms += ms
  }

  points + [Point.near(across, down, F64(start_ms))]
}

// The mark that those strokes leave on an ordinary screen.
pub fn stroked(x: Int, y: Int, strokes: [(Int, Int, Int)], hand: Hand) -> Mark {
  through(reports(x, y, strokes, hand, 60)) else panic("the pen went down")
}

// This many strokes of `ms` apiece, which make each of these moves in turn.
pub fn by_turns(moves: [(Int, Int)], count: Int, ms: Int) -> List<(Int, Int, Int)> {
  List.filled_by(count, i => (moves[i % moves.size].0, moves[i % moves.size].1, ms))
}

test "each reversal is a tap, at the time and place of the turn" {
  mark = drawn([(100, 100, 0), (300, 110, 200), (250, 120, 300), (400, 130, 500), (100, 140, 700)])
  expect mark.taps.map(tap => tap.ms) == [200, 300, 500]
  expect mark.taps.map(tap => mark.points[tap.corner].x) == [300, 250, 400]
  expect mark.taps.map(tap => tap.footfall) == [:heel, :toe, :heel]
}

test "a heel stamp starts at 110 units" {
  mark = drawn([(0, 0, 0), (110, 0, 100), (1, 0, 200), (50, 0, 300)])
  expect mark.taps.map(tap => tap.footfall) == [:heel, :toe]
}

test "a slanting stroke is measured along its slant" {
  mark = drawn([(0, 0, 0), (66, 88, 100), (1, 0, 200), (50, 50, 300)])
  expect mark.taps.map(tap => tap.footfall) == [:heel, :toe]
}

test "a line, a gentle bend and a tremor make no taps" {
  expect drawn([(0, 0, 0), (700, 400, 900)]).taps.is_empty()
  expect drawn([(0, 100, 0), (200, 100, 200), (400, 250, 400)]).taps.is_empty()
  expect drawn([(50, 50, 0), (56, 50, 50), (50, 51, 100), (56, 52, 150)]).taps.is_empty()
  expect drawn([(0, 50, 0), (200, 50, 200), (194, 50, 250), (400, 50, 450)]).taps.is_empty()
}

test "an open zigzag taps at its right angles" {
  expect drawn([(0, 0, 0), (80, 80, 100), (160, 0, 200), (240, 80, 300)]).taps.size == 2
}

test "a loop taps about twice each time round" {
  points = List.filled_by(200, i => {
    angle = F64(i) * tau / 40.0
    Point {
      x: (400.0 + 80.0 * angle.cos()).to_int_clamped(0, 800),
      y: (250.0 + 80.0 * angle.sin()).to_int_clamped(0, 500),
      ms: i * 10,
    }
  })

  expect 9 <= (through(points)?.taps.size else 0) <= 12
}

test "a pen that rests in a corner taps as it sets off" {
  mark = drawn([(0, 0, 0), (200, 0, 200), (200, 0, 1000), (0, 0, 1200)])
  expect mark.taps.map(tap => tap.ms) == [940]
}

test "time never runs backward in a mark, even if the pointer's clock does" (points: List<Point>) {
  mark = through(points) else return
  for i in 1..mark.points.size { expect mark.points[i - 1].ms <= mark.points[i].ms }
  for i in 1..mark.taps.size { expect mark.taps[i - 1].ms <= mark.taps[i].ms }
}
