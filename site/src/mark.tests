import math { tau }
import ./helpers/marks { drawn }

test "each reversal is a tap, at the time and place of the turn" {
  mark = drawn([(100, 100, 0), (300, 110, 200), (250, 120, 300), (400, 130, 500), (100, 140, 700)])
  expect mark.taps.map(tap => tap.ms) == [200, 300, 500]
  expect mark.taps.map(tap => mark.points[tap.corner].x) == [300, 250, 400]
  expect mark.taps.map(tap => tap.footfall) == [:heel, :toe, :heel]
}

test "a heel stamp starts at 110 units" {
  mark = drawn([(0, 0, 0), (110, 0, 100), (1, 0, 200), (50, 0, 300)])
  expect mark.taps.map(tap => tap.footfall) == [:heel, :toe]
}

test "a slanting stroke is measured along its slant" {
  mark = drawn([(0, 0, 0), (66, 88, 100), (1, 0, 200), (50, 50, 300)])
  expect mark.taps.map(tap => tap.footfall) == [:heel, :toe]
}

test "a line, a gentle bend and a tremor make no taps" {
  expect drawn([(0, 0, 0), (700, 400, 900)]).taps.is_empty()
  expect drawn([(0, 100, 0), (200, 100, 200), (400, 250, 400)]).taps.is_empty()
  expect drawn([(50, 50, 0), (56, 50, 50), (50, 51, 100), (56, 52, 150)]).taps.is_empty()
  expect drawn([(0, 50, 0), (200, 50, 200), (194, 50, 250), (400, 50, 450)]).taps.is_empty()
}

test "an open zigzag taps at its right angles" {
  expect drawn([(0, 0, 0), (80, 80, 100), (160, 0, 200), (240, 80, 300)]).taps.size == 2
}

test "a loop taps about twice each time round" {
  points = List.filled_by(200, i => {
    angle = F64(i) * tau / 40.0
    Point {
      x: (400.0 + 80.0 * angle.cos()).to_int_clamped(0, 800),
      y: (250.0 + 80.0 * angle.sin()).to_int_clamped(0, 500),
      ms: i * 10,
    }
  })

  expect 9 <= (through(points)?.taps.size else 0) <= 12
}

test "a pen that rests in a corner taps as it sets off" {
  mark = drawn([(0, 0, 0), (200, 0, 200), (200, 0, 1000), (0, 0, 1200)])
  expect mark.taps.map(tap => tap.ms) == [940]
}

test "time never runs backward in a mark, even if the pointer's clock does" (points: List<Point>) {
  mark = through(points) else return
  for i in 1..mark.points.size { expect mark.points[i - 1].ms <= mark.points[i].ms }
  for i in 1..mark.taps.size { expect mark.taps[i - 1].ms <= mark.taps[i].ms }
}
