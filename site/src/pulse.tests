import ./geometry { Point }
import ./mark { through }
import ./helpers/marks { drawn, tapped_at }

test "even shading has a pulse for each trip there and back" {
  pulse = find(tapped_at([100, 300, 500, 700, 900]))
  expect pulse == Pulse { period_ms: 400, positions: [0, 300, 600, 900, 1200] }
}

test "a slow stroke and a quick one split the pulse two to one" {
  pulse = find(tapped_at([100, 500, 700, 1100, 1300, 1700]))
  expect pulse == Pulse { period_ms: 600, positions: [0, 400, 600, 1000, 1200, 1600] }
}

test "a triangle has a pulse for each time round" {
  corners = List.filled_by(9, i => ([100, 200, 150][i % 3], [200, 200, 110][i % 3], i * 150))
  pulse = find(drawn(corners))
  expect pulse == Pulse { period_ms: 450, positions: [0, 200, 400, 600, 800, 1000, 1200] }
}

test "in long, short, short, the pulse is the long stroke" {
  pulse = find(tapped_at([100, 500, 700, 900, 1300, 1500, 1700, 2100, 2300, 2500]))
  expect pulse.period_ms == 400
  expect pulse.positions == [0, 600, 900, 1200, 1800, 2100, 2400, 3000, 3300, 3600]
}

test "the pulse follows a hand that speeds up" {
  pulse = find(tapped_at([100, 350, 600, 830, 1060, 1270, 1480, 1670, 1860, 2035, 2210]))
  expect pulse.positions == List.filled_by(11, i => i * 300)
}

test "the pulse carries on through a rest" {
  pulse = find(tapped_at([100, 300, 500, 700, 1700, 1900, 2100, 2300, 2500]))
  expect pulse.positions == [0, 300, 600, 900, 2400, 2700, 3000, 3300, 3600]
}

test "one or two taps are enough" {
  expect find(tapped_at([100])) == Pulse { period_ms: 500, positions: [0] }
  expect find(tapped_at([100, 350])) == Pulse { period_ms: 500, positions: [0, 300] }
}

test "taps at one instant, or a whole mark apart, still get a pulse" {
  expect find(tapped_at([100, 100, 100, 100])) == Pulse { period_ms: 80, positions: [0, 0, 0, 0] }
  expect find(tapped_at([100, 11_900])).period_ms == 2400
}

test "even strokes that no pulse can follow each take the nearest number of half pulses" {
  expect find(tapped_at([100, 133])) == Pulse { period_ms: 80, positions: [0, 300] }
  expect find(tapped_at([0, 3200, 6400])) == Pulse { period_ms: 2400, positions: [0, 900, 1800] }
}

test "any mark that has a tap has a pulse" (points: List<Point>) {
  mark = through(points) else return
  if not mark.taps.is_empty() { expect find(mark).positions.size == mark.taps.size }
}

test "the pulse keeps its count to the end of the longest mark" {
  gap_ms = each(40, 100, 250, 1200)
  count = longest_mark_ms / gap_ms + 1
  expect find(tapped_at(List.filled_by(count, i => i * gap_ms)))
    == Pulse { period_ms: 2 * gap_ms, positions: List.filled_by(count, i => i * 300) }
}
