// Finds the pulse in exact taps, and then follows ordinary scribbles from the pen to the dance.
import test_tabs
import ./geometry { Point, longest_mark_ms }
import ./mark { through }
import ./sample { Sample }
import ./speaker { Speaker }
import ./helpers/listening { QuietSpeaker }
import ./helpers/marks { Hand, by_turns, drawn, heels_and_toes, stroked, tapped_at }
import ./helpers/planks { Dance, dance_of }
import ./helpers/tabs { figures_in, meters_and_counts_in, open_drawn }

test "even shading has a pulse for each trip there and back" {
  pulse = find_pulse(tapped_at([100, 300, 500, 700, 900]))
  expect pulse == Pulse { period_ms: 400, positions: [0, 300, 600, 900, 1200] }
}

test "a slow stroke and a quick one split the pulse two to one" {
  pulse = find_pulse(tapped_at([100, 500, 700, 1100, 1300, 1700]))
  expect pulse == Pulse { period_ms: 600, positions: [0, 400, 600, 1000, 1200, 1600] }
}

test "a triangle has a pulse for each time round" {
  corners = List.filled_by(9, i => ([100, 200, 150][i % 3], [200, 200, 110][i % 3], i * 150))
  pulse = find_pulse(drawn(corners))
  expect pulse == Pulse { period_ms: 450, positions: [0, 200, 400, 600, 800, 1000, 1200] }
}

test "in long, short, short, the pulse is the long stroke" {
  pulse = find_pulse(tapped_at([100, 500, 700, 900, 1300, 1500, 1700, 2100, 2300, 2500]))
  expect pulse.period_ms == 400
  expect pulse.positions == [0, 600, 900, 1200, 1800, 2100, 2400, 3000, 3300, 3600]
}

test "the pulse follows a hand that speeds up" {
  pulse = find_pulse(tapped_at([100, 350, 600, 830, 1060, 1270, 1480, 1670, 1860, 2035, 2210]))
  expect pulse.positions == List.filled_by(11, i => i * 300)
}

test "the pulse carries on through a rest" {
  pulse = find_pulse(tapped_at([100, 300, 500, 700, 1700, 1900, 2100, 2300, 2500]))
  expect pulse.positions == [0, 300, 600, 900, 2400, 2700, 3000, 3300, 3600]
}

test "one or two taps are enough" {
  expect find_pulse(tapped_at([100])) == Pulse { period_ms: 500, positions: [0] }
  expect find_pulse(tapped_at([100, 350])) == Pulse { period_ms: 500, positions: [0, 300] }
}

test "taps at one instant, or a whole mark apart, still get a pulse" {
  expect find_pulse(tapped_at([100, 100, 100, 100]))
    == Pulse { period_ms: 80, positions: [0, 0, 0, 0] }
  expect find_pulse(tapped_at([100, 11_900])).period_ms == 2400
}

test "even strokes that no pulse can follow each take the nearest number of half pulses" {
  expect find_pulse(tapped_at([100, 133])) == Pulse { period_ms: 80, positions: [0, 300] }
  expect find_pulse(tapped_at([0, 3200, 6400]))
    == Pulse { period_ms: 2400, positions: [0, 900, 1800] }
}

test "any mark that has a tap has a pulse" (points: List<Point>) {
  mark = through(points) else return
  if not mark.taps.is_empty() { expect find_pulse(mark).positions.size == mark.taps.size }
}

test "the pulse keeps its count to the end of the longest mark" {
  gap_ms = each(40, 100, 250, 1200)
  count = longest_mark_ms / gap_ms + 1
  expect find_pulse(tapped_at(List.filled_by(count, i => i * gap_ms)))
    == Pulse { period_ms: 2 * gap_ms, positions: List.filled_by(count, i => i * 300) }
}

test "a zigzag taps at each sharp turn, though it follows a gentle corner" {
  (line, across, down) = each((50, 50, 50), (200, 20, 40))
  strokes = [(line, 0, 250)] + by_turns([(across, -down), (across, down)], 9, 250)
  dance = dance_of(stroked(40, 300, strokes, each(Hand.all)))
  expect dance.meter == :twos and dance.taps_ms.size == 8
}

test "a zigzag of gentle corners has no taps" {
  expect stroked(40, 300, by_turns([(50, -20), (50, 20)], 9, 250), each(Hand.all)).taps.is_empty()
}

test "one low tooth doesn't silence the rest of a zigzag" {
  var strokes = by_turns([(50, -50), (50, 50)], 13, 250)
  strokes[4] = (50, -30, 250)
  strokes[5] = (50, 30, 250)
  mark = stroked(40, 300, strokes, each(Hand.all))
  corners = mark.taps.map(tap => (mark.points[tap.corner].x - 15) / 50)
  expect corners.filter(it => it != 4 and it != 6) == [1, 2, 3, 7, 8, 9, 10, 11, 12]
}

// Each gap between the taps, as a multiple of the last.
fn proportions(dance: Dance) -> List<F64> {
  gaps = List.filled_by(dance.taps_ms.size - 1, i => F64(dance.taps_ms[i + 1] - dance.taps_ms[i]))
  gaps.map(gap => (10.0 * gap / gaps[gaps.size - 1]).round() / 10.0)
}

test "toes that are four times or twice as quick as the heels are danced so, in twos" {
  (heels, toes, toe_ms, times) = each((4, 9, 125, 4.0), (6, 5, 250, 2.0))
  dance = dance_of(stroked(100, 300, heels_and_toes(heels, toes, toe_ms), each(Hand.all)))
  expect dance.meter == :twos and (dance.tempo - 120).abs() <= 1
  expect proportions(dance) == List.filled(heels - 1, times) + List.filled(toes - 1, 1.0)
}

test "toes that are three times as quick as the heels are in threes" {
  dance = dance_of(stroked(100, 300, heels_and_toes(4, 10, 167), each(Hand.all)))
  expect dance.meter == :threes and dance.taps_ms.size == 13
}

test "shading that slows down or speeds up smoothly is danced evenly, in twos" {
  (first_ms, more_ms) = each((150, 20), (450, -20))
  strokes = List.filled_by(16, i => (10, [-150, 150][i % 2], first_ms + i * more_ms))
  dance = dance_of(stroked(100, 300, strokes, each(Hand.all)))
  expect dance.meter == :twos and proportions(dance) == List.filled(14, 1.0)
}

test "the samples are danced as they always were" {
  dances = Sample.all.map(it => dance_of(it.mark()))
  expect dances.map(it => (it.meter, it.tempo))
    == [(:twos, 119), (:threes, 120), (:twos, 119), (:threes, 119)]
  expect dances.map(it => it.taps_ms[1..4])
    == [[504, 1008, 1512], [333, 500, 833], [252, 504, 756], [168, 336, 504]]
}

test "a skip falls in threes with every tap, whether its strokes are heels or toes" {
  length = each(40, 150)
  strokes = List.filled_by(11, i => (12, [-length, length][i % 2], [200, 400][i % 2]))
  dance = dance_of(stroked(100, 300, strokes, each(Hand.all)))
  expect dance.meter == :threes and dance.taps_ms.size == 10
}

test "a skip of four to one is in threes, but one of six to one is in twos and loses taps"
    with test_tabs, Speaker = QuietSpeaker {} {
  (quick_ms, meter, count) =
    each((140, "In threes", "8 taps"), (100, "In twos", "5 of 8 taps kept"))
  strokes = List.filled_by(9, i => [(10, -150, quick_ms), (10, 150, 700 - quick_ms)][i % 2])
  expect meters_and_counts_in(open_drawn(100, 300, strokes)) == [meter, count]
}

test "from a hand that slows into its corners, a skip of six to one can be in threes" {
  strokes = List.filled_by(9, i => [(10, -150, 100), (10, 150, 600)][i % 2])
  dance = dance_of(stroked(100, 300, strokes, :slowing))
  expect dance.meter == :threes and dance.taps_ms.size == 8
}

test "shading that slows down is spaced exactly, so its card shows no nudge"
    with test_tabs, Speaker = QuietSpeaker {} {
  tab = open_drawn(100, 300, List.filled_by(16, i => (10, [-150, 150][i % 2], 160 + 20 * i)))
  expect meters_and_counts_in(tab) == ["In twos", "15 taps"]
  expect figures_in(tab) == ["Nudged 0.0% of a pulse, against 7.8% in threes."]
}
