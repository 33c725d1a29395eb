// Follows ordinary scribbles from the pen to the dance, with each kind of hand.
import test_tabs
import ./sample { Sample }
import ./speaker { Speaker }
import ./helpers/listening { QuietSpeaker }
import ./helpers/marks { Hand, by_turns, heels_and_toes, stroked }
import ./helpers/planks { Dance, dance_of }
import ./helpers/tabs { figures_in, meters_and_counts_in, open_drawn }

test "a zigzag taps at each sharp turn, though it follows a gentle corner" {
  (line, across, down) = each((50, 50, 50), (200, 20, 40))
  strokes = [(line, 0, 250)] + by_turns([(across, -down), (across, down)], 9, 250)
  dance = dance_of(stroked(40, 300, strokes, each(Hand.all)))
  expect dance.meter == :twos and dance.taps_ms.size == 8
}

test "a zigzag of gentle corners has no taps" {
  expect stroked(40, 300, by_turns([(50, -20), (50, 20)], 9, 250), each(Hand.all)).taps.is_empty()
}

test "one low tooth doesn't silence the rest of a zigzag" {
  var strokes = by_turns([(50, -50), (50, 50)], 13, 250)
  strokes[4] = (50, -30, 250)
  strokes[5] = (50, 30, 250)
  mark = stroked(40, 300, strokes, each(Hand.all))
  corners = mark.taps.map(tap => (mark.points[tap.corner].x - 15) / 50)
  expect corners.filter(it => it != 4 and it != 6) == [1, 2, 3, 7, 8, 9, 10, 11, 12]
}

// Each gap between the taps, as a multiple of the last.
fn proportions(dance: Dance) -> List<F64> {
  gaps = List.filled_by(dance.taps_ms.size - 1, i => F64(dance.taps_ms[i + 1] - dance.taps_ms[i]))
  gaps.map(gap => (10.0 * gap / gaps[gaps.size - 1]).round() / 10.0)
}

test "toes that are four times or twice as quick as the heels are danced so, in twos" {
  (heels, toes, toe_ms, times) = each((4, 9, 125, 4.0), (6, 5, 250, 2.0))
  dance = dance_of(stroked(100, 300, heels_and_toes(heels, toes, toe_ms), each(Hand.all)))
  expect dance.meter == :twos and (dance.tempo - 120).abs() <= 1
  expect proportions(dance) == List.filled(heels - 1, times) + List.filled(toes - 1, 1.0)
}

test "toes that are three times as quick as the heels are in threes" {
  dance = dance_of(stroked(100, 300, heels_and_toes(4, 10, 167), each(Hand.all)))
  expect dance.meter == :threes and dance.taps_ms.size == 13
}

test "shading that slows down or speeds up smoothly is danced evenly, in twos" {
  (first_ms, more_ms) = each((150, 20), (450, -20))
  strokes = List.filled_by(16, i => (10, [-150, 150][i % 2], first_ms + i * more_ms))
  dance = dance_of(stroked(100, 300, strokes, each(Hand.all)))
  expect dance.meter == :twos and proportions(dance) == List.filled(14, 1.0)
}

test "the samples are danced as they always were" {
  dances = Sample.all.map(it => dance_of(it.mark()))
  expect dances.map(it => (it.meter, it.tempo))
    == [(:twos, 119), (:threes, 120), (:twos, 119), (:threes, 119)]
  expect dances.map(it => it.taps_ms[1..4])
    == [[504, 1008, 1512], [333, 500, 833], [252, 504, 756], [168, 336, 504]]
}

test "a skip falls in threes with every tap, whether its strokes are heels or toes" {
  length = each(40, 150)
  strokes = List.filled_by(11, i => (12, [-length, length][i % 2], [200, 400][i % 2]))
  dance = dance_of(stroked(100, 300, strokes, each(Hand.all)))
  expect dance.meter == :threes and dance.taps_ms.size == 10
}

test "a skip of four to one is in threes, but one of six to one is in twos and loses taps"
    with test_tabs, Speaker = QuietSpeaker {} {
  (quick_ms, meter, count) =
    each((140, "In threes", "8 taps"), (100, "In twos", "5 of 8 taps kept"))
  strokes = List.filled_by(9, i => [(10, -150, quick_ms), (10, 150, 700 - quick_ms)][i % 2])
  expect meters_and_counts_in(open_drawn(100, 300, strokes)) == [meter, count]
}

test "shading that slows down is spaced exactly, so its card shows no nudge"
    with test_tabs, Speaker = QuietSpeaker {} {
  tab = open_drawn(100, 300, List.filled_by(16, i => (10, [-150, 150][i % 2], 160 + 20 * i)))
  expect meters_and_counts_in(tab) == ["In twos", "15 taps"]
  expect figures_in(tab) == ["Nudged 0.0% of a pulse, against 7.8% in threes."]
}
