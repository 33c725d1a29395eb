// Follows ordinary scribbles from the pen to the dance, with each kind of hand.
import ./mark { Hand, by_turns, stroked }
import ./plank { Dance, dance_of, evenly }

test "a zigzag taps at each sharp turn, though it follows a gentle corner" {
  (line, across, down) = each((50, 50, 50), (200, 20, 40))
  strokes = [(line, 0, 250)] + by_turns([(across, -down), (across, down)], 9, 250)
  dance = dance_of(stroked(40, 300, strokes, each(Hand.all)))
  expect dance.meter == :twos and dance.taps_ms.size == 8
}

test "a zigzag of gentle corners has no taps" {
  expect stroked(40, 300, by_turns([(50, -20), (50, 20)], 9, 250), each(Hand.all)).taps.is_empty()
}

test "one low tooth doesn't silence the rest of a zigzag" {
  var strokes = by_turns([(50, -50), (50, 50)], 13, 250)
  strokes[4] = (50, -30, 250)
  strokes[5] = (50, 30, 250)
  mark = stroked(40, 300, strokes, each(Hand.all))
  corners = mark.taps.map(tap => (mark.points[tap.corner].x - 15) / 50)
  expect corners.filter(it => it != 4 and it != 6) == [1, 2, 3, 7, 8, 9, 10, 11, 12]
}

test "a thin box at an even pace falls in twos, and so do heels and toes by turns" {
  box: List<(Int, Int)> = [(200, 0), (0, 25), (-200, 0), (0, -25)]
  strokes = by_turns(each(box, [(120, 0), (-25, 0)]), 9, 500)
  dance = dance_of(stroked(200, 100, strokes, each(Hand.all)))
  expect dance.meter == :twos and dance.taps_ms == evenly(8, 500)
}
