// Checks how boxes, stars, circles and triangles are heard. First come exact figures, and then
// whole families of them, drawn with an unsteady hand.
import math { tau }
import random { Rng }
import test_tabs { css, open_tab }
import ./geometry { Point }
import ./hearing { find_pulse }
import ./mark { Mark }
import ./rhythm { Meter }
import ./speaker { Speaker }
import ./helpers/gestures { scribble }
import ./helpers/listening { QuietSpeaker, beat_of, listen }
import ./helpers/marks { Hand, by_turns, drawn, evenly, round_and_round, stroked, tapped_at }
import ./helpers/planks { Dance, dance_of }
import ./helpers/tabs { meters_and_counts_in, open_drawn }

const square: List<(Int, Int)> = [(200, 100), (320, 100), (320, 220), (200, 220)]

const star: List<(Int, Int)> = [(400, 100), (488, 371), (257, 204), (543, 204), (312, 371)]

const triangle: List<(Int, Int)> = [(100, 200), (200, 200), (150, 110)]

test "a square and an oblong at an even pace fall in twos" {
  oblong: List<(Int, Int)> = [(200, 100), (200, 220), (400, 220), (400, 100)]
  box = round_and_round(each(square, oblong), 9, 250)
  expect dance_of(box)
    == Dance { meter: :twos, tempo: 120, taps_ms: evenly(8, 250), repeats_ms: 2000 }
  expect box.taps.all(tap => tap.footfall == :heel)
}

test "an oblong whose long sides take twice as long keeps its skip" {
  corners = List.filled_by(10, i => {
    ([200, 200, 440, 440][i % 4], [100, 220, 220, 100][i % 4], i / 2 * 600 + i % 2 * 200)
  })

  taps_ms: List<Int> = [0, 400, 600, 1000, 1200, 1600, 1800, 2200]
  expect dance_of(drawn(corners)) == Dance { meter: :threes, tempo: 100, taps_ms, repeats_ms: 2400 }
}

test "a thin box at an even pace falls in twos, and so do heels and toes by turns" {
  box: List<(Int, Int)> = [(200, 0), (0, 25), (-200, 0), (0, -25)]
  strokes = by_turns(each(box, [(120, 0), (-25, 0)]), 9, 500)
  dance = dance_of(stroked(200, 100, strokes, each(Hand.all)))
  expect dance.meter == :twos and dance.taps_ms == evenly(8, 500)
}

test "three slow sides of a box fall in twos" {
  expect dance_of(round_and_round(square, 3, 1500))
    == Dance { meter: :twos, tempo: 60, taps_ms: [0, 1000], repeats_ms: 4000 }
}

test "a square spiral falls in twos" {
  var corners: List<(Int, Int, Int)> = [(400, 250, 0)]
  for i in 0..13 {
    (x, y, ms) = corners[i]
    length = 120 + 12 * i
    corners.push((x + [1, 0, -1, 0][i % 4] * length, y + [0, 1, 0, -1][i % 4] * length, ms + 200))
  }

  expect dance_of(drawn(corners))
    == Dance { meter: :twos, tempo: 150, taps_ms: evenly(12, 200), repeats_ms: 3200 }
}

test "a star falls in twos" {
  expect dance_of(round_and_round(star, 11, 250))
    == Dance { meter: :twos, tempo: 120, taps_ms: evenly(10, 250), repeats_ms: 4000 }
}

test "a triangle falls in threes, either way round" {
  taps_ms: List<Int> = [0, 150, 300, 451, 601, 751, 902, 1052, 1203]
  expect dance_of(round_and_round(each(triangle, triangle.reversed()), 10, 150))
    == Dance { meter: :threes, tempo: 133, taps_ms, repeats_ms: 1804 }
}

test "a slow triangle falls in threes, and a very slow one in twos"
    with test_tabs, Speaker = QuietSpeaker {} {
  (ms, meter, tempo) = each((700, "In threes", 60), (1000, "In twos", 120))
  tab = open_drawn(100, 300, by_turns([(100, 0), (-50, -90), (-50, 90)], 10, ms))
  expect meters_and_counts_in(tab) == [meter, "9 taps"] and tab.is_visible("{tempo} beats a minute")
}

test "a square is danced together with a zigzag that was drawn at the same pace"
    with test_tabs, Speaker = QuietSpeaker {} {
  set_time_limit(3m)
  tab = open_tab("/")
  tab.set_frame_rate(10)
  scribble(tab, 450, 100, List.filled_by(9, i => (20, [120, -120][i % 2], 250)))
  sides = [(120, 0, 250), (0, 120, 250), (-120, 0, 250), (0, -120, 250)]
  scribble(tab, 200, 100, List.filled_by(9, i => sides[i % 4]))
  expect tab.texts(css(".score h2")) == ["In twos", "In twos"]
  expect tab.is_visible("120 beats a minute")
  tab.click("Stop")
  tab.click("Dance")
  heard = listen(2s)
  expect beat_of(heard, :red)[..8] == [0, 250, 500, 750, 1000, 1250, 1500, 1750]
  expect beat_of(heard, :blue) == beat_of(heard, :red)
}

test "an unsteady star is still in twos, and an unsteady triangle in threes" (seed: u32) {
  var rng = random.new(seed)
  (corners, strokes, ms, slip, meter) = each(
    (star, 11, 250, 5, Meter.twos),
    (triangle, 10, 150, 10, Meter.threes),
    (triangle.reversed(), 10, 150, 10, Meter.threes),
  )

  var unsteady = List<(Int, Int)>()
  for i in 0..=strokes {
    (x, y) = corners[i % corners.size]
    unsteady.push((x + rng.between(-slip, slip), y + rng.between(-slip, slip)))
  }

  expect dance_of(round_and_round(unsteady, strokes, ms)).meter == meter
}

type Place = (F64, F64)

// None of these goes round in triangles. Some have gentle corners, and tap three times a round.
type Figure = box | spiral | polygon | star | trapezoid | house | spikes | zigzag | loops

// A figure's corners, around (0, 0). Loops are drawn in many short lines.
fn corners_of(figure: Figure, edit rng: Rng) -> List<Place> {
  count = rng.between(4, 15)
  (w, h) = (F64(rng.between(50, 110)), F64(rng.between(50, 110)))
  match figure {
    :box => repeated([(-w, -h), (w, -h), (w, h), (-w, h)], count, rng.below(4))
    :spiral => List.filled_by(count, i => on_circle(F64(i) / 4.0, w + 5.0 * F64(i)))
    :polygon => regular(rng.between(4, 8), 1, 2 * count)
    :star => {
      (points, skip) = [(5, 2), (7, 2), (7, 3), (8, 3), (9, 4)][rng.below(5)]
      regular(points, skip, count)
    }
    :trapezoid => repeated([(-2.0 * w, w), (-w, -w), (w, -w), (2.0 * w, w)], count, rng.below(4))
    :house => repeated([(-w, w), (-w, -w), (0.0, -2.0 * w), (w, -w), (w, w)], count, rng.below(5))
    :spikes => List.filled_by(count, i => {
      (F64(i / 3 * 70 + [0, 10, 60][i % 3] - 175), if i % 3 == 0 { h } else { 0.0 })
    })
    :zigzag => List.filled_by(count, i => (15.0 * F64(i - 7), if i % 2 == 0 { h } else { -h }))
    :loops => {
      moves = rng.between(8, 40)
      List.filled_by(count * moves / 2, i => {
        (x, y) = on_circle(F64(i) / F64(moves), 1.0)
        ((60.0 + w) * x, (60.0 + h) * y)
      })
    }
  }
}

fn repeated(corners: [Place], count: Int, first: Int) -> List<Place> {
  List.filled_by(count, i => corners[(first + i) % corners.size])
}

fn regular(points: Int, skip: Int, count: Int) -> List<Place> {
  List.filled_by(count, i => on_circle(F64(i * skip) / F64(points), 150.0))
}

fn on_circle(turns: F64, radius: F64) -> Place {
  (radius * (turns * tau).cos(), radius * (turns * tau).sin())
}

// Draws lines between corners, which are each up to `slip` out, at any tilt and either way round.
// A line takes each of `lines_ms` in turn, and bows by up to `bow` of its length.
fn by_hand(corners: [Place], lines_ms: [Int], slip: F64, bow: F64, edit rng: Rng) -> Mark {
  (cos, sin) = on_circle(rng.float(), 1.0)
  way = if rng.chance(0.5) { 1.0 } else { -1.0 }
  var placed = List<Place>()
  for (x, y) in corners {
    (dx, dy) = on_circle(rng.float(), slip * rng.float().sqrt())
    placed.push((400.0 + way * (x * cos - y * sin) + dx, 250.0 + x * sin + y * cos + dy))
  }

  var mark = Mark(Point.near(placed[0].0, placed[0].1, 0.0)), ms = 0.0
  for i in 1..placed.size {
    (x, y) = placed[i - 1]
    (across, down) = (placed[i].0 - x, placed[i].1 - y)
    (line_ms, depth) = (F64(lines_ms[i % lines_ms.size]), bow * (2.0 * rng.float() - 1.0))
    moves = if line_ms < 100.0 { 1 } else { 8 }
    for move in 1..=moves {
      share = F64(move) / F64(moves)
      aside = depth * 4.0 * share * (1.0 - share)
      mark.extend(
        Point.near(
          x + across * share + down * aside,
          y + down * share - across * aside,
          ms + line_ms * share,
        )
      )
    }

    ms += line_ms
  }

  mark
}

fn meter_of(mark: Mark) -> Meter { rhythm.tidy(find_pulse(mark).positions).meter }

// The meter, the tempo and the steps all come from the pulse.
fn is_heard_as_a_zigzag(mark: Mark) -> Bool {
  find_pulse(mark) == find_pulse(tapped_at(mark.taps.map(tap => tap.ms)))
}

type LineMs = Int where 100 <= it <= 400

test "any figure but a triangle is heard as a zigzag whose turns come at the same times" (
  seed: u32,
  first_ms: LineMs,
  later_ms: List<LineMs>,
) {
  figure = each(Figure.all)
  var rng = random.new(seed)
  lines_ms: List<Int> = if figure == :loops { [16] } else { [first_ms] + later_ms }
  mark = by_hand(corners_of(figure, edit rng), lines_ms, 5.0, 0.03, edit rng)
  if not mark.taps.is_empty() { expect is_heard_as_a_zigzag(mark) }
}

test "a small house whose eaves are unusually shallow isn't taken for a triangle" {
  var rng = random.new(3_570_282_191)
  expect is_heard_as_a_zigzag(by_hand(corners_of(:house, edit rng), [100], 5.0, 0.03, edit rng))
}

test "boxes, spirals and stars at an even pace fall in twos" (seed: u32, line_ms: LineMs) {
  var rng = random.new(seed)
  corners = corners_of(each(Figure.box, :spiral, :star), edit rng)
  expect meter_of(by_hand(corners, [line_ms], 5.0, 0.0, edit rng)) == :twos
}

test "circles at an even pace fall in twos" (seed: u32) {
  var rng = random.new(seed)
  (moves, radius) = (rng.between(15, 80), F64(rng.between(40, 200)))
  places = List.filled_by(rng.between(2, 8) * moves, i => on_circle(F64(i) / F64(moves), radius))
  expect meter_of(by_hand(places, [16], 1.0, 0.0, edit rng)) == :twos
}

test "a rough, tilted or traveling triangle at an even pace falls in threes" (
  seed: u32,
  line_ms: LineMs,
) {
  var rng = random.new(seed)
  (travel, slip, bow) = each((0.0, 10.0, 0.0), (0.0, 3.0, 0.1), (20.0, 3.0, 0.03))
  count = rng.between(7, 16)
  corners = repeated([(-50.0, 30.0), (50.0, 30.0), (0.0, -60.0)], count, rng.below(3))
  moved = List.filled_by(count, i => (corners[i].0 + travel * F64(i - 8), corners[i].1))
  mark = by_hand(moved, [line_ms], slip, bow, edit rng)
  expect meter_of(mark) == :threes and not is_heard_as_a_zigzag(mark)
}
