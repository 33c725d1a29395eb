// Draws whole families of figures with an unsteady hand, and checks how each is heard.
import math { tau }
import random { Rng }
import test_tabs
import ./mark { Mark, Point }
import ./pulse
import ./rhythm { Meter }
import ./speaker { Speaker }
import ./helpers/listening { QuietSpeaker }
import ./helpers/marks { by_turns, tapped_at }
import ./helpers/tabs { meters_and_counts_in, open_drawn }

type Place = (F64, F64)

// None of these goes round in triangles. Some have gentle corners, and tap three times a round.
type Figure = box | spiral | polygon | star | trapezoid | house | spikes | zigzag | loops

// A figure's corners, around (0, 0). Loops are drawn in many short lines.
fn corners_of(figure: Figure, edit rng: Rng) -> List<Place> {
  count = rng.between(4, 15)
  (w, h) = (F64(rng.between(50, 110)), F64(rng.between(50, 110)))
  match figure {
    :box => repeated([(-w, -h), (w, -h), (w, h), (-w, h)], count, rng.below(4))
    :spiral => List.filled_by(count, i => on_circle(F64(i) / 4.0, w + 5.0 * F64(i)))
    :polygon => regular(rng.between(4, 8), 1, 2 * count)
    :star => {
      (points, skip) = [(5, 2), (7, 2), (7, 3), (8, 3), (9, 4)][rng.below(5)]
      regular(points, skip, count)
    }
    :trapezoid => repeated([(-2.0 * w, w), (-w, -w), (w, -w), (2.0 * w, w)], count, rng.below(4))
    :house => repeated([(-w, w), (-w, -w), (0.0, -2.0 * w), (w, -w), (w, w)], count, rng.below(5))
    :spikes => List.filled_by(count, i => {
      (F64(i / 3 * 70 + [0, 10, 60][i % 3] - 175), if i % 3 == 0 { h } else { 0.0 })
    })
    :zigzag => List.filled_by(count, i => (15.0 * F64(i - 7), if i % 2 == 0 { h } else { -h }))
    :loops => {
      moves = rng.between(8, 40)
      List.filled_by(count * moves / 2, i => {
        (x, y) = on_circle(F64(i) / F64(moves), 1.0)
        ((60.0 + w) * x, (60.0 + h) * y)
      })
    }
  }
}

fn repeated(corners: [Place], count: Int, first: Int) -> List<Place> {
  List.filled_by(count, i => corners[(first + i) % corners.size])
}

fn regular(points: Int, skip: Int, count: Int) -> List<Place> {
  List.filled_by(count, i => on_circle(F64(i * skip) / F64(points), 150.0))
}

fn on_circle(turns: F64, radius: F64) -> Place {
  (radius * (turns * tau).cos(), radius * (turns * tau).sin())
}

// Draws lines between corners, which are each up to `slip` out, at any tilt and either way round.
// A line takes each of `lines_ms` in turn, and bows by up to `bow` of its length.
fn by_hand(corners: [Place], lines_ms: [Int], slip: F64, bow: F64, edit rng: Rng) -> Mark {
  (cos, sin) = on_circle(rng.float(), 1.0)
  way = if rng.chance(0.5) { 1.0 } else { -1.0 }
  var placed = List<Place>()
  for (x, y) in corners {
    (dx, dy) = on_circle(rng.float(), slip * rng.float().sqrt())
    placed.push((400.0 + way * (x * cos - y * sin) + dx, 250.0 + x * sin + y * cos + dy))
  }

  var mark = Mark(Point.near(placed[0].0, placed[0].1, 0.0)), ms = 0.0
  for i in 1..placed.size {
    (x, y) = placed[i - 1]
    (across, down) = (placed[i].0 - x, placed[i].1 - y)
    (line_ms, depth) = (F64(lines_ms[i % lines_ms.size]), bow * (2.0 * rng.float() - 1.0))
    moves = if line_ms < 100.0 { 1 } else { 8 }
    for move in 1..=moves {
      share = F64(move) / F64(moves)
      aside = depth * 4.0 * share * (1.0 - share)
      mark.extend(
        Point.near(
          x + across * share + down * aside,
          y + down * share - across * aside,
          ms + line_ms * share,
        )
      )
    }

    ms += line_ms
  }

  mark
}

fn meter_of(mark: Mark) -> Meter { rhythm.tidy(pulse.find(mark).positions).meter }

// The meter, the tempo and the steps all come from the pulse.
fn is_heard_as_a_zigzag(mark: Mark) -> Bool {
  pulse.find(mark) == pulse.find(tapped_at(mark.taps.map(tap => tap.ms)))
}

type LineMs = Int where 100 <= it <= 400

test "any figure but a triangle is heard as a zigzag whose turns come at the same times" (
  seed: u32,
  first_ms: LineMs,
  later_ms: List<LineMs>,
) {
  figure = each(Figure.all)
  var rng = random.new(seed)
  lines_ms: List<Int> = if figure == :loops { [16] } else { [first_ms] + later_ms }
  mark = by_hand(corners_of(figure, edit rng), lines_ms, 5.0, 0.03, edit rng)
  if not mark.taps.is_empty() { expect is_heard_as_a_zigzag(mark) }
}

test "a small house whose eaves are unusually shallow isn't taken for a triangle" {
  var rng = random.new(3_570_282_191)
  expect is_heard_as_a_zigzag(by_hand(corners_of(:house, edit rng), [100], 5.0, 0.03, edit rng))
}

test "boxes, spirals and stars at an even pace fall in twos" (seed: u32, line_ms: LineMs) {
  var rng = random.new(seed)
  corners = corners_of(each(Figure.box, :spiral, :star), edit rng)
  expect meter_of(by_hand(corners, [line_ms], 5.0, 0.0, edit rng)) == :twos
}

test "circles at an even pace fall in twos" (seed: u32) {
  var rng = random.new(seed)
  (moves, radius) = (rng.between(15, 80), F64(rng.between(40, 200)))
  places = List.filled_by(rng.between(2, 8) * moves, i => on_circle(F64(i) / F64(moves), radius))
  expect meter_of(by_hand(places, [16], 1.0, 0.0, edit rng)) == :twos
}

test "a rough, tilted or traveling triangle at an even pace falls in threes" (
  seed: u32,
  line_ms: LineMs,
) {
  var rng = random.new(seed)
  (travel, slip, bow) = each((0.0, 10.0, 0.0), (0.0, 3.0, 0.1), (20.0, 3.0, 0.03))
  count = rng.between(7, 16)
  corners = repeated([(-50.0, 30.0), (50.0, 30.0), (0.0, -60.0)], count, rng.below(3))
  moved = List.filled_by(count, i => (corners[i].0 + travel * F64(i - 8), corners[i].1))
  mark = by_hand(moved, [line_ms], slip, bow, edit rng)
  expect meter_of(mark) == :threes and not is_heard_as_a_zigzag(mark)
}

test "a slow triangle falls in threes, and a very slow one in twos"
    with test_tabs, Speaker = QuietSpeaker {} {
  (ms, meter, tempo) = each((700, "In threes", 60), (1000, "In twos", 120))
  tab = open_drawn(100, 300, by_turns([(100, 0), (-50, -90), (-50, 90)], 10, ms))
  expect meters_and_counts_in(tab) == [meter, "9 taps"] and tab.is_visible("{tempo} beats a minute")
}
