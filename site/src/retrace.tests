import ./bar { Pace }
import ./geometry { Point }
import ./mark { through }
import ./helpers/marks { drawn }

// Strokes of 200, 100, 100 and 50 units, whose taps are tidied onto ticks 0, 6 and 12.
fn example() -> Route {
  mark = drawn([(100, 50, 0), (300, 50, 250), (200, 50, 520), (300, 50, 750), (250, 50, 850)])
  Route(Scribble(:red, mark, :steady))
}

test "the nib follows the mark in the tidied time, and starts again each bar" {
  bar = each(0.0, 48.0, 480.0)
  route = example()
  lengths =
    [-6.0, -3.0, 0.0, 3.0, 6.0, 12.0, 15.0, 30.0].map(tick => route.nib_at(bar + tick).length)
  expect lengths == [0.0, 100.0, 200.0, 250.0, 300.0, 400.0, 425.0, 450.0]
}

test "the nib is lifted during the count-in and the rest" {
  expect example().nib_at(-9.0) == Nib { x: 100.0, y: 50.0, length: 0.0, is_down: false }
  expect example().nib_at(30.0) == Nib { x: 250.0, y: 50.0, length: 450.0, is_down: false }
}

test "the nib waits for a late entry, unless the scribble has come in already" {
  mark = drawn([(100, 50, 0), (300, 50, 250), (200, 50, 520), (300, 50, 750), (250, 50, 850)])
  var scribble = Scribble(:red, mark, :steady)
  scribble.enter_near(42)
  route = Route(scribble)
  expect [0.0, 35.0, 39.0, 42.0, 48.0, 54.0].map(tick => route.nib_at(tick).length)
    == [0.0, 0.0, 100.0, 200.0, 300.0, 400.0]
  expect route.nib_at(0.0, has_come_in: true) == route.nib_at(48.0)
}

test "whenever a tap sounds, the nib is in the corner that made it" (
  points: List<Point>,
  entry: u16,
) {
  mark = through(points) else return
  if mark.taps.is_empty() { return }
  var scribble = Scribble(:red, mark, each(Pace.all))
  scribble.enter_near(each(0, Int(entry)))
  route = Route(scribble)
  for tick in scribble.entry..scribble.entry + 2 * scribble.phrase_ticks() {
    hit = scribble.hit_at(tick) else continue
    nib = route.nib_at(F64(tick))
    expect (nib.x, nib.y) == (F64(hit.place.x), F64(hit.place.y))
  }
}

test "an answer rests from the start, and each change comes as the first stroke would begin" {
  mark = drawn([(100, 50, 0), (300, 50, 250), (200, 50, 520), (300, 50, 750), (250, 50, 850)])
  var scribble = Scribble(:red, mark, :steady)
  scribble.enter_near(18)
  ticks = [-7.0, 0.0, 12.0, 59.9, 60.0, 107.9, 108.0]
  expect not ticks.any(it => is_resting(scribble, it))
  scribble.choose(:call)
  expect ticks.filter(it => is_resting(scribble, it)) == [60.0, 107.9]
  scribble.choose(:answer)
  expect ticks.filter(it => is_resting(scribble, it)) == [-7.0, 0.0, 12.0, 59.9, 108.0]
}

test "at each of its taps, a scribble is shown resting exactly if that tap is silent" (
  points: List<Point>,
  pace: Pace,
  entry: u16,
  is_call: Bool,
) {
  mark = through(points) else return
  if mark.taps.is_empty() { return }
  var scribble = Scribble(:red, mark, pace)
  scribble.enter_near(entry)
  always = copy scribble
  scribble.choose(if is_call { :call } else { :answer })
  for tick in 0..4 * scribble.phrase_ticks() {
    if always.hit_at(tick) is none { continue }
    expect is_resting(scribble, F64(tick), has_come_in: true) == (scribble.hit_at(tick) is none)
  }
}
