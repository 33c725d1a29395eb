import ./mark { Point, drawn, tapped_at, through }

// Five taps in twos, to a pulse of 500 ms.
pub fn even_mark() -> Mark { tapped_at([100, 350, 600, 850, 1100]) }

// Five taps in threes, to a pulse of 600 ms.
pub fn lopsided_mark() -> Mark { tapped_at([100, 500, 700, 1100, 1300]) }

fn ticks_of(plank: Plank, ink: Ink, until: Int) -> List<Int> {
  List.filled_by(until, i => i).filter(tick => plank.hits_at(tick).any(hit => hit.ink == ink))
}

test "the first scribble sets the tempo, and a later one joins it in its own meter" {
  var plank = Plank()
  expect plank.add(even_mark()) == :red and plank.add(lopsided_mark()) == :blue
  expect plank.tempo == 120
  expect ticks_of(plank, :red, 96) == [0, 6, 12, 18, 24, 48, 54, 60, 66, 72]
  expect ticks_of(plank, :blue, 96) == [0, 8, 12, 20, 24, 48, 56, 60, 68, 72]
}

test "a scribble that's too long for one bar repeats after two" {
  var plank = Plank()
  plank.add(tapped_at(List.filled_by(9, i => i * 250)))
  expect ticks_of(plank, :red, 103) == [0, 6, 12, 18, 24, 30, 36, 42, 48, 96, 102]
}

test "quick shading is danced in double time" {
  var plank = Plank()
  plank.add(even_mark())
  plank.add(tapped_at([0, 110, 220, 330]))
  expect ticks_of(plank, :blue, 48) == [0, 3, 6, 9]
}

test "a hit has the footfall and the place of its tap" {
  var plank = Plank()
  plank.add(drawn([(100, 50, 0), (300, 60, 250), (250, 70, 500), (400, 80, 750)]))
  first = Hit { ink: :red, tap: 0, footfall: :heel, place: Point { x: 300, y: 60, ms: 250 } }
  second = Hit { ink: :red, tap: 1, footfall: :toe, place: Point { x: 250, y: 70, ms: 500 } }
  expect plank.hits_at(0) == [first] and plank.hits_at(6) == [second]
}

test "erasing the scribble that set the tempo leaves the other as it was, and frees its ink" {
  var plank = Plank()
  plank.add(even_mark())
  plank.add(lopsided_mark())
  plank.erase(:red)
  expect plank.tempo == 120 and ticks_of(plank, :red, 48) == []
  expect ticks_of(plank, :blue, 48) == [0, 8, 12, 20, 24]
  expect plank.free_ink() == :red
}

test "a straight line is refused, and so is a ninth scribble" {
  var plank = Plank()
  expect plank.add(drawn([(0, 0, 0), (500, 0, 300)])) fails Refusal.no_taps
  for _ in 0..8 { plank.add(even_mark()) }
  expect plank.add(even_mark()) fails Refusal.full
}

test "any mark's taps are heard in the order drawn, the same each time round" (
  points: List<Point>,
) {
  var plank = Plank()
  _ = plank.add(through(points) else return) catch _ { return }
  scribble = plank.scribbles[0]
  phrase = scribble.phrase_ticks()
  heard = List.filled_by(2 * phrase, tick => plank.hits_at(tick).map(hit => hit.tap))
  expect heard[..phrase].flat_map(taps => taps) == scribble.rhythm.notes.map(note => note.tap)
  expect heard[..phrase] == heard[phrase..]
}
