import ./mark { Footfall, through }
import ./helpers/marks { drawn, even_mark, evenly, lopsided_mark, tapped_at }
import ./helpers/planks { ticks_of }

test "the first scribble sets the tempo, and a later one joins it in its own meter" {
  var plank = Plank()
  expect plank.add(even_mark()) == :red and plank.add(lopsided_mark()) == :blue
  expect plank.tempo == 120
  expect ticks_of(plank, :red, 96) == [0, 6, 12, 18, 24, 48, 54, 60, 66, 72]
  expect ticks_of(plank, :blue, 96) == [0, 8, 12, 20, 24, 48, 56, 60, 68, 72]
}

test "a scribble that's too long for one bar repeats after two" {
  var plank = Plank()
  plank.add(tapped_at(List.filled_by(9, i => i * 250)))
  expect ticks_of(plank, :red, 103) == [0, 6, 12, 18, 24, 30, 36, 42, 48, 96, 102]
}

test "twelve seconds of quick shading are danced to the last tap" {
  var plank = Plank()
  plank.add(tapped_at(evenly(97, 125)))
  expect plank.tempo == 120
  expect ticks_of(plank, :red, 340) == List.filled_by(97, i => i * 3) + [336, 339]
}

test "quick shading is danced in double time" {
  var plank = Plank()
  plank.add(even_mark())
  plank.add(tapped_at([0, 110, 220, 330]))
  expect ticks_of(plank, :blue, 48) == [0, 3, 6, 9]
}

test "a scribble enters on the place nearest to its first tap, and a tie goes to the later" {
  (mark, first_tick, entry) = each(
    (even_mark(), 2, 0),
    (even_mark(), 3, 6),
    (even_mark(), 44, 42),
    (even_mark(), 45, 0),
    (lopsided_mark(), 13, 12),
    (lopsided_mark(), 14, 16),
    (lopsided_mark(), 48_000_046, 0),
    (tapped_at(evenly(6, 500)), 168, 72),
  )

  var plank = Plank()
  plank.add(even_mark(), first_tick: first_tick)
  plank.add(mark, first_tick: first_tick)
  expect plank.scribbles.map(it => it.entry) == [0, entry]
}

test "an entry moves a place at a time, round the ends of the phrase, and its taps follow" {
  var plank = Plank()
  plank.add(even_mark())
  plank.add(lopsided_mark())
  plank.move(:blue, :by_places(-1))
  expect ticks_of(plank, :blue, 48) == [4, 8, 16, 20, 44]
  plank.move(:red, :by_places(7))
  expect ticks_of(plank, :red, 48) == [0, 6, 12, 18, 42]
  plank.move(:blue, :by_places(2))
  plank.move(:red, :to_beat_one)
  expect plank.scribbles.map(it => it.entry) == [0, 4]
}

test "a move shifts all of a scribble's taps alike, and no other's" (
  points: List<Point>,
  pace: Pace,
  places: i16,
) {
  mark = through(points) else return
  if mark.taps.is_empty() { return }
  var plank = Plank()
  plank.add(even_mark())
  expect plank.restore(Scribble(:blue, mark, pace))
  before = copy plank
  plank.move(:blue, :by_places(places))
  expect plank.scribbles[0] == before.scribbles[0]

  (moved, unmoved) = (plank.scribbles[1], before.scribbles[1])
  phrase = unmoved.phrase_ticks()
  shift = (Int(places) * if unmoved.rhythm.meter == :twos { 6 } else { 4 }).floor_mod(phrase)
  for tick in 0..2 * phrase { expect moved.hit_at(tick + shift) == unmoved.hit_at(tick) }
}

test "a call and an answer each count their own times round, whatever their phrases" {
  var plank = Plank()
  plank.add(even_mark())
  plank.add(tapped_at(evenly(5, 500)))
  plank.choose(:red, :call)
  plank.choose(:blue, :answer)
  expect ticks_of(plank, :red, 200) == [0, 6, 12, 18, 24, 96, 102, 108, 114, 120, 192, 198]
  expect ticks_of(plank, :blue, 301) == [96, 108, 120, 132, 144, 288, 300]
}

test "Call and Answer share out the taps of Always, changing over at each first tap" (
  points: List<Point>,
  pace: Pace,
  entry: u16,
) {
  mark = through(points) else return
  if mark.taps.is_empty() { return }
  var always = Scribble(:red, mark, pace)
  always.enter_near(entry)
  var call = copy always, answer = copy always, is_calls_turn = false
  call.choose(:call)
  answer.choose(:answer)
  from = each(0, 2_000_000) * always.phrase_ticks()
  for tick in from..from + 4 * always.phrase_ticks() {
    hit = always.hit_at(tick)
    if hit?.tap == 0 { is_calls_turn = not is_calls_turn }
    expect call.hit_at(tick) == if is_calls_turn { hit } else { none }
    expect answer.hit_at(tick) == if is_calls_turn { none } else { hit }
  }
}

test "a move keeps the part, and going back to Always leaves the plank as if it had only moved" {
  var plank = Plank()
  plank.add(even_mark())
  plank.add(lopsided_mark())
  var only_moved = copy plank
  only_moved.move(:blue, :by_places(5))
  plank.choose(:blue, :answer)
  plank.move(:blue, :by_places(5))
  expect plank.scribbles.map(it => it.part) == [:always, :answer]
  plank.choose(:blue, :always)

  // Another tab may just have erased the scribble that's chosen for.
  plank.choose(:green, :call)
  expect plank == only_moved
}

test "two taps a second apart stay a second apart, with a pulse of four beats" {
  var plank = Plank()
  plank.add(even_mark())
  plank.add(tapped_at([100, 1100]))
  expect ticks_of(plank, :blue, 96) == [0, 24, 48, 72]
}

test "a hit has the footfall and the place of its tap" {
  var plank = Plank()
  plank.add(drawn([(100, 50, 0), (300, 60, 250), (250, 70, 500), (400, 80, 750)]))
  first = Hit { ink: :red, tap: 0, footfall: :heel, place: Point { x: 300, y: 60, ms: 250 } }

  second = Hit { ink: :red, tap: 1, footfall: :toe, place: Point { x: 250, y: 70, ms: 500 } }

  expect plank.hits_at(0) == [first] and plank.hits_at(6) == [second]
}

test "each hit of a long scribble has its own footfall and place, a million times round too" {
  // Every third stroke is a long one, so the pen creeps along the plank.
  corners = List.filled_by(42, i => (100 + 15 * i, [100, 260, 200, 260, 100, 160][i % 6], i * 250))
  scribble = Scribble(:red, drawn(corners), :steady)
  expect scribble.phrase_ticks() == 5 * 48
  round = each(0, 20, 1_000_000)
  for tap in 0..40 {
    (x, y, ms) = corners[tap + 1]
    footfall: Footfall = if tap % 3 == 0 { :heel } else { :toe }
    expect scribble.hit_at(round * 5 * 48 + tap * 6)
      == Hit { ink: :red, tap, footfall, place: Point { x, y, ms } }
  }
}

test "erasing the scribble that set the tempo leaves the other as it was, and frees its ink" {
  var plank = Plank()
  plank.add(even_mark())
  plank.add(lopsided_mark())
  plank.erase(:red)
  expect plank.tempo == 120 and ticks_of(plank, :red, 48) == []
  expect ticks_of(plank, :blue, 48) == [0, 8, 12, 20, 24]
  expect plank.free_ink() == :red
}

test "the eraser catches the nearest scribble within 28 units, or of two as near, the one on top" {
  var plank = Plank()
  for y in [100, 120] {
    plank.add(drawn([(100, y, 0), (300, y, 250), (200, y, 500)]))
  }

  expect [71, 72, 109, 110, 111, 148, 149].map(y => plank.ink_near(Point { x: 150, y, ms: 0 }))
    == [none, :red, :red, :blue, :blue, :blue, none]
}

test "off the plank, a tap sounds at the edge, and the eraser catches the ink that's there" {
  var plank = Plank()
  plank.add(drawn([(100, 400, 0), (100, 900, 250), (400, 900, 500), (400, 400, 750)]))
  expect plank.hits_at(0).map(hit => hit.place) == [Point { x: 100, y: 500, ms: 250 }]
  expect plank.ink_near(Point { x: 250, y: 490, ms: 0 }) == :red
}

test "a straight line is refused, and so is a ninth scribble" {
  var plank = Plank()
  expect plank.add(drawn([(0, 0, 0), (500, 0, 300)])) fails Refusal.no_taps
  for _ in 0..8 { plank.add(even_mark()) }
  expect plank.add(even_mark()) fails Refusal.full
}

test "any mark's taps are heard in the order drawn, the same each time round" (
  points: List<Point>,
) {
  var plank = Plank()
  _ = plank.add(through(points) else return) catch _ { return }
  scribble = plank.scribbles[0]
  phrase = scribble.phrase_ticks()
  heard = List.filled_by(2 * phrase, tick => plank.hits_at(tick).map(hit => hit.tap))
  expect heard[..phrase].flat_map(taps => taps) == scribble.rhythm.notes.map(note => note.tap)
  expect heard[..phrase] == heard[phrase..]
}
