import ./scribble { Part }
import ./helpers/marks { even_mark, lopsided_mark }

// Taps on ticks 0, 6, 12, 18 and 24 of each bar, at 120 beats a minute.
fn even_plank() -> Plank {
  var plank = Plank()
  plank.add(even_mark())
  plank
}

fn times(cues: [Cue]) -> Text { cues.map(cue => cue.due_ms.to_fixed(0)).join(" ") }

test "every tap is cued once and on time, however uneven the frames are" (gaps: List<u8>) {
  plank = even_plank()
  var conductor = Conductor(0.0), now = 0.0, cued = List<Cue>(), frame = 0
  while now < 3500.0 {
    cued.extend(conductor.look_ahead(now, plank))
    now += 1.0 + F64((gaps.get(frame) else 16) % 199)
    frame += 1
  }

  expect times(cued) == "300 550 800 1050 1300 2300 2550 2800 3050 3300"
}

test "five minutes of twos against threes stay on the bar's subdivisions, at any tempo" (
  tempo: Tempo,
  gaps: List<u8>,
) {
  var plank = even_plank()
  plank.add(lopsided_mark())
  plank.tempo = tempo
  var conductor = Conductor(0.0), now = 0.0, cued = List<Cue>(), frame = 0
  while now < 305_000.0 {
    cued.extend(conductor.look_ahead(now, plank))
    _ = conductor.take_due(now)
    now += 199.0 - F64((gaps.get(frame % max(gaps.size, 1)) else 0) % 150)
    frame += 1
  }

  // Where each scribble's five taps come, in beats from the start of the bar.
  beats = [[0.0, 0.5, 1.0, 1.5, 2.0], [0.0, 2.0 / 3.0, 1.0, 5.0 / 3.0, 2.0]]
  for ink in [Ink.red, :blue] {
    heard = cued.filter(cue => cue.hit.ink == ink)
    expect heard.size >= 5 * (5 * tempo / 4)
    for i, cue in heard {
      due_ms = 300.0 + (F64(i / 5 * 4) + beats[Int(ink)][i % 5]) * 60_000.0 / F64(tempo)
      expect cue.hit.tap == i % 5 and (cue.due_ms - due_ms).abs() < 0.001
    }
  }
}

// Runs the dance from one moment until another, at a frame every 10 ms, and gives what was cued.
fn dance(edit conductor: Conductor, plank: Plank, from_ms: Int, until_ms: Int) -> List<Cue> {
  var cued = List<Cue>()
  for ms in from_ms..until_ms by 10 {
    cued.extend(conductor.look_ahead(F64(ms), plank))
    _ = conductor.take_due(F64(ms))
  }

  cued
}

test "a scribble is silent until its entry, and its last taps then come round to the bar's start" {
  var plank = even_plank(), conductor = Conductor(0.0)
  plank.move(:red, :by_places(6))
  expect times(dance(edit conductor, plank, 0, 3700)) == "1800 2050 2300 2550 2800 3800"
}

test "a scribble that has come in doesn't wait again when it's moved, but one that hasn't does" {
  var plank = even_plank(), conductor = Conductor(0.0)
  plank.move(:red, :by_places(1))
  (moved_ms, expected) = each((200, "2050"), (600, "800 1050 2050"))
  _ = dance(edit conductor, plank, 0, moved_ms)
  plank.move(:red, :by_places(-2))
  expect times(dance(edit conductor, plank, moved_ms, 2000)) == expected
}

test "a scribble in the ink of one that was erased waits for its own entry" {
  var plank = even_plank(), conductor = Conductor(0.0)
  _ = dance(edit conductor, plank, 0, 400)
  conductor.withdraw(:red)
  plank.move(:red, :by_places(-1))
  expect times(dance(edit conductor, plank, 400, 2000)) == "2050"
}

test "a call or an answer that enters late is danced whole, across the end of its phrase" {
  var plank = even_plank(), conductor = Conductor(0.0)
  plank.move(:red, :by_places(6))
  (part, expected) = each(
    (Part.call, "1800 2050 2300 2550 2800 5800 6050 6300 6550 6800"),
    (Part.answer, "3800 4050 4300 4550 4800 7800"),
  )

  plank.choose(:red, part)
  expect times(dance(edit conductor, plank, 0, 7700)) == expected
}

test "times round count from the start of the dance, even for a scribble that joins in bar 2" {
  var plank = even_plank(), conductor = Conductor(0.0)
  _ = dance(edit conductor, plank, 0, 2400)
  plank.add(even_mark())
  plank.choose(:blue, :call)
  cued = dance(edit conductor, plank, 2400, 8200).filter(cue => cue.hit.ink == :blue)
  expect times(cued) == "4300 4550 4800 5050 5300 8300"
}

test "a hit is due once, when its time comes" {
  var conductor = Conductor(0.0)
  _ = conductor.look_ahead(150.0, even_plank())
  expect conductor.take_due(299.0).is_empty()
  expect conductor.take_due(300.0).map(hit => hit.tap) == [0]
  expect conductor.take_due(301.0).is_empty()
}

test "after a minute's stall, the dance goes on from the tap that was next" {
  var conductor = Conductor(0.0)
  _ = conductor.look_ahead(200.0, even_plank())
  expect conductor.look_ahead(60_000.0, even_plank()).map(cue => cue.hit.tap) == [1]
  expect conductor.take_due(60_000.0).is_empty()
}

test "the playhead is on a tick when that tick is due" {
  var conductor = Conductor(0.0)
  _ = conductor.look_ahead(290.0, even_plank())
  expect conductor.playhead(50.0, 120).to_fixed(2) == "-6.00"
  expect conductor.playhead(425.0, 120).to_fixed(2) == "3.00"
}

test "a moment that's exactly on a tick is counted in it, however long the dance has gone on" {
  var conductor = Conductor(0.0)
  for eighth in 0..2000 {
    _ = conductor.look_ahead(F64(300 + 125 * eighth), even_plank())
    expect conductor.tick_at(F64(300 + 125 * eighth), 120) == 3 * eighth
    expect conductor.tick_at(F64(299 + 125 * eighth), 120) == max(3 * eighth - 1, 0)
  }
}

test "the dance remembers where it was, though the tempo has changed or it has stalled since" (
  tempos: List<Tempo>,
) {
  var plank = even_plank(), conductor = Conductor(0.0), ticks = List<Int>()
  for frame in 0..100 {
    if tempos.get(frame / 5) is some(tempo) { plank.tempo = tempo }
    _ = conductor.look_ahead(F64(frame * 20), plank)
    ticks.push(conductor.tick_at(F64(frame * 20), plank.tempo))
  }

  _ = conductor.look_ahead(60_000.0, plank)
  expect List.filled_by(100, frame => conductor.tick_at(F64(frame * 20), plank.tempo)) == ticks
  expect conductor.tick_at(30_000.0, plank.tempo) == conductor.tick_at(60_000.0, plank.tempo)
}

test "the dance remembers where it was for as long as a turn can take to show" (tempo: Tempo) {
  var plank = even_plank(), conductor = Conductor(0.0)
  _ = conductor.look_ahead(400.0, plank)
  tick = conductor.tick_at(400.0, plank.tempo)
  plank.tempo = tempo
  for now_ms in 500..=400 + longest_mark_ms by 100 { _ = conductor.look_ahead(F64(now_ms), plank) }

  expect conductor.tick_at(400.0, tempo) == tick
}

test "however the tempo changes, the playhead passes each tap in the frame when it sounds" (
  tempos: List<Tempo>,
) {
  var plank = even_plank(), conductor = Conductor(0.0), sounded = 0
  for frame in 0..240 {
    now = F64(frame) * 16.6667
    if tempos.get(frame / 5) is some(tempo) { plank.tempo = tempo }
    _ = conductor.look_ahead(now, plank)
    sounded += conductor.take_due(now).size
    playhead = conductor.playhead(now, plank.tempo)
    expect List.filled_by(30, i => F64(i / 5 * 48 + i % 5 * 6)).count(it => it <= playhead)
      == sounded
  }
}
