// Opens jigs that were packed in versions 1 to 4.
import math { tau }
import random { Rng }
import test_tabs { css, open_tab, wait }
import ./geometry { Spot }
import ./packing { pack, unpack }
import ./plank { Plank }
import ./rhythm
import ./sample { Sample }
import ./speaker { Speaker }
import ./helpers/links { Saved, old_link, packed, saved_of }
import ./helpers/listening { QuietSpeaker, beats_of, heard_since, start_dance }
import ./helpers/marks { Hand, any_course, heels_and_toes, round_and_round, stroked, tapped_at }
import ./helpers/planks { with_sample }
import ./helpers/tabs {
  entries_in, inks_on_plank, meters_and_counts_in, open_saved, open_stomp_at_120, parts_in,
  store_jig,
}

test "version 1 is still read, since people keep links" {
  // A blue V at a steady pace, with the tempo at 90.
  text = packed([1, 90, 1, 1, 3, 10, 20, 0, 200, 0, 100, -200, 5, 100])
  expect text == "gNmAgIKJk3__BLB_4_8DIITj"
  plank = unpack(text) else panic("it's a valid plank")
  expect plank.tempo == 90 and plank.scribbles.map(it => (it.ink, it.pace)) == [(:blue, :steady)]
  expect plank.hits_at(0).map(hit => hit.place) == [Point { x: 210, y: 20, ms: 100 }]
}

test "an old entry is whole bars and ticks, and has to be a place in the phrase" {
  // Three taps in twos, with a pulse of four beats, which makes a phrase of two bars.
  points: List<Int> = [5, 10, 20, 0, 90, 0, 100, -90, 0, 50, 90, 0, 50, -90, 0, 50]
  text = packed([3, 90, 1, 3, 1, 18] + points)
  plank = unpack(text) else panic("it's a valid plank")
  expect plank.scribbles.map(it => (it.pace, it.entry)) == [(:stately, 66)]
  expect pack(plank) == packed([5, 90, 1, 3, 1, 18, 0] + points)
  for (bars, ticks) in [(0, 4), (2, 0), (0, -6)] {
    expect unpack(packed([3, 90, 1, 3, bars, ticks] + points)) is none
    expect unpack(packed([4, 90, 1, 3, bars, ticks, 0] + points)) is none
  }
}

test "a part follows the entry in version 4, and is Always in an older link" {
  vee: List<Int> = [3, 10, 20, 0, 200, 0, 100, -200, 5, 100]
  parts =
    [-1, 0, 1, 2, 3].map(it => unpack(packed([4, 90, 0, 1, 0, 6, it] + vee))?.scribbles[0].part)
  expect parts == [none, :always, :call, :answer, none]

  older: List<List<Int>> = [[1, 90, 0, 1], [2, 90, 0, 1], [3, 90, 0, 1, 0, 6]]
  for start in older {
    expect unpack(packed(start + vee))?.scribbles[0].part == :always
  }
}

test "an old link's scribble may have more points than the pen now draws" {
  var numbers: List<Int> = [2, 90, 0, 1, 64_535, 10, 20, 0, 200, 0, 100]
  for i in 2..64_535 {
    numbers += [if i == 2 { -100 } else { [-1, 1][i % 2] }, 0, 0]
  }

  plank = unpack(packed(numbers)) else panic("it's a valid plank")
  expect plank.scribbles[0].mark.points.size == 64_535
  expect pack(plank) == packed([5, 90, 0, 1, 0, 0, 0] + numbers[4..])
}

test "old text that breaks a rule is refused" {
  vee: List<Int> = [0, 1, 3, 10, 20, 0, 200, 0, 100, -200, 5, 100]
  expect unpack(packed([1, 90] + vee)) is not none
  expect unpack(packed([2, 90] + vee)) == unpack(packed([1, 90] + vee))
  expect unpack(packed([0, 90] + vee)) is none
  expect unpack(packed([3, 90])) is not none and unpack(packed([4, 90])) is not none
  expect unpack(packed([1, 0] + vee)) is none
  expect unpack(packed([1, 90] + vee + vee)) is none
  expect unpack(packed([1, 90] + vee[..11])) is none
  expect unpack(packed([1, 90, 0, 1, 2, 10, 20, 0, 200, 0, 100])) is none
  expect unpack(packed([1, 90, 0, 1, 3, 10, 20, 0, 900, 0, 100, -200, 5, 100])) is none
}

test "a point off the plank is damage in version 4, but not in version 5"
    with test_tabs, Speaker = QuietSpeaker {} {
  damaged = open_tab("/#g9l_gH9_f4L_BqSTf_8EsH_j_wMghOM")
  expect damaged.is_visible("That link is damaged, so its jig couldn't be opened.")

  tab = open_tab("/#hNl_gH9_f4L_BqSTf_8EsH_j_wMghOM")
  expect meters_and_counts_in(tab) == ["In twos", "1 tap"] and tab.is_visible("90 beats a minute")
  expect tab.count(css(".toast")) == 0
}

test "an old link enters on beat one, and moving it leaves your own jig"
    with test_tabs, Speaker = QuietSpeaker {} {
  triangles = with_sample(Plank(), :triangles)
  open_stomp_at_120().close()
  tab = open_tab("/#{old_link(2, triangles.tempo, triangles.scribbles.map(saved_of))}")
  expect entries_in(tab) == ["beat 1"]
  tab.click("Later")
  tab.reload()
  expect tab.is_visible("A friend's jig") and tab.is_visible("Comes in on beat 1⅓")
  own = open_tab("/")
  expect own.texts(css(".count")) == ["4 taps"] and entries_in(own) == ["beat 1"]
}

// Share made this link in version 3, before there were parts.
const old_triangles_link = "gvZ_gH-D-P8FoP8Eb3-EeI6DeI6EeI2EeI6EeY6EeI6FeY6FeY6Feo2FeY6Geo6F"
  + "eY6FhIyGhIyFhYuFhIyFhYyFhIyEhYyEhoyEhYuEhoyDhYyEhox6gIx6f416gIx6f4x6f416f4x6f4x6fo16f4x6fox6fo"
  + "16foyEeI2DeI2EeIyEeI2EeY2EeI2FeY2FeYyFeo2FeY2Geo2FeY2FhI2GhI6FhY6FhI2FhY6FhI2EhY6Eho6EhY2Eho6D"
  + "hY2Eho56gI16f4x6gI16f4x6f416f416f4x6fo16f4x6fo16fox6fo2EeI6DeI6EeI6EeI6EeY6EeI-FeY6FeY6Feo6FeY"
  + "6Geo6FeY6FhIyGhIuFhYyFhIuFhYyFhIyEhYuEhoyEhYuEhoyDhYuEhox6gI56f456gI56f496f456f456f456fo56f456"
  + "fo96fo56fo6EeI2DeIyEeI2EeI2EeYyEeI2FeY2FeYyFeo2FeY2GeoyFeY0"

test "an old link is on Always, and a choice in it leaves your own jig"
    with test_tabs, Speaker = QuietSpeaker {} {
  open_stomp_at_120().close()
  tab = open_tab("/#{old_triangles_link}")
  expect parts_in(tab) == ["Always"] and entries_in(tab) == ["beat 1⅓"]
  tab.click("Call")
  tab.reload()
  expect tab.is_visible("A friend's jig")
  expect parts_in(tab) == ["Call"] and entries_in(tab) == ["beat 1⅓"]
  own = open_tab("/")
  expect own.texts(css(".count")) == ["4 taps"] and parts_in(own) == ["Always"]
}

// A link in version 1, to a square that was drawn at 250 ms a side and set the tempo to 160.
const old_square_link = "gP8EiH-Bkv8EsON_u39_u3__BOJ_u39_u_8E4kN_f0N__wTif0N_f0P_BOK7f3-7f_8E"
  + "4n-7f3-7_wTiQ39_Q3__BOJ_Q39_Q_8E4rt_f7t__wTi"

test "a square in an old link or an old saved plank is in twos, at the tempo that it had"
    with test_tabs, Speaker = QuietSpeaker {} {
  linked = open_tab("/#{old_square_link}")
  returning = open_tab("/", browser: "returning")
  store_jig(returning, old_square_link)
  returning.reload()
  for tab in [linked, returning] {
    expect inks_on_plank(tab) == ["red"] and tab.is_visible("160 beats a minute")
    expect tab.texts(css(".count")) == ["8 taps"] and tab.texts(css(".score h2")) == ["In twos"]
  }
}

// A link in version 1, to a zigzag and then that square, each drawn at 250 ms a stroke.
const old_zigzag_and_square_link = "gPd_gJL_Barjf4m7f4m7_wTiiUN_iUP_BOKJu3-Ju_8E4olDf4lD_wTiibt_ibv"
  + "_BOKJQ3-JQ_8E4om7f4m7_wTiiUN_iUP_BOKJu3-Ju_8E4oCBkv8EsON_u39_u3__BOJ_u39_u_8E4kN_f0N__wTif0N_f"
  + "0P_BOK7f3-7f_8E4n-7f3-7_wTiQ39_Q3__BOJ_Q39_Q_8E4rt_f7t__wTi"

test "a square in an old link is danced together with a zigzag that was drawn at the same pace" {
  plank = unpack(old_zigzag_and_square_link) else panic("it's a valid plank")
  expect plank.tempo == 120
  for tick in 0..96 {
    inks: List<Ink> = if tick % 6 == 0 { [:red, :blue] } else { [] }
    expect plank.hits_at(tick).map(hit => hit.ink) == inks
  }
}

test "whatever the tempo has been slid to, only a box in an old link has its pace chosen afresh" (
  tempo: Tempo,
  pace: Pace,
) {
  box = round_and_round([(200, 100), (320, 100), (320, 220), (200, 220)], 9, 250)
  var plank = Plank()
  plank.tempo = tempo
  for i, drawing in Sample.all.map(it => it.mark()) + [box] {
    expect plank.restore(Scribble(Ink.all[i], drawing, pace))
  }

  expect unpack(pack(plank)) == plank

  saved = plank.scribbles.map(saved_of)
  expect unpack(old_link(2, tempo, saved)) == plank
  opened = unpack(old_link(1, tempo, saved)) else panic("it's a valid plank")
  expect opened.tempo == tempo and opened.scribbles[..4] == plank.scribbles[..4]
  expect opened.scribbles[4] == Scribble(:black, box, bar.pace_for(500, tempo))
}

test "a slow box in an old link isn't slowed to a pulse of four beats" {
  // Its pulse of a second is over three beats at this tempo.
  var numbers: List<Int> = [1, 200, 0, 1, 19, 200, 100, 0]
  for i in 0..9 {
    (across, down) = [(60, 0), (0, 60), (-60, 0), (0, -60)][i % 4]
    numbers += [across, down, 0, across, down, 500]
  }

  expect unpack(packed(numbers))?.scribbles.map(it => it.pace) == [:slow]
}

// Stomp at 120, and a thin box that was heard in threes, moved to beat 1⅓ and put on Answer.
const stomp_and_box = "g_d_gX9_f7ys_wTEf4WQqISPqIWQqYSQqIOQqIKQqIKQqYGQqIGQqICRqH-QqYCRqIBtqX9uqoBt"
  + "qYFuqYFuqYJuqoJuqYNuqYRuqoVuqYRvqYVuqYWQqYSPqYWQqYSQqIOQqYKQqYKQqYGQqYGQqICRqX-QqYCRqYBtqX9uqY"
  + "BtqYFuqYFuqYJuqYJuqYNuqYRuqYVuqYRvqYVuqYWQqISPqIWQqISQqIOQqIKQqIKQqIGQqIGQqICRqH-QqICRqICBf4OB"
  + "2v8EsON_k3-xk3-xk3-xk3-xk3-xk3-xk3-xk3-xk3-xk3-xf4Kxf4Gxf4Kxf4Gxf4Kxf4Gxf4Kxf4Gxf4Kxf4Gxa3-xa3"
  + "-xa3-xa3-xa3-xa3-xa3-xa3-xa3-xa3-xf32xf3yxf32xf3yxf32xf3yxf32xf3yxf32xf3yxk3-xk3-xk3-xk3-xk3-x"
  + "k3-xk3-xk3-xk3-xk3-xf4Kxf4Gxf4Kxf4Gxf4Kxf4Gxf4Kxf4Gxf4Kxf4Gxa3-xa3-xa3-xa3-xa3-xa3-xa3-xa3-xa3"
  + "-xa3-xf32xf3yxf32xf3yxf32xf3yxf32xf3yxf32xf3yxk3-xk3-xk3-xk3-xk3-xk3-xk3-xk3-xk3-xk3-x"

test "a box that was misheard opens in twos, at the nearest entry, from a save or a link"
    with test_tabs, Speaker = QuietSpeaker {} {
  set_time_limit(3m)
  tab = if each(true, false) { open_saved(stomp_and_box) } else { open_tab("/#{stomp_and_box}") }
  expect tab.count(css(".toast")) == 0 and tab.is_visible("120 beats a minute")
  expect meters_and_counts_in(tab) == ["In twos", "4 taps", "In twos", "8 taps"]
  expect entries_in(tab) == ["beat 1", "beat 1½ of bar 1"] and parts_in(tab) == ["Always", "Answer"]

  tab.set_frame_rate(8)
  start_ms = start_dance(tab)
  wait(7900ms)
  expect beats_of(heard_since(0), :red, start_ms) == "1 2 3 4 5 6 7 8 9 10 11 12 13 14 15 16"
  expect beats_of(heard_since(0), :blue, start_ms) == "9.5 10.5 11.5 12.5 13.5 14.5 15.5 16.5"
}

// A model of when version 4 heard taps.
fn old_times(points: [Spot]) -> List<Int> {
  var times = List<Int>(), start = points[0], tip = points[0]
  for next in points[1..] {
    (length, further) = (start.distance(tip), tip.distance(next))
    ahead = (tip.x - start.x) * (next.x - tip.x) + (tip.y - start.y) * (next.y - tip.y)
    if length < 10.0 or F64(ahead) > 0.25 * length * further {
      tip = next
    } else if further >= 10.0 {
      times.push(max(tip.ms, next.ms - 80))
      start = tip
      tip = next
    }
  }

  times
}

test "what's remembered of version 4 hears the taps that it did" (seed: u32) {
  var rng = random.new(seed)
  drawing = stroked(400, 250, any_course(edit rng).strokes, each(Hand.all))
  points = (mark.through(drawing.spots().map(it => it)) else panic("the pen went down")).spots()
  old_mark = old_mark_through(points.map(it => it))
  expect old_mark?.taps.map(tap => Int(tap.ms)) == old_times(points)
}

test "any scribble that opened before still does, with its ink, tempo and part, at the nearest entry" (
  seed: u32,
  tempo: Tempo,
  pace: Pace,
  places: u8,
  part: Part,
) {
  // It's a course, or a pen that wanders at random in steps about as long as the shortest stroke.
  var rng = random.new(seed)
  var path = stroked(400, 250, any_course(edit rng).strokes, each(Hand.all)).spots()
  if each(false, true) {
    path.truncate(1)
    for i in 0..rng.between(2, 12) {
      (x, y) = (path[i].x + rng.between(-9, 9), path[i].y + rng.between(-9, 9))
      path.push(Point { x, y, ms: path[i].ms + rng.below(300) })
    }
  }

  drawing = mark.through(path.map(it => it)) else panic("the pen went down")
  times = old_times(drawing.spots())
  if times.is_empty() { return }

  // This model of the phrase knows nothing of triangles, so they enter on beat one.
  heard = rhythm.tidy(old_pulse_of(tapped_at(times)).positions)
  bars = heard.notes[heard.notes.size - 1].step * bar.step_ticks(heard.meter, pace) / 48 + 1
  entry = if is_triangle(drawing) {
    0
  } else {
    Int(places) * bar.place_ticks(heard.meter) % (48 * bars)
  }

  saved = Saved { pace, entry, part, points: drawing.points }
  jig = unpack(old_link(4, tempo, [saved])) else panic("it's refused")
  expect jig.tempo == tempo and jig.scribbles.map(it => (it.mark, it.part)) == [(drawing, part)]
  opened = jig.scribbles[0]
  moved = (opened.entry - entry).floor_mod(opened.phrase_ticks())
  expect 2 * min(moved, opened.phrase_ticks() - moved) <= opened.place_ticks()
  expect unpack(pack(jig)) == jig
}

test "misheard heels and toes open with the heels a beat apart, wherever the tempo was slid to" (
  tempo: Tempo,
) {
  // They were drawn at 120, and these are the paces that version 4 gave them.
  (strokes, pace, toe_ticks) =
    each((heels_and_toes(4, 9, 125), Pace.steady, 3), (heels_and_toes(6, 5, 250), Pace.slow, 6))
  link = old_link(4, tempo, [Saved { pace, points: stroked(100, 300, strokes, :steady).points }])
  opened = unpack(link)?.scribbles[0] else panic("it's refused")
  expect opened.rhythm.notes.size == opened.mark.taps.size

  // At just this tempo, nothing shows that it was slid, and a new drawing would go twice as fast.
  haste = if tempo == 85 and pace == :slow { 2 } else { 1 }
  expect opened.step_ticks() * haste == toe_ticks
  expect opened.tick_of(opened.rhythm.notes[1]) * haste == 12
}

// A rough zigzag, triangle or box, with bowed sides and uneven times, at any speed.
fn any_old_points(edit rng: Rng) -> List<Point> {
  sides = [2, 3, 3, 4][rng.below(4)]
  (slip, bow) = (rng.between(0, [10, 40][rng.below(2)]), rng.between(0, 40))
  (line_ms, waver_ms) = (rng.between(20, [150, 500, 1400][rng.below(3)]), rng.between(0, 200))
  var points = List<Point>(), ms = 0
  for i in 0..rng.between(3, 16) {
    angle = tau * F64(i) / F64(sides)
    x = 400.0 + 80.0 * angle.cos() + F64(rng.between(-slip, slip))
    y = 250.0 + 80.0 * angle.sin() + F64(rng.between(-slip, slip))
    if points.last() is some(last) {
      halfway_x = (F64(last.x) + x) / 2.0 + F64(rng.between(-bow, bow))
      halfway_y = (F64(last.y) + y) / 2.0 + F64(rng.between(-bow, bow))
      points.push(Point.near(halfway_x, halfway_y, F64(ms + 10)))
    }

    ms += line_ms * [1, 1, 1, 2][rng.below(4)] + rng.between(0, waver_ms)
    points.push(Point.near(x, y, F64(ms)))
  }

  points
}

// If this fails, a change to today's rules has reached the old ones, and old jigs would open
// differently. Don't record a new number. Give the old rules their own copy of what was changed.
test "the old rules hear three thousand scribbles just as they always have" {
  var rng = random.new(4), digest = 0
  for _ in 0..3000 {
    old_mark = old_mark_through(any_old_points(edit rng)) else panic("it has points")
    if old_mark.taps.is_empty() { continue }

    guessed = old_pulse_of(old_mark)
    pace = old_pace_for(guessed.period_ms, rng.between(60, 200))
    was_triangle = was_triangle_since_version_2(old_mark)
    var heard: List<Int> = [Int(was_triangle), guessed.period_ms, pace.pulse_ticks]
    for i, tap in old_mark.taps { heard += [tap.corner, tap.ms, guessed.positions[i]] }

    for number in heard { digest = (31 * digest + number) % 1_000_000_007 }
  }

  expect digest == 415_974_592
}
