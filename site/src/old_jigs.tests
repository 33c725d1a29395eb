// Opens jigs that were saved in version 4, when turns were heard by other rules.
import random
import test_tabs { css, open_tab, wait }
import ./bar { Pace, Tempo }
import ./mark { Point, Spot }
import ./packing { pack, unpack }
import ./pulse
import ./rhythm
import ./scribble { Part }
import ./speaker { Speaker }
import ./triangle { is_triangle }
import ./helpers/links { Saved, old_link }
import ./helpers/listening { QuietSpeaker, beats_of, heard_since, start_dance }
import ./helpers/marks { Hand, any_course, heels_and_toes, stroked, tapped_at }
import ./helpers/tabs {
  entries_in, inks_on_plank, meters_and_counts_in, open_saved, parts_in, store_jig,
}

// Stomp at 120, and a thin box that was heard in threes, moved to beat 1⅓ and put on Answer.
const stomp_and_box = "g_d_gX9_f7ys_wTEf4WQqISPqIWQqYSQqIOQqIKQqIKQqYGQqIGQqICRqH-QqYCRqIBtqX9uqoBt"
  + "qYFuqYFuqYJuqoJuqYNuqYRuqoVuqYRvqYVuqYWQqYSPqYWQqYSQqIOQqYKQqYKQqYGQqYGQqICRqX-QqYCRqYBtqX9uqY"
  + "BtqYFuqYFuqYJuqYJuqYNuqYRuqYVuqYRvqYVuqYWQqISPqIWQqISQqIOQqIKQqIKQqIGQqIGQqICRqH-QqICRqICBf4OB"
  + "2v8EsON_k3-xk3-xk3-xk3-xk3-xk3-xk3-xk3-xk3-xk3-xf4Kxf4Gxf4Kxf4Gxf4Kxf4Gxf4Kxf4Gxf4Kxf4Gxa3-xa3"
  + "-xa3-xa3-xa3-xa3-xa3-xa3-xa3-xa3-xf32xf3yxf32xf3yxf32xf3yxf32xf3yxf32xf3yxk3-xk3-xk3-xk3-xk3-x"
  + "k3-xk3-xk3-xk3-xk3-xf4Kxf4Gxf4Kxf4Gxf4Kxf4Gxf4Kxf4Gxf4Kxf4Gxa3-xa3-xa3-xa3-xa3-xa3-xa3-xa3-xa3"
  + "-xa3-xf32xf3yxf32xf3yxf32xf3yxf32xf3yxf32xf3yxk3-xk3-xk3-xk3-xk3-xk3-xk3-xk3-xk3-xk3-x"

test "a box that was misheard opens in twos, at the nearest entry, from a save or a link"
    with test_tabs, Speaker = QuietSpeaker {} {
  set_time_limit(3m)
  tab = if each(true, false) { open_saved(stomp_and_box) } else { open_tab("/#{stomp_and_box}") }
  expect tab.count(css(".toast")) == 0 and tab.is_visible("120 beats a minute")
  expect meters_and_counts_in(tab) == ["In twos", "4 taps", "In twos", "8 taps"]
  expect entries_in(tab) == ["beat 1", "beat 1½ of bar 1"] and parts_in(tab) == ["Always", "Answer"]

  tab.set_frame_rate(8)
  start_ms = start_dance(tab)
  wait(7900ms)
  expect beats_of(heard_since(0), :red, start_ms) == "1 2 3 4 5 6 7 8 9 10 11 12 13 14 15 16"
  expect beats_of(heard_since(0), :blue, start_ms) == "9.5 10.5 11.5 12.5 13.5 14.5 15.5 16.5"
}

// A model of when version 4 heard taps.
fn old_times(points: [Spot]) -> List<Int> {
  var times = List<Int>(), start = points[0], tip = points[0]
  for next in points[1..] {
    (length, further) = (start.distance(tip), tip.distance(next))
    ahead = (tip.x - start.x) * (next.x - tip.x) + (tip.y - start.y) * (next.y - tip.y)
    if length < 10.0 or F64(ahead) > 0.25 * length * further {
      tip = next
    } else if further >= 10.0 {
      times.push(max(tip.ms, next.ms - 80))
      start = tip
      tip = next
    }
  }

  times
}

test "any scribble that opened before still does, with its ink, tempo and part, at the nearest entry" (
  seed: u32,
  tempo: Tempo,
  pace: Pace,
  places: u8,
  part: Part,
) {
  // It's a course, or a pen that wanders at random in steps about as long as the shortest stroke.
  var rng = random.new(seed)
  var path = stroked(400, 250, any_course(edit rng).strokes, each(Hand.all)).spots()
  if each(false, true) {
    path.truncate(1)
    for i in 0..rng.between(2, 12) {
      (x, y) = (path[i].x + rng.between(-9, 9), path[i].y + rng.between(-9, 9))
      path.push(Point { x, y, ms: path[i].ms + rng.below(300) })
    }
  }

  drawing = mark.through(path.map(it => it)) else panic("the pen went down")
  times = old_times(drawing.spots())
  if times.is_empty() { return }

  // This model of the phrase knows nothing of triangles, so they enter on beat one.
  heard = rhythm.tidy(pulse.guess(tapped_at(times)).positions)
  bars = heard.notes[heard.notes.size - 1].step * bar.step_ticks(heard.meter, pace) / 48 + 1
  entry = if is_triangle(drawing) {
    0
  } else {
    Int(places) * bar.place_ticks(heard.meter) % (48 * bars)
  }

  saved = Saved { pace, entry, part, points: drawing.points }
  jig = unpack(old_link(4, tempo, [saved])) else panic("it's refused")
  expect jig.tempo == tempo and jig.scribbles.map(it => (it.mark, it.part)) == [(drawing, part)]
  opened = jig.scribbles[0]
  moved = (opened.entry - entry).floor_mod(opened.phrase_ticks())
  expect 2 * min(moved, opened.phrase_ticks() - moved) <= opened.place_ticks()
  expect unpack(pack(jig)) == jig
}

test "misheard heels and toes open with the heels a beat apart, wherever the tempo was slid to" (
  tempo: Tempo,
) {
  // They were drawn at 120, and these are the paces that version 4 gave them.
  (strokes, pace, toe_ticks) =
    each((heels_and_toes(4, 9, 125), Pace.steady, 3), (heels_and_toes(6, 5, 250), Pace.slow, 6))
  link = old_link(4, tempo, [Saved { pace, points: stroked(100, 300, strokes, :steady).points }])
  opened = unpack(link)?.scribbles[0] else panic("it's refused")
  expect opened.rhythm.notes.size == opened.mark.taps.size

  // At just this tempo, nothing shows that it was slid, and a new drawing would go twice as fast.
  haste = if tempo == 85 and pace == :slow { 2 } else { 1 }
  expect opened.step_ticks() * haste == toe_ticks
  expect opened.tick_of(opened.rhythm.notes[1]) * haste == 12
}

test "what's remembered of version 4 hears the taps that it did" (seed: u32) {
  var rng = random.new(seed)
  drawing = stroked(400, 250, any_course(edit rng).strokes, each(Hand.all))
  points = (mark.through(drawing.spots().map(it => it)) else panic("the pen went down")).spots()
  old_mark = mark.through_as_in_version_4(points.map(it => it))
  expect old_mark?.taps.map(tap => Int(tap.ms)) == old_times(points)
}

// A link in version 1, to a square that was drawn at 250 ms a side and set the tempo to 160.
const old_square_link = "gP8EiH-Bkv8EsON_u39_u3__BOJ_u39_u_8E4kN_f0N__wTif0N_f0P_BOK7f3-7f_8E"
  + "4n-7f3-7_wTiQ39_Q3__BOJ_Q39_Q_8E4rt_f7t__wTi"

test "a square in an old link or an old saved plank is in twos, at the tempo that it had"
    with test_tabs, Speaker = QuietSpeaker {} {
  linked = open_tab("/#{old_square_link}")
  returning = open_tab("/", browser: "returning")
  store_jig(returning, old_square_link)
  returning.reload()
  for tab in [linked, returning] {
    expect inks_on_plank(tab) == ["red"] and tab.is_visible("160 beats a minute")
    expect tab.texts(css(".count")) == ["8 taps"] and tab.texts(css(".score h2")) == ["In twos"]
  }
}

test "a point off the plank is damage in version 4, but not in version 5"
    with test_tabs, Speaker = QuietSpeaker {} {
  damaged = open_tab("/#g9l_gH9_f4L_BqSTf_8EsH_j_wMghOM")
  expect damaged.is_visible("That link is damaged, so its jig couldn't be opened.")

  tab = open_tab("/#hNl_gH9_f4L_BqSTf_8EsH_j_wMghOM")
  expect meters_and_counts_in(tab) == ["In twos", "1 tap"] and tab.is_visible("90 beats a minute")
  expect tab.count(css(".toast")) == 0
}
