import test_tabs { css, open_tab }
import ./mark { through }
import ./sample { Sample }
import ./speaker { Speaker }
import ./helpers/links { old_link, packed, saved_of }
import ./helpers/listening { QuietSpeaker }
import ./helpers/marks { even_mark, lopsided_mark, round_and_round }
import ./helpers/tabs { entries_in, meters_and_counts_in }

test "any plank comes back as it was packed" (
  drawings: List<(List<Point>, i16, Part)>,
  erased: Ink,
  tempo: Tempo,
) {
  var plank = Plank()
  for (points, places, part) in drawings {
    ink = plank.add(through(points) else continue) catch _ { continue }
    plank.move(ink, :by_places(places))
    plank.choose(ink, part)
  }

  plank.erase(erased)
  plank.tempo = tempo
  expect unpack(pack(plank)) == plank
}

test "a full plank of the longest scribbles comes back whole" {
  var plank = Plank()
  for i in 0..8 {
    plank.add(round_and_round([(100, 50 * i), (700, 50 * i)], 150, 80))
  }

  expect plank.scribbles.all(it => it.mark.points.size == 1501 and it.rhythm.notes.size == 149)
  expect unpack(pack(plank)) == plank
}

test "a scribble comes back from as far off the plank as the pen is followed" {
  reach = each(499, 500, 501, 16_000)
  var plank = Plank()
  plank.add(
    through(List.filled_by(5, i => {
      place = [reach, -reach][i % 2]
      Point { x: place, y: -place, ms: i * 250 }
    })) else panic("it has points")
  )

  expect unpack(pack(plank)) == plank
}

test "an old link's scribble may have more points than the pen now draws" {
  var numbers: List<Int> = [2, 90, 0, 1, 64_535, 10, 20, 0, 200, 0, 100]
  for i in 2..64_535 {
    numbers += [if i == 2 { -100 } else { [-1, 1][i % 2] }, 0, 0]
  }

  plank = unpack(packed(numbers)) else panic("it's a valid plank")
  expect plank.scribbles[0].mark.points.size == 64_535
  expect pack(plank) == packed([5, 90, 0, 1, 0, 0, 0] + numbers[4..])
}

test "the format doesn't change, since people keep links" {
  // A blue V at a steady pace, with the tempo at 90.
  text = packed([1, 90, 1, 1, 3, 10, 20, 0, 200, 0, 100, -200, 5, 100])
  expect text == "gNmAgIKJk3__BLB_4_8DIITj"
  plank = unpack(text) else panic("it's a valid plank")
  expect plank.tempo == 90 and plank.scribbles.map(it => (it.ink, it.pace)) == [(:blue, :steady)]
  expect plank.hits_at(0).map(hit => hit.place) == [Point { x: 210, y: 20, ms: 100 }]
}

test "an entry is packed as whole bars and ticks, and has to be a place in the phrase" {
  // Three taps in twos, with a pulse of four beats, which makes a phrase of two bars.
  points: List<Int> = [5, 10, 20, 0, 90, 0, 100, -90, 0, 50, 90, 0, 50, -90, 0, 50]
  text = packed([3, 90, 1, 3, 1, 18] + points)
  plank = unpack(text) else panic("it's a valid plank")
  expect plank.scribbles.map(it => (it.pace, it.entry)) == [(:stately, 66)]
  expect pack(plank) == packed([5, 90, 1, 3, 1, 18, 0] + points)
  for (bars, ticks) in [(0, 4), (2, 0), (0, -6)] {
    expect unpack(packed([3, 90, 1, 3, bars, ticks] + points)) is none
    expect unpack(packed([4, 90, 1, 3, bars, ticks, 0] + points)) is none
  }
}

test "a part is packed after the entry, and is Always in an older link" {
  vee: List<Int> = [3, 10, 20, 0, 200, 0, 100, -200, 5, 100]
  parts =
    [-1, 0, 1, 2, 3].map(it => unpack(packed([4, 90, 0, 1, 0, 6, it] + vee))?.scribbles[0].part)
  expect parts == [none, :always, :call, :answer, none]

  older: List<List<Int>> = [[1, 90, 0, 1], [2, 90, 0, 1], [3, 90, 0, 1, 0, 6]]
  for start in older {
    expect unpack(packed(start + vee))?.scribbles[0].part == :always
  }
}

// A link in version 1, to a zigzag and then that square, each drawn at 250 ms a stroke.
const old_zigzag_and_square_link = "gPd_gJL_Barjf4m7f4m7_wTiiUN_iUP_BOKJu3-Ju_8E4olDf4lD_wTiibt_ibv"
  + "_BOKJQ3-JQ_8E4om7f4m7_wTiiUN_iUP_BOKJu3-Ju_8E4oCBkv8EsON_u39_u3__BOJ_u39_u_8E4kN_f0N__wTif0N_f"
  + "0P_BOK7f3-7f_8E4n-7f3-7_wTiQ39_Q3__BOJ_Q39_Q_8E4rt_f7t__wTi"

test "a square in an old link is danced together with a zigzag that was drawn at the same pace" {
  plank = unpack(old_zigzag_and_square_link) else panic("it's a valid plank")
  expect plank.tempo == 120
  for tick in 0..96 {
    inks: List<Ink> = if tick % 6 == 0 { [:red, :blue] } else { [] }
    expect plank.hits_at(tick).map(hit => hit.ink) == inks
  }
}

test "whatever the tempo has been slid to, only a box in an old link has its pace chosen afresh" (
  tempo: Tempo,
  pace: Pace,
) {
  box = round_and_round([(200, 100), (320, 100), (320, 220), (200, 220)], 9, 250)
  var plank = Plank()
  plank.tempo = tempo
  for i, drawing in Sample.all.map(it => it.mark()) + [box] {
    expect plank.restore(Scribble(Ink.all[i], drawing, pace))
  }

  expect unpack(pack(plank)) == plank

  saved = plank.scribbles.map(saved_of)
  expect unpack(old_link(2, tempo, saved)) == plank
  opened = unpack(old_link(1, tempo, saved)) else panic("it's a valid plank")
  expect opened.tempo == tempo and opened.scribbles[..4] == plank.scribbles[..4]
  expect opened.scribbles[4] == Scribble(:black, box, bar.pace_for(500, tempo))
}

test "a slow box in an old link isn't slowed to a pulse of four beats" {
  // Its pulse of a second is over three beats at this tempo.
  var numbers: List<Int> = [1, 200, 0, 1, 19, 200, 100, 0]
  for i in 0..9 {
    (across, down) = [(60, 0), (0, 60), (-60, 0), (0, -60)][i % 4]
    numbers += [across, down, 0, across, down, 500]
  }

  expect unpack(packed(numbers))?.scribbles.map(it => it.pace) == [:slow]
}

test "text that breaks a rule is refused" {
  vee: List<Int> = [0, 1, 3, 10, 20, 0, 200, 0, 100, -200, 5, 100]
  expect unpack(packed([1, 90] + vee)) is not none
  expect unpack(packed([2, 90] + vee)) == unpack(packed([1, 90] + vee))
  expect unpack(packed([0, 90] + vee)) is none and unpack(packed([6, 90] + vee)) is none
  expect unpack(packed([3, 90])) is not none and unpack(packed([4, 90])) is not none
  expect unpack(packed([5, 90])) is not none and unpack(packed([6, 90])) is none
  expect unpack(packed([1, 0] + vee)) is none
  expect unpack(packed([1, 90] + vee + vee)) is none
  expect unpack(packed([1, 90] + vee[..11])) is none
  expect unpack(packed([1, 90, 0, 1, 2, 10, 20, 0, 200, 0, 100])) is none
  expect unpack(packed([1, 90, 0, 1, 3, 10, 20, 0, 900, 0, 100, -200, 5, 100])) is none
  expect unpack("") is none and unpack("not a jig!") is none
}

test "a damaged link never panics" (at: u8, byte: u8) {
  var plank = Plank()
  plank.add(even_mark())
  plank.add(lopsided_mark())
  var bytes = codec.from_base64_exact(pack(plank), codec.base64_url_safe) else panic("it's base64")
  bytes[Int(at) % bytes.size] = byte
  if unpack(codec.base64_url(bytes)) is some(damaged) { _ = damaged.hits_at(0) }
}

test "a link is damaged if a scribble in twos enters on a third of a beat"
    with test_tabs, Speaker = QuietSpeaker {} {
  damaged = open_tab("/#hNmAgn-Df4SJk3_Zf-Mlf7HZf7Elf7E")
  expect damaged.is_visible("That link is damaged, so its jig couldn't be opened.")

  tab = open_tab("/#hNmAgn-Ff4SJk3_Zf-Mlf7HZf7Elf7E")
  expect meters_and_counts_in(tab) == ["In twos", "3 taps"] and tab.is_visible("90 beats a minute")
  expect entries_in(tab) == ["beat 1½ of bar 1"] and tab.count(css(".toast")) == 0
}
