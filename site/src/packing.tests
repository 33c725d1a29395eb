import codec
import test_tabs { css, open_tab }
import ./geometry { Point }
import ./mark { through }
import ./speaker { Speaker }
import ./helpers/links { packed }
import ./helpers/listening { QuietSpeaker }
import ./helpers/marks { even_mark, lopsided_mark, round_and_round }
import ./helpers/tabs { entries_in, meters_and_counts_in }

test "any plank comes back as it was packed" (
  drawings: List<(List<Point>, i16, Part)>,
  erased: Ink,
  tempo: Tempo,
) {
  var plank = Plank()
  for (points, places, part) in drawings {
    ink = plank.add(through(points) else continue) catch _ { continue }
    plank.move(ink, :by_places(places))
    plank.choose(ink, part)
  }

  plank.erase(erased)
  plank.tempo = tempo
  expect unpack(pack(plank)) == plank
}

test "a full plank of the longest scribbles comes back whole" {
  var plank = Plank()
  for i in 0..8 {
    plank.add(round_and_round([(100, 50 * i), (700, 50 * i)], 150, 80))
  }

  expect plank.scribbles.all(it => it.mark.points.size == 1501 and it.rhythm.notes.size == 149)
  expect unpack(pack(plank)) == plank
}

test "a scribble comes back from as far off the plank as the pen is followed" {
  reach = each(499, 500, 501, 16_000)
  var plank = Plank()
  plank.add(
    through(List.filled_by(5, i => {
      place = [reach, -reach][i % 2]
      Point { x: place, y: -place, ms: i * 250 }
    })) else panic("it has points")
  )

  expect unpack(pack(plank)) == plank
}

// Three points, which make a V.
const vee: List<Int> = [3, 10, 20, 0, 200, 0, 100, -200, 5, 100]

test "the format doesn't change, since people keep links" {
  // A blue V at a steady pace, which answers from beat 1½, with the tempo at 90.
  text = packed([5, 90, 1, 1, 0, 6, 2] + vee)
  expect text == "hNmAgH-FgYKJk3__BLB_4_8DIITj"
  plank = unpack(text) else panic("it's a valid plank")
  expect plank.scribbles.map(it => (it.ink, it.pace, it.entry, it.part))
    == [(:blue, :steady, 6, :answer)]
  expect plank.tempo == 90 and pack(plank) == text
}

test "text that breaks a rule is refused" {
  red: List<Int> = [0, 1, 0, 0, 0] + vee
  expect unpack(packed([5, 90] + red)) is not none and unpack(packed([6, 90] + red)) is none
  expect unpack(packed([5, 90])) is not none and unpack(packed([6, 90])) is none
  expect unpack(packed([5, 0] + red)) is none
  expect unpack(packed([5, 90] + red + red)) is none
  expect unpack(packed([5, 90] + red[..red.size - 1])) is none
  expect unpack(packed([5, 90, 0, 1, 0, 0, 3] + vee)) is none
  expect unpack(packed([5, 90, 0, 1, 0, 0, 0, 2, 10, 20, 0, 200, 0, 100])) is none
  expect unpack("") is none and unpack("not a jig!") is none
}

test "a link is damaged if a scribble in twos enters on a third of a beat"
    with test_tabs, Speaker = QuietSpeaker {} {
  damaged = open_tab("/#hNmAgn-Df4SJk3_Zf-Mlf7HZf7Elf7E")
  expect damaged.is_visible("That link is damaged, so its jig couldn't be opened.")

  tab = open_tab("/#hNmAgn-Ff4SJk3_Zf-Mlf7HZf7Elf7E")
  expect meters_and_counts_in(tab) == ["In twos", "3 taps"] and tab.is_visible("90 beats a minute")
  expect entries_in(tab) == ["beat 1½ of bar 1"] and tab.count(css(".toast")) == 0
}

test "a damaged link never panics" (at: u8, byte: u8) {
  var plank = Plank()
  plank.add(even_mark())
  plank.add(lopsided_mark())
  var bytes = codec.from_base64_exact(pack(plank), codec.base64_url_safe) else panic("it's base64")
  bytes[Int(at) % bytes.size] = byte
  if unpack(codec.base64_url(bytes)) is some(damaged) { _ = damaged.hits_at(0) }
}
