import test_tabs { BrowserTab, becomes_true, css, open_tab, wait }
import ./helpers/gestures { scribble, scribble_threes, scribble_twos, start_scribble, the_plank }
import ./helpers/listening { QuietSpeaker, beat_of, heard_since, listen }

with test_tabs, Speaker = QuietSpeaker {}

test "uneven shading is danced evenly, bar after bar" {
  tab = open_tab("/")
  expect tab.is_disabled("Dance")
  scribble(tab, 100, 100, [
    (200, 0, 250), (-60, 10, 270), (60, 10, 230), (-200, 10, 250), (99, 0, 99),
  ])
  heard = listen(3500ms)
  expect beat_of(heard, :red) == [0, 250, 500, 750, 2000, 2250, 2500, 2750]
  expect heard[..4].map(it => it.0.footfall) == [:heel, :toe, :toe, :heel]
  expect tab.is_visible("120 beats a minute")
}

test "twos and threes share one beat" {
  tab = open_tab("/")
  scribble_threes(tab)
  scribble_twos(tab)
  tab.click("Stop")
  tab.click("Dance")
  heard = listen(2s)
  expect beat_of(heard, :red) == [0, 400, 600, 1000, 1200]
  expect beat_of(heard, :blue) == [0, 300, 600, 900]
}

test "Stop cuts off what was already on its way, and nothing more is played" {
  tab = open_tab("/")
  scribble_twos(tab)
  wait(400ms)
  tab.click("Stop")
  expect Speaker.hush.calls.any(call => call.args.ink == :red)
  expect listen(3s).is_empty()
}

test "the tempo slider changes the speed" {
  tab = open_tab("/")
  scribble_twos(tab)
  tab.type("Tempo", "60")
  expect tab.is_visible("60 beats a minute")
  expect beat_of(listen(3s), :red) == [0, 500, 1000, 1500]
}

test "a tab that was hidden doesn't play all that it missed at once" {
  tab = open_tab("/")
  scribble_twos(tab)
  wait(400ms)
  tab.hide()
  wait(1m)
  before = Speaker.play.calls.size
  tab.show()
  wait(700ms)
  expect beat_of(heard_since(before), :red) == [0, 250]
}

test "a scribble redraws itself while it's danced, and is whole once it's stopped" {
  tab = open_tab("/")
  scribble_twos(tab)

  // The second tap is due 550 ms in, and the third 250 ms later, at the other end of a short
  // stroke.
  wait(690ms)
  expect tab.count(css(".ink.faded")) == 1 and tab.count(css(".nib")) == 1
  expect 261.0 < redrawn_length(tab) < 322.0
  expect 240.0 < nib_place(tab, "cx") < 300.0 and 110.0 < nib_place(tab, "cy") < 120.0
  wait(900ms)
  expect redrawn_length(tab) == 622.4 and tab.count(css(".nib")) == 0
  tab.click("Stop")
  expect tab.count(css(".ink")) == 1 and tab.count(css(".faded, .redrawn")) == 0
}

fn nib_place(tab: BrowserTab, axis: Str) -> F64 {
  tab.attribute(css(".nib"), axis)?.to_float() else panic("the nib has a place")
}

fn redrawn_length(tab: BrowserTab) -> F64 {
  dashes = tab.attribute(css(".redrawn"), "stroke-dasharray") else ""
  dashes.cut(' ').0.to_float() else panic("a dash pattern begins with a number")
}

test "the doll's feet move while it dances, and it stands as it began once it's stopped" {
  tab = open_tab("/")
  tab.set_frame_rate(20)
  standing = tab.bounding_boxes(css(".foot")).map(box => box.y.round())
  scribble_twos(tab)
  expect becomes_true(1s, () => tab.bounding_boxes(css(".foot"))[0].y < standing[0] - 30.0)
  tab.click("Stop")
  wait(6s)
  expect tab.bounding_boxes(css(".foot")).map(box => box.y.round()) == standing
}

test "while the pen draws, the doll's toe goes up for a long stroke and down for a short one" {
  tab = open_tab("/")
  start_scribble(tab, 100, 100, [(200, 0, 250)])
  tab.point_at(the_plank(), 240.0, 100.0)
  expect tab.count(css(".foot[transform$='rotate(-34.4)']")) == 1
  tab.point_at(the_plank(), 300.0, 100.0)
  expect tab.count(css(".foot[transform$='rotate(43.0)']")) == 1
}
