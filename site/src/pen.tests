import test_tabs { css, open_tab, wait }
import ./helpers/gestures { scribble, scribble_threes, scribble_twos, start_scribble, the_plank }
import ./helpers/listening { QuietSpeaker, beat_of, heard_since, listen }
import ./helpers/tabs { inks_on_plank, open_and_borrow_stomp }

with test_tabs, Speaker = QuietSpeaker {}

test "a scribble stays where it was drawn, and the next has another ink" {
  tab = open_tab("/")
  expect tab.is_visible("Scribble to and fro")
  scribble(tab, 100, 100, [(200, 0, 250), (-100, 40, 250)])
  expect tab.attribute(css(".scribble .ink"), "points") == "100,100 200,100 300,100 250,120 200,140"
  expect not tab.is_visible("Scribble to and fro")
  scribble_threes(tab)
  expect inks_on_plank(tab) == ["red", "blue"]
}

test "a line that never turns back isn't kept, and the page says why" {
  tab = open_tab("/")
  scribble(tab, 100, 100, [(400, 100, 300)])
  expect inks_on_plank(tab) == []
  expect tab.is_visible("That never turned back, so it has no taps. Try going to and fro.")
}

test "Escape abandons a scribble" {
  tab = open_tab("/")
  start_scribble(tab, 100, 100, [(200, 0, 250), (-200, 0, 250)])
  expect tab.count(css(".ripple")) == 1
  tab.press("escape")
  tab.pointer_up()
  expect inks_on_plank(tab) == [] and tab.count(css(".wet")) == 0
}

test "picking up the eraser in mid-stroke keeps what has been drawn" {
  tab = open_tab("/")
  start_scribble(tab, 100, 100, [(200, 0, 250), (-200, 0, 250), (200, 0, 250)])
  tab.press("e")
  tab.pointer_up()
  expect tab.texts(css(".count")) == ["2 taps"] and tab.count(css("#plank.erasing")) == 1
}

test "a touch that's interrupted leaves nothing, and the pen still works" {
  tab = open_tab("/")
  tab.finger_down(the_plank(), 100.0, 100.0)
  tab.finger_move(the_plank(), 300.0, 100.0)
  tab.finger_move(the_plank(), 100.0, 120.0)
  tab.cancel_touch()
  expect inks_on_plank(tab) == [] and tab.count(css(".wet")) == 0
  scribble_twos(tab)
  expect inks_on_plank(tab) == ["red"]
}

test "a second finger neither joins a scribble nor ends it" {
  tab = open_tab("/")
  tab.finger_down(the_plank(), 100.0, 100.0)
  tab.finger_move(the_plank(), 300.0, 100.0)
  before = tab.attribute(css(".wet .ink"), "points")
  tab.finger_down(the_plank(), 600.0, 400.0, finger: 2)
  tab.finger_move(the_plank(), 500.0, 400.0, finger: 2)
  tab.finger_up(finger: 2)
  expect tab.attribute(css(".wet .ink"), "points") == before
  tab.finger_move(the_plank(), 100.0, 120.0)
  tab.finger_up()
  expect inks_on_plank(tab) == ["red"]
}

test "a scribble ends by itself after twelve seconds, and is kept once" {
  tab = open_tab("/")
  start_scribble(tab, 100, 100, [(200, 0, 250), (-200, 0, 250)])
  wait(12s)
  tab.point_at(the_plank(), 400.0, 400.0)
  expect tab.is_visible("A scribble lasts 12 seconds at most, so that one ends here.")
  tab.pointer_up()
  expect inks_on_plank(tab) == ["red"]
}

test "the end of a long scribble is timed like its start, and its card turns to its last bar" {
  set_time_limit(3m)
  tab = open_tab("/")
  tab.set_frame_rate(6)
  scribble(tab, 100, 100, List.filled_by(12, i => ([200, -200][i % 2], 10, 1000)))
  expect tab.texts(css(".count")) == ["11 taps"] and tab.is_visible("60 beats a minute")
  expect beat_of(listen(11s), :red) == List.filled_by(11, i => i * 1000)
  expect tab.texts(css(".bar")) == ["bar 3 of 3"] and tab.count(css(".score circle")) == 3
  expect [0, 12, 24].all(tick => tab.count(css(".score .heel[cx='{tick * 7}']")) == 1)
}

test "a full plank refuses the pen before anything is drawn" {
  set_time_limit(3m)
  tab = open_tab("/")
  for _ in 0..8 { scribble(tab, 100, 100, [(200, 0, 20), (-200, 0, 20)]) }
  start_scribble(tab, 100, 100, [(200, 0, 20), (-200, 0, 20)])
  expect inks_on_plank(tab).size == 8 and tab.count(css(".wet")) == 0
  expect tab.is_visible("The plank is full. Erase a scribble to make room.")
}

test "each turn of the pen is heard while it's being drawn" {
  tab = open_tab("/")
  start_scribble(tab, 100, 100, [(200, 0, 250), (-60, 10, 250), (60, 10, 250), (-200, 10, 250)])
  expect Speaker.wake.calls.size == 1
  expect Speaker.play.calls.map(call => call.args.hit.footfall) == [:heel, :toe, :toe]
}

test "a second scribble is heard in its own ink while it's being drawn" {
  tab = open_tab("/")
  scribble_twos(tab)
  tab.click("Stop")
  before = Speaker.play.calls.size
  start_scribble(tab, 100, 300, [(200, 0, 250), (-60, 10, 250), (60, 10, 250)])
  expect heard_since(before).map(it => (it.0.ink, it.0.place.x)) == [(:blue, 300), (:blue, 240)]
}

test "the pen gives up its ink to a scribble that Redo brings back in mid-stroke" {
  tab = open_tab("/")
  tab.click("Borrow Skip")
  tab.click("Undo")
  start_scribble(tab, 100, 100, [(200, 0, 250)])
  tab.press("ctrl+shift+z")
  before = Speaker.play.calls.size
  tab.point_at(the_plank(), 100.0, 100.0)
  expect inks_on_plank(tab) == ["red"] and heard_since(before).map(it => it.0.ink) == [:blue]
}

test "a right click draws nothing, and Escape puts the eraser down" {
  set_time_limit(3m)
  tab = open_and_borrow_stomp()
  tab.right_click(the_plank())
  expect inks_on_plank(tab) == ["red"] and tab.count(css(".wet, .toast")) == 0
  tab.press("e")
  expect tab.count(css("#plank.erasing")) == 1
  tab.press("escape")
  scribble(tab, 100, 300, [(100, 0, 260), (-100, 0, 260)], motion: :even(13))
  expect tab.texts(css(".count")) == ["4 taps", "1 tap"]
}
