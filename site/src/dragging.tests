import test_tabs { BrowserTab, css, open_tab, wait }
import ./speaker { Speaker }
import ./helpers/links { jig_of }
import ./helpers/listening { QuietSpeaker, beats_of, heard_since, listen, start_dance }
import ./helpers/tabs { entries_in, open_stomp_at_120, store_jig }

with test_tabs, Speaker = QuietSpeaker {}

// The drawn bar is this wide, in the stave's units.
const bar_width = 336.0

fn dots() -> Text { css(".score li > svg") }

// Presses the dots a quarter of the way along, and moves to each of these shares of a bar from
// there.
fn start_drag(tab: BrowserTab, bars: [F64]) {
  drag_to(tab, 0.0)
  tab.pointer_down()
  for share in bars { drag_to(tab, share) }
}

fn drag_to(tab: BrowserTab, bars: F64) { tab.point_at(dots(), (0.25 + bars) * bar_width, 24.0) }

test "a drag moves the entry by a bar for the bar's width, and is one step" {
  set_time_limit(3m)
  tab = open_stomp_at_120()
  start_drag(tab, [0.25])
  expect entries_in(tab) == ["beat 2"]
  drag_to(tab, 0.375)
  tab.pointer_up()
  drag_to(tab, 0.0)
  expect entries_in(tab) == ["beat 2½"] and entries_in(open_tab("/")) == ["beat 2½"]
  expect listen(500ms).is_empty()

  // The first heel is cued 175 ms before beat 2½.
  start_ms = start_dance(tab) - 750.0
  wait(2100ms)
  heard = heard_since(0)
  expect beats_of(heard, :red, start_ms) == "2.5 3.5 4.5 5.5 6.5"
  expect heard.map(it => it.0.tap) == [0, 1, 2, 3, 0]
  tab.click("Undo")
  expect entries_in(tab) == ["beat 1"] and tab.is_disabled("Undo")
}

test "a drag goes to the nearest place, round the ends of the phrase, on a card of any width" {
  set_time_limit(3m)
  tab = open_tab("/#{jig_of(:skip)}")
  tab.resize(each(1280, 390), 1200)
  start_drag(tab, [])
  for (ticks, entry) in [
    (1.7, "beat 1 of bar 1"),
    (2.3, "beat 1⅓ of bar 1"),
    (-1.7, "beat 1 of bar 1"),
    (-2.3, "beat 4⅔ of bar 2"),
    (33.7, "beat 3⅔ of bar 1"),
    (34.3, "beat 4 of bar 1"),
  ] {
    drag_to(tab, ticks / 48.0)
    expect entries_in(tab) == [entry]
  }
}

test "a drag is heard before it's let go, and letting go misses no tap" {
  set_time_limit(3m)
  tab = open_stomp_at_120()
  start_ms = start_dance(tab)
  wait(375ms)
  start_drag(tab, [-0.125])
  wait(1s)
  hushed = Speaker.hush.calls.size
  tab.pointer_up()
  wait(1s)
  expect beats_of(heard_since(0), :red, start_ms) == "1 2.5 3.5 4.5 5.5"
  expect Speaker.hush.calls.size == hushed and tab.is_visible("Stop")
}

test "a drag that ends where it began is no step, and leaves Redo" {
  set_time_limit(3m)
  tab = open_stomp_at_120()
  tab.click("Later")
  tab.click("Undo")
  start_drag(tab, [0.25, each(0.0, 1.0)])
  tab.pointer_up()
  expect entries_in(tab) == ["beat 1"] and tab.is_disabled("Undo") and tab.is_enabled("Redo")
}

test "a finger drags the dots sideways, and scrolls the page up and down" {
  set_time_limit(3m)
  tab = open_stomp_at_120()
  tab.resize(390, 800)
  tab.finger_down(dots(), 84.0, 24.0)
  tab.finger_move(dots(), 168.0, 30.0)
  tab.finger_up()
  expect entries_in(tab) == ["beat 2"]

  top = tab.bounding_box(dots()).y
  tab.finger_down(dots(), 84.0, 24.0)
  tab.finger_move(dots(), 134.0, -150.0)
  tab.finger_up()
  expect entries_in(tab) == ["beat 2"] and tab.bounding_box(dots()).y < top - 50.0
}

test "a second finger neither joins a drag nor ends it, and an interrupted drag moves nothing" {
  set_time_limit(3m)
  tab = open_stomp_at_120()
  tab.finger_down(dots(), 84.0, 24.0)
  tab.finger_move(dots(), 168.0, 24.0)
  tab.finger_down(dots(), 300.0, 24.0, finger: 2)
  tab.finger_up(finger: 2)
  expect entries_in(tab) == ["beat 2"]
  tab.cancel_touch()
  expect entries_in(tab) == ["beat 1"] and tab.is_disabled("Undo")
}

type Interruption = undo | back | other_tab

test "a drag is dropped if another jig takes its place, though that has the same scribble" {
  set_time_limit(3m)
  interruption = each(Interruption.all)
  tab = open_stomp_at_120()
  if interruption != :other_tab { tab.visit("/#{jig_of(:stomp)}") }
  start_drag(tab, [0.25])
  match interruption {
    :undo => tab.press("ctrl+z")
    :back => tab.back()
    :other_tab => store_jig(tab, jig_of(:stomp))
  }

  drag_to(tab, 0.5)
  tab.pointer_up()
  expect entries_in(tab) == ["beat 1"] and entries_in(open_tab("/")) == ["beat 1"]
}
