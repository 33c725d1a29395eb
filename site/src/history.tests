// Undo and Redo, on your own jig. friends_jig.tests has the steps to and from a friend's.
import test_tabs { BrowserTab, css, open_tab }
import ./bar { quickest_tempo, slowest_tempo }
import ./speaker { Speaker }
import ./helpers/gestures { scribble_threes, scribble_twos }
import ./helpers/links { jig_of }
import ./helpers/listening { QuietSpeaker, listen }
import ./helpers/tabs { entries_in, inks_on_plank, open_and_borrow_stomp }

with test_tabs, Speaker = QuietSpeaker {}

test "Undo and Redo step through drawing, erasing and clearing" {
  tab = open_tab("/")
  expect tab.is_disabled("Undo") and tab.is_disabled("Redo")
  scribble_twos(tab)
  scribble_threes(tab)
  tab.click("Erase the red scribble")
  tab.click("Clear")
  tab.click("Undo")
  expect inks_on_plank(tab) == ["blue"] and tab.is_visible("120 beats a minute")
  tab.press("ctrl+z")
  expect inks_on_plank(tab) == ["red", "blue"]
  tab.press("p")
  tab.press("ctrl+z")
  expect Speaker.hush.calls.last()?.args.ink == :blue
  expect listen(1s).map(it => it.0.ink) == [:red, :red, :red, :red]
  tab.click("Redo")
  expect inks_on_plank(tab) == ["red", "blue"]
}

test "Undo holds 60 steps" {
  set_time_limit(3m)
  tab = open_tab("/")
  tab.click("Borrow Stomp")
  for _ in 0..61 { tab.click("Later") }
  expect entries_in(tab) == ["beat 3½"]
  for _ in 0..60 { tab.click("Undo") }
  expect tab.is_disabled("Undo") and tab.texts(css(".count")) == ["4 taps"]
  expect entries_in(tab) == ["beat 1½"]
}

test "a slide of the tempo is undone in one step" {
  tab = open_tab("/")
  scribble_twos(tab)
  for tempo in ["130", "140", "150"] { tab.type("Tempo", tempo) }
  tab.click("Undo")
  expect tab.is_visible("120 beats a minute") and inks_on_plank(tab) == ["red"]
}

const thumb_width = 16.0

// Presses the slider at the first of these tempos, and lets go at the last.
fn drag_tempo(tab: BrowserTab, tempos: [Int]) {
  box = tab.bounding_box("Tempo")
  for i, tempo in tempos {
    share = F64(tempo - slowest_tempo) / F64(quickest_tempo - slowest_tempo)
    tab.point_at("Tempo", thumb_width / 2.0 + share * (box.width - thumb_width), box.height / 2.0)
    if i == 0 { tab.pointer_down() }
  }

  tab.pointer_up()
}

test "each drag of the tempo is a step of its own" {
  set_time_limit(3m)
  tab = open_and_borrow_stomp()
  drag_tempo(tab, [119, 100, 90])
  drag_tempo(tab, [90, 120, 150])
  expect tab.is_visible("150 beats a minute")
  tab.click("Undo")
  expect tab.is_visible("90 beats a minute")
  tab.click("Undo")
  expect tab.is_visible("119 beats a minute")
}

type Gesture = drag | arrows | arrows_after_leaving

test "whichever way of setting the tempo follows which, Undo takes them back one by one" {
  set_time_limit(3m)
  tab = open_and_borrow_stomp()
  if each(false, true) { tab.visit("/#{jig_of(:triangles)}") }

  var tempos = List<Text>(), last = Gesture.drag
  for gesture in Gesture.all.flat_map(first => Gesture.all.flat_map(second => [first, second])) {
    if gesture != :arrows or last == :drag { tempos.push(tab.value("Tempo")) }
    if gesture == :arrows_after_leaving { tab.focus("Dance") }
    if gesture == :drag {
      drag_tempo(tab, [200, 150, 60 + 5 * tempos.size])
    } else {
      for _ in 0..2 { tab.press_in("Tempo", "right") }
    }

    last = gesture
  }

  for tempo in reverse tempos {
    tab.press("ctrl+z")
    expect tab.value("Tempo") == tempo
  }
}

test "undoing a slide doesn't take back a change that came between it and the one before" {
  tab = open_and_borrow_stomp()
  tab.type("Tempo", "90")

  // Some browsers leave the focus on the slider when a button is pressed.
  if each(true, false) { tab.click("Borrow Skip") } else { tab.fire_event("Borrow Skip", "click") }
  tab.type("Tempo", "150")
  tab.click("Undo")
  expect tab.texts(css(".count")) == ["4 taps", "16 taps"] and tab.is_visible("90 beats a minute")
}
