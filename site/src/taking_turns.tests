import test_tabs { css, open_tab, wait }
import ./speaker { Speaker }
import ./helpers/listening {
  QuietSpeaker, beats_of, heard_since, listen, record_dance, start_dance,
}
import ./helpers/tabs { open_stomp_at_120, parts_in, press, share_jig }

with test_tabs, Speaker = QuietSpeaker {}

test "a call plays bars 1, 3 and 5, and lies resting between them while the dance goes on" {
  tab = open_stomp_at_120()
  tab.click("Call")
  start = start_dance(tab)

  // The first heel was cued 175 ms early, so this is the middle of bar 2.
  wait(3175ms)
  expect tab.is_visible("Resting") and tab.is_visible("Stop")
  expect tab.count(css(".ink.faded")) == 1 and tab.count(css(".nib, .redrawn")) == 0
  wait(2s)
  expect not tab.is_visible("Resting") and tab.count(css(".nib, .redrawn")) == 2
  wait(5s)
  expect beats_of(heard_since(0), :red, start) == "1 2 3 4 9 10 11 12 17 18 19 20"
  expect heard_since(0).all(it => it.0.footfall == :heel)
}

test "the doll takes no step for a scribble that rests, and nothing rests while it's stopped" {
  tab = open_stomp_at_120()
  tab.click("Answer")
  expect not tab.is_visible("Resting")
  tab.click("Dance")
  always(() => tab.count(css(".nib, .sparks, .ripple")) == 0, () => wait(2s))
  expect tab.is_visible("Resting")

  // The first beat came 425 ms after the press, so this is just after beat 2 of bar 2.
  wait(1s)
  expect tab.count(css(".sparks")) == 2
  wait(2s)
  expect tab.is_visible("Resting")
  tab.click("Stop")
  expect not tab.is_visible("Resting") and tab.count(css(".faded")) == 0
}

test "a call that's moved round the end of its phrase counts from its new entry" {
  tab = open_stomp_at_120()
  tab.click("Call")
  start = start_dance(tab)
  wait(375ms)
  tab.click("Earlier")
  expect tab.is_visible("Resting") and parts_in(tab) == ["Call"]
  expect beats_of(listen(5500ms), :red, start) == "4.5 5.5 6.5 7.5 12.5"
}

test "a call and an answer take turns, and the answer keeps to its own once the call is erased" {
  tab = open_stomp_at_120()
  tab.click("Call")
  tab.click("Borrow Shading")
  expect parts_in(tab) == ["Call", "Always"]
  press(tab, "blue", "Answer")
  tab.click("Stop")
  recording = record_dance(tab)
  wait(7s)
  expect tab.count(css(".resting")) == 1 and tab.is_visible(css("[data-ink=red] .resting"))
  tab.click("Erase the red scribble")
  wait(6s)
  expect recording.beats(:red) == "1 2 3 4 9 10 11 12"
  expect recording.beats(:blue)
    == "5 5.5 6 6.5 7 7.5 8 8.5 13 13.5 14 14.5 15 15.5 16 16.5 21 21.5 22 22.5 23 23.5 24 24.5"
}

test "an answer of two bars rests for two, while a scribble on Always plays on" {
  tab = open_stomp_at_120()
  tab.click("Borrow Skip")
  press(tab, "blue", "Answer")
  tab.click("Stop")
  recording = record_dance(tab)
  wait(15_900ms)
  expect recording.beats(:blue)
    == "9 9.67 10 10.67 11 11.67 12 12.67 13 13.67 14 14.67 15 15.67 16 16.67 "
      + "25 25.67 26 26.67 27 27.67 28 28.67 29 29.67 30 30.67 31 31.67 32 32.67"
  expect recording.beats(:red) == List.filled_by(32, i => "{i + 1}").join(" ")
}

test "a choice made during the dance is one step for Undo, and choosing it again is none" {
  tab = open_stomp_at_120()
  start = start_dance(tab)

  // This is 100 ms after beat 1 of bar 3.
  wait(4275ms)
  tab.click("Answer")
  wait(2s)
  expect beats_of(heard_since(0), :red, start) == "1 2 3 4 5 6 7 8 9 13"
  tab.click("Answer")
  tab.click("Undo")
  expect parts_in(tab) == ["Always"] and tab.is_disabled("Undo")
  tab.click("Redo")
  expect parts_in(tab) == ["Answer"] and tab.is_visible("Stop")
}

test "a choice ends a rest within a quarter of a second" {
  tab = open_stomp_at_120()
  tab.click("Call")
  start = start_dance(tab)

  // This is 250 ms before beat 3 of bar 2.
  wait(2925ms)
  tab.click(each("Always", "Answer"))
  expect beats_of(listen(750ms), :red, start) == "7 8"
}

test "the choice works by keyboard, keeps the focus, and leaves the dance stopped" {
  tab = open_stomp_at_120()
  for (label, key) in [("Call", "enter"), ("Answer", "space"), ("Always", "enter")] {
    tab.press_in(label, key)
    expect parts_in(tab) == [label] and tab.is_focused(label)
  }

  expect listen(3s).is_empty() and tab.is_enabled("Dance")
}

test "the choice works by thumb" {
  set_time_limit(3m)
  tab = open_stomp_at_120()
  tab.resize(390, 800)
  tab.tap("Answer")
  expect parts_in(tab) == ["Answer"]
}

test "a choice is kept by a reload, another tab and Share's link" {
  (tab, other) = (open_stomp_at_120(), open_tab("/"))
  tab.click("Answer")
  expect tab.is_enabled("Dance") and parts_in(other) == ["Answer"]
  tab.reload()
  expect parts_in(tab) == ["Answer"] and parts_in(open_tab("/")) == ["Answer"]
  expect parts_in(open_tab("/#{share_jig(tab)}", browser: "phone")) == ["Answer"]
}
