import test_tabs { css, open_tab, wait }
import ./speaker { Speaker }
import ./helpers/listening { QuietSpeaker, beats_of, heard_since, listen, start_dance }
import ./helpers/tabs { entries_in, open_stomp_at_120, press }

with test_tabs, Speaker = QuietSpeaker {}

test "a borrowed scribble enters on beat one, and its buttons move it while the other dances on" {
  tab = open_stomp_at_120()
  start = start_dance(tab)
  wait(750ms)
  tab.click("Borrow Skip")
  expect entries_in(tab) == ["beat 1", "beat 1 of bar 1"]

  // Undo takes back the borrowing, so the press was no step.
  press(tab, "blue", "To beat one")
  tab.click("Undo")
  expect entries_in(tab) == ["beat 1"] and tab.is_disabled("Undo")
  tab.click("Redo")

  hushed = Speaker.hush.calls.size
  press(tab, "blue", "Earlier")
  expect entries_in(tab) == ["beat 1", "beat 4⅔ of bar 2"]
  expect beats_of(listen(3500ms).filter(it => it.0.tap < 2), :blue, start) == "8.67 9.33"
  for _ in 0..2 { press(tab, "blue", "Later") }
  expect entries_in(tab) == ["beat 1", "beat 1⅓ of bar 1"]
  tab.click("Undo")
  expect entries_in(tab) == ["beat 1", "beat 1 of bar 1"]
  wait(1s)
  expect beats_of(heard_since(0), :red, start) == "1 2 3 4 5 6 7 8 9 10 11"
  expect Speaker.hush.calls.size == hushed
}

test "a move is heard within a quarter of a second, even round the end of the first phrase" {
  tab = open_stomp_at_120()
  start = start_dance(tab)

  // The first heel was cued 175 ms early, so this is 200 ms after it.
  wait(375ms)
  press(tab, "red", "Earlier")
  expect beats_of(listen(1500ms), :red, start) == "2.5 3.5 4.5"
  expect tab.count(css(".nib")) == 1 and tab.is_visible("Stop")
}

test "the buttons work by keyboard, keep the focus, and leave the dance stopped" {
  tab = open_stomp_at_120()
  for (label, key, entry) in [
    ("Earlier", "enter", "beat 4½"),
    ("Earlier", "space", "beat 4"),
    ("To beat one", "enter", "beat 1"),
    ("Later", "space", "beat 1½"),
  ] {
    tab.press_in(label, key)
    expect entries_in(tab) == [entry] and tab.is_focused(label)
  }

  expect listen(1s).is_empty() and tab.is_enabled("Dance")
}

test "a move is saved, and another tab takes it in" {
  (tab, other) = (open_stomp_at_120(), open_tab("/"))
  tab.click("Later")
  other.click("Later")
  expect entries_in(tab) == ["beat 2"]
  tab.reload()
  expect entries_in(tab) == ["beat 2"]
}
