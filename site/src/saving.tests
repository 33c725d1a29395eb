// Saves your own jig, and opens it after a reload or in another tab.
import test_tabs { css, open_blank_tab, open_tab }
import ./scribble { Ink }
import ./speaker { Speaker }
import ./helpers/links { jig_of }
import ./helpers/listening { QuietSpeaker, listen }
import ./helpers/tabs { has_stored, inks_on_plank, open_and_borrow_stomp, store_jig }

with test_tabs, Speaker = QuietSpeaker {}

test "a reload keeps the plank and its tempo, and waits to be asked before it dances" {
  tab = open_tab("/")
  for title in ["Stomp", "Skip", "Shading"] { tab.click("Borrow {title}") }
  tab.click("Erase the blue scribble")
  tab.type("Tempo", "88")
  cards = tab.texts(css(".score li"))
  tab.reload()
  expect inks_on_plank(tab) == ["red", "green"] and tab.texts(css(".score li")) == cards
  expect tab.is_visible("88 beats a minute") and tab.is_enabled("Dance")
}

test "what you clear stays cleared, as does a last scribble that you erase" {
  tab = open_and_borrow_stomp()
  tab.click(each("Clear", "Erase the red scribble"))
  tab.reload()
  expect tab.count(css(".count")) == 0 and tab.is_visible("Scribble to and fro")
}

test "two tabs share a plank, and erasing in one silences the other" {
  (first, second) = (open_tab("/"), open_tab("/"))
  first.click("Borrow Stomp")
  second.click("Borrow Skip")
  expect inks_on_plank(first) == ["red", "blue"] and first.is_disabled("Undo")
  second.click("Stop")
  second.click("Erase the red scribble")
  expect Set.of(listen(2s).map(it => it.0.ink)) == Set.of([Ink.blue])
}

test "a damaged link says so, and damaged storage gives a bare plank" {
  tab = open_tab("/#gNmAgIKJk3")
  expect tab.is_visible("That link is damaged, so its jig couldn't be opened.")
  store_jig(tab, "rubbish")
  tab.reload()
  expect tab.is_visible("Scribble to and fro")
}

test "an unreadable save is reported before a damaged link" {
  tab = open_blank_tab()
  store_jig(tab, "rubbish")
  tab.visit("/#zzz")

  // The newest notice comes first.
  notices = tab.texts(css(".toast"))
  expect notices.size == 2
  expect notices[0].contains("That link is damaged") and notices[1].contains("Your saved jig")
}

test "a jig that a later version of the page saved isn't silently written over" {
  // The first two characters hold the version, which is 6 here.
  later = "hf{jig_of(:stomp)[2..]}"
  tab = open_tab("/")
  store_jig(tab, later)
  tab.reload()
  expect tab.is_visible("Your saved jig couldn't be opened.")
  tab.click("Borrow Skip")
  expect has_stored(tab, later, key: "plank.unread")
}

test "whatever is saved either opens, or is reported and kept" (at: u16, damage: Text) {
  whole = jig_of(:stomp)
  text = whole[..Int(at) % whole.size] + damage
  tab = open_tab("/")
  store_jig(tab, text)
  if each(true, false) { tab.reload() }
  is_damaged = packing.unpack(text) is none
  expect tab.is_visible("Your saved jig couldn't be opened.") == is_damaged
  tab.click("Borrow Skip")
  expect has_stored(tab, text, key: "plank.unread") == is_damaged
}
