import test_tabs { BrowserTab, css, open_tab }
import ./helpers { QuietSpeaker, jig_of }
import ./speaker { Speaker }

with test_tabs, Speaker = QuietSpeaker {}

// Your own jig is Stomp, which has 4 taps. A friend's is Triangles, which has 9. Both are at 119.
fn open_own() -> BrowserTab {
  tab = open_tab("/")
  tab.click("Borrow Stomp")
  tab.click("Stop")
  tab
}

fn friends_link() -> Text { "/#{jig_of(:triangles)}" }

fn open_link_over_own() -> BrowserTab {
  open_own().close()
  open_tab(friends_link())
}

// The taps on each card, and the tempo.
fn jig_in(tab: BrowserTab) -> Text {
  (tab.texts(css(".count")) + tab.texts(css(".tempo span"))).join(", ")
}

test "changing a friend's jig leaves your own, and a reload and Share have the changes" {
  tab = open_link_over_own()
  tab.type("Tempo", "90")
  tab.click("Borrow Skip")
  tab.reload()
  expect jig_in(tab) == "9 taps, 16 taps, 90 beats a minute" and tab.is_visible("A friend's jig")
  tab.click("Share")
  shared = open_tab("/#{tab.copied()?.cut('#').1 else ""}", browser: "friend")
  expect jig_in(shared) == "9 taps, 16 taps, 90 beats a minute"
  expect jig_in(open_tab("/")) == "4 taps, 119 beats a minute"
}

test "clearing a friend's jig leaves your own" {
  tab = open_link_over_own()
  tab.click("Clear")
  tab.reload()
  expect jig_in(tab) == "You set the pace" and tab.is_visible("A friend's jig")
  expect jig_in(open_tab("/")) == "4 taps, 119 beats a minute"
}

test "a friend's jig is still theirs when it has been made just like your own" {
  open_own().close()
  tab = open_tab("/#{jig_of(:stomp)}")
  tab.click("Borrow Skip")
  tab.click("Erase the blue scribble")
  tab.reload()
  expect jig_in(tab) == "4 taps, 119 beats a minute" and tab.is_visible("A friend's jig")
  tab.click("Clear")
  expect jig_in(open_tab("/")) == "4 taps, 119 beats a minute"
}
