// Opens a friend's jig beside your own, and goes between the two.
import random
import test_tabs { BrowserTab, css, open_tab, wait }
import ./sample { Sample }
import ./speaker { Speaker }
import ./helpers/gestures { start_scribble }
import ./helpers/links { jig_of }
import ./helpers/listening { QuietSpeaker, listen }
import ./helpers/tabs { has_stored, open_and_borrow_stomp, share_jig, store_jig }

with test_tabs, Speaker = QuietSpeaker {}

// Your own jig is Stomp, which has 4 taps. A friend's is Triangles, which has 9. Both are at 119.
fn friends_link() -> Text { "/#{jig_of(:triangles)}" }

fn open_link_over_own() -> BrowserTab {
  open_and_borrow_stomp().close()
  open_tab(friends_link())
}

// The taps on each card, and the tempo.
fn jig_in(tab: BrowserTab) -> Text {
  (tab.texts(css(".count")) + tab.texts(css(".tempo span"))).join(", ")
}

const all_choices: List<Text> = ["A friend's jig", "Back to mine", "Replace mine with this"]

fn choices_in(tab: BrowserTab) -> List<Text> { all_choices.filter(it => tab.is_visible(it)) }

// The part after the "#" in a link to a jig that's just the Triangles sample.
fn a_friends_jig() -> Text {
  tab = open_tab("/", browser: "friend")
  tab.click("Borrow Triangles")
  jig = share_jig(tab)
  expect tab.is_visible("A link to this jig has been copied.")
  tab.close()
  jig
}

test "a link opens a friend's jig, and looking at it doesn't lose your own" {
  jig = a_friends_jig()
  tab = open_tab("/")
  tab.click("Borrow Stomp")
  tab.close()
  opened = open_tab("/#{jig}")
  expect opened.texts(css(".count")) == ["9 taps"] and opened.is_enabled("Dance")
  expect opened.is_visible("A friend's jig")
  expect open_tab("/").texts(css(".count")) == ["4 taps"]
  opened.click("Undo")
  expect opened.texts(css(".count")) == ["4 taps"]
}

test "changing a friend's jig leaves your own, and a reload and Share have the changes" {
  tab = open_link_over_own()
  tab.type("Tempo", "90")
  tab.click("Borrow Skip")
  tab.reload()
  expect jig_in(tab) == "9 taps, 16 taps, 90 beats a minute" and tab.is_visible("A friend's jig")
  shared = open_tab("/#{share_jig(tab)}", browser: "friend")
  expect jig_in(shared) == "9 taps, 16 taps, 90 beats a minute"
  expect jig_in(open_tab("/")) == "4 taps, 119 beats a minute"
  tab.click("Back to mine")
  expect jig_in(tab) == "4 taps, 119 beats a minute" and tab.address() == "/"
}

test "clearing a friend's jig leaves your own" {
  tab = open_link_over_own()
  tab.click("Clear")
  tab.reload()
  expect jig_in(tab) == "You set the pace" and tab.is_visible("A friend's jig")
  tab.click("Back to mine")
  expect jig_in(tab) == "4 taps, 119 beats a minute" and choices_in(tab) == []
  tab.click("Undo")
  expect jig_in(tab) == "You set the pace" and choices_in(tab) == all_choices
  expect jig_in(open_tab("/")) == "4 taps, 119 beats a minute"
}

test "a friend's jig is still theirs when it has been made just like your own" {
  open_and_borrow_stomp().close()
  tab = open_tab("/#{jig_of(:stomp)}")
  tab.click("Borrow Skip")
  tab.click("Erase the blue scribble")
  tab.reload()
  expect jig_in(tab) == "4 taps, 119 beats a minute" and tab.is_visible("A friend's jig")
  tab.click("Clear")
  expect jig_in(open_tab("/")) == "4 taps, 119 beats a minute"
}

test "replacing your own jig saves the friend's, and Undo saves yours again" {
  tab = open_link_over_own()
  tab.click("Replace mine with this")
  expect choices_in(tab) == [] and tab.address() == "/"
  expect jig_in(open_tab("/")) == "9 taps, 119 beats a minute"
  tab.click("Undo")
  expect jig_in(tab) == "9 taps, 119 beats a minute" and choices_in(tab) == all_choices
  expect jig_in(open_tab("/")) == "4 taps, 119 beats a minute"
}

test "with nothing saved there are no buttons, and the first change makes a friend's jig yours" {
  tab = open_tab(friends_link())
  expect choices_in(tab) == ["A friend's jig"]
  tab.click("Borrow Stomp")
  expect choices_in(tab) == []
  expect jig_in(open_tab("/")) == "9 taps, 4 taps, 119 beats a minute"
}

test "if you have no jig, a friend's becomes your own once you add to it" {
  tab = open_tab("/#{a_friends_jig()}")
  tab.click("Borrow Stomp")
  tab.reload()
  expect tab.texts(css(".count")) == ["9 taps", "4 taps"] and tab.address() == "/"
}

test "undoing the change that made a friend's jig your own makes it theirs again" {
  tab = open_tab("/#{jig_of(:triangles)}")
  tab.type("Tempo", "90")
  expect open_tab("/").texts(css(".count")) == ["9 taps"]
  tab.click("Undo")
  expect tab.texts(css(".count")) == ["9 taps"] and tab.is_visible("A friend's jig")
  expect open_tab("/").is_visible("Scribble to and fro")
}

test "stepping back to a friend's jig with Redo doesn't save it over your own" {
  jig = a_friends_jig()
  tab = open_tab("/")
  tab.click("Borrow Stomp")
  tab.visit("/#{jig}")
  tab.click("Undo")
  tab.click("Redo")
  expect tab.texts(css(".count")) == ["9 taps"]
  expect open_tab("/").texts(css(".count")) == ["4 taps"]
}

test "going back from a friend's link, and drawing, adds to your own jig" {
  jig = a_friends_jig()
  tab = open_tab("/")
  tab.click("Borrow Stomp")
  tab.visit("/#{jig}")
  tab.back()
  tab.click("Borrow Skip")
  tab.reload()
  expect tab.texts(css(".count")) == ["4 taps", "16 taps"]
}

test "undoing a friend's jig cuts off its red scribble, though your own is red too" {
  jig = a_friends_jig()
  tab = open_tab("/")
  tab.click("Borrow Stomp")
  tab.visit("/#{jig}")
  tab.click("Dance")
  hushed = Speaker.hush.calls.size
  tab.click("Undo")
  expect Speaker.hush.calls[hushed..].map(call => call.args.ink) == [:red]
  expect tab.texts(css(".count")) == ["4 taps"]
}

test "going back to your own jig cuts off the friend's, and waits to be asked before it dances" {
  tab = open_link_over_own()
  tab.click("Dance")
  wait(400ms)
  hushed = Speaker.hush.calls.size
  if each(true, false) { tab.click("Back to mine") } else { tab.visit("/#") }
  expect Speaker.hush.calls[hushed..].any(call => call.args.ink == :red)
  expect listen(1s).is_empty() and tab.is_enabled("Dance")
}

test "the words and both buttons are in sight, and cover nothing" {
  set_time_limit(3m)
  tab = open_link_over_own()
  (width, height) = each((390, 800), (340, 640), (720, 800), (1280, 800))
  tab.resize(width, height)
  boxes = tab.bounding_boxes(css(".friend strong, .friend button"))
  expect boxes.size == 3
  others = tab.bounding_boxes(css("h1, .masthead > p, .scene, .toolbar"))
  for i, box in boxes {
    expect box.y >= 0.0 and box.y + box.height <= F64(height)
    expect not (boxes[..i] + others).any(it => it.overlaps(box))
  }

  expect not tab.overflows_horizontally(css("html")) and tab.count(css(".toast")) == 0
}

// Your own jig gains Skip in the first tab, while the second dances the friend's at 90.
fn change_own_behind_link() -> (BrowserTab, BrowserTab) {
  (first, second) = (open_and_borrow_stomp(), open_tab(friends_link()))
  second.type("Tempo", "90")
  second.click("Dance")
  first.click("Borrow Skip")
  first.click("Stop")
  (first, second)
}

test "a friend's jig dances on when another tab changes yours, and Undo leads to the newer one" {
  (first, second) = change_own_behind_link()
  expect jig_in(second) == "9 taps, 90 beats a minute" and second.is_visible("Stop")
  expect listen(2600ms).map(it => it.0.tap) == [0, 1, 2, 3, 4, 5, 6, 7, 8]
  second.click("Undo")
  expect jig_in(second) == "9 taps, 119 beats a minute"
  second.click("Undo")
  expect jig_in(second) == "4 taps, 16 taps, 119 beats a minute" and second.is_disabled("Undo")
  expect jig_in(first) == "4 taps, 16 taps, 119 beats a minute"
  first.reload()
  expect jig_in(first) == "4 taps, 16 taps, 119 beats a minute"
}

test "going back to your own jig shows it as another tab has left it" {
  (_, second) = change_own_behind_link()
  second.click("Back to mine")
  expect jig_in(second) == "4 taps, 16 taps, 119 beats a minute"
}

test "undoing a replacement doesn't save over what another tab has done since" {
  tab = open_link_over_own()
  tab.click("Replace mine with this")
  open_tab("/").click("Borrow Skip")
  tab.click("Undo")
  expect jig_in(tab) == "9 taps, 119 beats a minute" and choices_in(tab) == all_choices
  expect jig_in(open_tab("/")) == "9 taps, 16 taps, 119 beats a minute"
}

test "a friend's jig doesn't take the place of one that was saved while its tab was frozen" {
  tab = open_tab(friends_link())
  store_jig(tab, jig_of(:stomp), is_heard: false)
  tab.click("Borrow Skip")
  expect choices_in(tab) == all_choices
  expect jig_in(open_tab("/")) == "4 taps, 119 beats a minute"
}

type WayBack = undo | redo | browser | button

test "a scribble that's begun on a friend's jig stays there, however you leave in mid-stroke" {
  set_time_limit(3m)
  way = each(WayBack.all)
  tab = open_and_borrow_stomp()
  tab.visit(friends_link())
  if way == :redo {
    tab.click("Back to mine")
    tab.click("Undo")
  }

  start_scribble(tab, 100, 100, [(200, 0, 250), (-200, 0, 250), (200, 0, 250)])
  match way {
    :undo => tab.press("ctrl+z")
    :redo => tab.press("ctrl+shift+z")
    :browser => tab.back()
    :button => tab.press_in("Back to mine", "enter")
  }

  tab.pointer_up()
  expect jig_in(open_tab("/")) == "4 taps, 119 beats a minute"

  // The scribble isn't lost, either.
  match way {
    :undo => tab.click("Redo")
    :redo => {}
    :browser | :button => {
      expect jig_in(tab) == "4 taps, 119 beats a minute" and tab.address() == "/"
      tab.click("Undo")
    }
  }

  expect jig_in(tab) == "9 taps, 2 taps, 119 beats a minute" and choices_in(tab) == all_choices
}

// The ways to move between jigs without changing any.
type Move = open_link | undo | redo | back | reload

test "however you wander among links, your own jig stays saved, and the address says what shows" {
  set_time_limit(3m)
  var rng = random.new(each(0..20)), pages_behind = 0
  own = jig_of(:stomp)
  tab = open_tab("/")
  store_jig(tab, own)
  for _ in 0..16 {
    match Move.all[rng.below(Move.all.size)] {
      :open_link => {
        link = "/#{jig_of(Sample.all[rng.below(Sample.all.size)])}"
        if link != tab.address() { pages_behind += 1 }
        tab.visit(link)
      }
      :undo => tab.press("ctrl+z")
      :redo => tab.press("ctrl+shift+z")
      :back => {
        if pages_behind == 0 { continue }
        pages_behind -= 1
        tab.back()
      }
      :reload => tab.reload()
    }

    expect has_stored(tab, own)
    expect share_jig(tab) == (tab.address().cut('#').1 else own)
  }
}
