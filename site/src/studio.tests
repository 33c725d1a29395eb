import random
import test_tabs { css, open_tab, wait }
import ./sample { Sample }
import ./helpers/gestures { scribble_threes, scribble_twos, the_plank }
import ./helpers/links { jig_of }
import ./helpers/listening { QuietSpeaker, beat_of, heard_since, listen }
import ./helpers/marks { tapped_at }
import ./helpers/tabs { entries_in, has_stored, inks_on_plank, share_jig, store_jig }

with test_tabs, Speaker = QuietSpeaker {}

test "erasing a scribble in mid-bar silences it, and the other doesn't miss a tap" {
  set_time_limit(3m)
  tab = open_tab("/")
  scribble_threes(tab)
  scribble_twos(tab)
  tab.click("Stop")
  tab.click("Dance")
  (played, hushed) = (Speaker.play.calls.size, Speaker.hush.calls.size)

  // By now red's second tap has been cued, but it isn't due for another 100 ms.
  wait(620ms)
  tab.click("Erase the red scribble")
  expect Speaker.hush.calls[hushed..].map(call => call.args.ink) == [:red]
  wait(3200ms)
  expect beat_of(heard_since(played), :red) == [0, 400]
  expect beat_of(heard_since(played), :blue) == [0, 300, 600, 900, 2400, 2700, 3000, 3300]
  expect tab.count(css(".ripple[fill='#c2301c']")) == 0
  expect inks_on_plank(tab) == ["blue"] and tab.texts(css(".score h2")) == ["In twos"]
}

test "a full plank is erased card by card, and each time just the others play on" {
  set_time_limit(3m)
  var full = Plank()
  for _ in Ink.all {
    full.add(tapped_at([0, 200, 400, 600, 800, 1000, 1200, 1400]))
  }

  tab = open_tab("/#{packing.pack(full)}")
  tab.set_frame_rate(15)
  tab.click("Dance")

  // Taps are cued at 100 ms, 300 ms and so on, so each erase comes halfway between two.
  wait(600ms)
  var left = List.filled_by(8, i => Ink.all[i])
  for ink in [Ink.black, :brown, :red, :green, :pink, :blue, :teal] {
    hushed = Speaker.hush.calls.size
    tab.click("Erase the {ink.name} scribble")
    left.retain(it => it != ink)
    expect Speaker.hush.calls[hushed..].map(call => call.args.ink) == [ink]

    // Each scribble taps every 200 ms.
    expect listen(200ms).map(it => it.0.ink) == left
  }
}

test "undoing a friend's jig cuts off its red scribble, though your own is red too" {
  jig = a_friends_jig()
  tab = open_tab("/")
  tab.click("Borrow Stomp")
  tab.visit("/#{jig}")
  tab.click("Dance")
  hushed = Speaker.hush.calls.size
  tab.click("Undo")
  expect Speaker.hush.calls[hushed..].map(call => call.args.ink) == [:red]
  expect tab.texts(css(".count")) == ["4 taps"]
}

test "the eraser takes the scribble that it's on, and misses bare wood" {
  set_time_limit(3m)
  tab = open_tab("/")
  scribble_twos(tab)
  scribble_threes(tab)
  tab.click("Eraser")
  tab.point_at(the_plank(), 400.0, 250.0)
  tab.pointer_down()
  tab.pointer_up()
  expect inks_on_plank(tab) == ["red", "blue"] and tab.count(css(".halo")) == 0
  tab.point_at(the_plank(), 150.0, 85.0)
  expect tab.count(css("[data-ink=red] .halo")) == 1
  tab.pointer_down()
  tab.pointer_up()
  expect inks_on_plank(tab) == ["blue"]
}

test "erasing the last scribble stops the dance, and gives back the pen" {
  tab = open_tab("/")
  scribble_twos(tab)
  tab.press("e")
  tab.point_at(the_plank(), 150.0, 100.0)
  tab.pointer_down()
  tab.pointer_up()
  expect tab.is_disabled("Dance") and listen(1s).is_empty()
  scribble_threes(tab)
  expect inks_on_plank(tab) == ["red"] and tab.is_visible("100 beats a minute")
}

test "Undo and Redo step through drawing, erasing and clearing" {
  tab = open_tab("/")
  expect tab.is_disabled("Undo") and tab.is_disabled("Redo")
  scribble_twos(tab)
  scribble_threes(tab)
  tab.click("Erase the red scribble")
  tab.click("Clear")
  tab.click("Undo")
  expect inks_on_plank(tab) == ["blue"] and tab.is_visible("120 beats a minute")
  tab.press("ctrl+z")
  expect inks_on_plank(tab) == ["red", "blue"]
  tab.press("p")
  tab.press("ctrl+z")
  expect Speaker.hush.calls.last()?.args.ink == :blue
  expect listen(1s).map(it => it.0.ink) == [:red, :red, :red, :red]
  tab.click("Redo")
  expect inks_on_plank(tab) == ["red", "blue"]
}

test "a slide of the tempo is undone in one step" {
  tab = open_tab("/")
  scribble_twos(tab)
  for tempo in ["130", "140", "150"] { tab.type("Tempo", tempo) }
  tab.click("Undo")
  expect tab.is_visible("120 beats a minute") and inks_on_plank(tab) == ["red"]
}

test "a reload keeps the plank and its tempo, and waits to be asked before it dances" {
  tab = open_tab("/")
  for title in ["Stomp", "Skip", "Shading"] { tab.click("Borrow {title}") }
  tab.click("Erase the blue scribble")
  tab.type("Tempo", "88")
  cards = tab.texts(css(".score li"))
  tab.reload()
  expect inks_on_plank(tab) == ["red", "green"] and tab.texts(css(".score li")) == cards
  expect tab.is_visible("88 beats a minute") and tab.is_enabled("Dance")
}

test "two tabs share a plank, and erasing in one silences the other" {
  (first, second) = (open_tab("/"), open_tab("/"))
  first.click("Borrow Stomp")
  second.click("Borrow Skip")
  expect inks_on_plank(first) == ["red", "blue"] and first.is_disabled("Undo")
  second.click("Stop")
  second.click("Erase the red scribble")
  expect Set.of(listen(2s).map(it => it.0.ink)) == Set.of([Ink.blue])
}

// The part after the "#" in a link to a jig that's just the Triangles sample.
fn a_friends_jig() -> Text {
  tab = open_tab("/", browser: "friend")
  tab.click("Borrow Triangles")
  jig = share_jig(tab)
  expect tab.is_visible("A link to this jig has been copied.")
  tab.close()
  jig
}

test "a link opens a friend's jig, and looking at it doesn't lose your own" {
  jig = a_friends_jig()
  tab = open_tab("/")
  tab.click("Borrow Stomp")
  tab.close()
  opened = open_tab("/#{jig}")
  expect opened.texts(css(".count")) == ["9 taps"] and opened.is_enabled("Dance")
  expect opened.is_visible("A friend's jig")
  expect open_tab("/").texts(css(".count")) == ["4 taps"]
  opened.click("Undo")
  expect opened.texts(css(".count")) == ["4 taps"]
}

test "stepping back to a friend's jig with Redo doesn't save it over your own" {
  jig = a_friends_jig()
  tab = open_tab("/")
  tab.click("Borrow Stomp")
  tab.visit("/#{jig}")
  tab.click("Undo")
  tab.click("Redo")
  expect tab.texts(css(".count")) == ["9 taps"]
  expect open_tab("/").texts(css(".count")) == ["4 taps"]
}

test "going back from a friend's link, and drawing, adds to your own jig" {
  jig = a_friends_jig()
  tab = open_tab("/")
  tab.click("Borrow Stomp")
  tab.visit("/#{jig}")
  tab.back()
  tab.click("Borrow Skip")
  tab.reload()
  expect tab.texts(css(".count")) == ["4 taps", "16 taps"]
}

// The ways to move between jigs without changing any.
type Move = open_link | undo | redo | back | reload

test "however you wander among links, your own jig stays saved, and the address says what shows" {
  set_time_limit(3m)
  var rng = random.new(each(0..20)), pages_behind = 0
  own = jig_of(:stomp)
  tab = open_tab("/")
  store_jig(tab, own)
  for _ in 0..16 {
    match Move.all[rng.below(Move.all.size)] {
      :open_link => {
        link = "/#{jig_of(Sample.all[rng.below(Sample.all.size)])}"
        if link != tab.address() { pages_behind += 1 }
        tab.visit(link)
      }
      :undo => tab.press("ctrl+z")
      :redo => tab.press("ctrl+shift+z")
      :back => {
        if pages_behind == 0 { continue }
        pages_behind -= 1
        tab.back()
      }
      :reload => tab.reload()
    }

    expect has_stored(tab, own)
    expect share_jig(tab) == (tab.address().cut('#').1 else own)
  }
}

test "if you have no jig, a friend's becomes your own once you add to it" {
  tab = open_tab("/#{a_friends_jig()}")
  tab.click("Borrow Stomp")
  tab.reload()
  expect tab.texts(css(".count")) == ["9 taps", "4 taps"] and tab.address() == "/"
}

test "undoing the change that made a friend's jig your own makes it theirs again" {
  tab = open_tab("/#{jig_of(:triangles)}")
  tab.type("Tempo", "90")
  expect open_tab("/").texts(css(".count")) == ["9 taps"]
  tab.click("Undo")
  expect tab.texts(css(".count")) == ["9 taps"] and tab.is_visible("A friend's jig")
  expect open_tab("/").is_visible("Scribble to and fro")
}

test "a damaged link says so, and damaged storage gives a bare plank" {
  tab = open_tab("/#gNmAgIKJk3")
  expect tab.is_visible("That link is damaged, so its jig couldn't be opened.")
  store_jig(tab, "rubbish")
  tab.reload()
  expect tab.is_visible("Scribble to and fro")
}

test "a jig that a later version of the page saved isn't silently written over" {
  // The first two characters hold the version, which is 6 here.
  later = "hf{jig_of(:stomp)[2..]}"
  tab = open_tab("/")
  store_jig(tab, later)
  tab.reload()
  expect tab.is_visible("Your saved jig couldn't be opened.")
  tab.click("Borrow Skip")
  expect has_stored(tab, later, key: "plank.unread")
}

test "whatever is saved either opens, or is reported and kept" (at: u16, damage: Text) {
  whole = jig_of(:stomp)
  text = whole[..Int(at) % whole.size] + damage
  tab = open_tab("/")
  store_jig(tab, text)
  if each(true, false) { tab.reload() }
  is_damaged = packing.unpack(text) is none
  expect tab.is_visible("Your saved jig couldn't be opened.") == is_damaged
  tab.click("Borrow Skip")
  expect has_stored(tab, text, key: "plank.unread") == is_damaged
}

test "Undo holds 60 steps" {
  set_time_limit(3m)
  tab = open_tab("/")
  tab.click("Borrow Stomp")
  for _ in 0..61 { tab.click("Later") }
  expect entries_in(tab) == ["beat 3½"]
  for _ in 0..60 { tab.click("Undo") }
  expect tab.is_disabled("Undo") and tab.texts(css(".count")) == ["4 taps"]
  expect entries_in(tab) == ["beat 1½"]
}

test "a scribble takes the ink of one that was erased, but its card comes last, after a reload too" {
  tab = open_tab("/")
  for title in ["Stomp", "Skip", "Shading"] { tab.click("Borrow {title}") }
  tab.click("Erase the blue scribble")
  tab.click("Borrow Triangles")
  if each(false, true) { tab.reload() }
  expect tab.texts(css(".count")) == ["4 taps", "8 taps", "9 taps"]
  expect [1, 2, 3].map(card => tab.attribute(css(".score li:nth-child({card})"), "data-ink"))
    == ["red", "green", "blue"]
}
