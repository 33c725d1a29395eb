// Erases scribbles, by a card's cross and with the eraser.
import test_tabs { css, open_tab, wait }
import ./packing
import ./plank { Plank }
import ./scribble { Ink }
import ./speaker { Speaker }
import ./helpers/gestures { scribble_threes, scribble_twos, the_plank }
import ./helpers/listening { QuietSpeaker, beat_of, heard_since, listen }
import ./helpers/marks { tapped_at }
import ./helpers/tabs { inks_on_plank }

with test_tabs, Speaker = QuietSpeaker {}

test "erasing a scribble in mid-bar silences it, and the other doesn't miss a tap" {
  set_time_limit(3m)
  tab = open_tab("/")
  scribble_threes(tab)
  scribble_twos(tab)
  tab.click("Stop")
  tab.click("Dance")
  (played, hushed) = (Speaker.play.calls.size, Speaker.hush.calls.size)

  // By now red's second tap has been cued, but it isn't due for another 100 ms.
  wait(620ms)
  tab.click("Erase the red scribble")
  expect Speaker.hush.calls[hushed..].map(call => call.args.ink) == [:red]
  wait(3200ms)
  expect beat_of(heard_since(played), :red) == [0, 400]
  expect beat_of(heard_since(played), :blue) == [0, 300, 600, 900, 2400, 2700, 3000, 3300]
  expect tab.count(css(".ripple[fill='#c2301c']")) == 0
  expect inks_on_plank(tab) == ["blue"] and tab.texts(css(".score h2")) == ["In twos"]
}

test "a full plank is erased card by card, and each time just the others play on" {
  set_time_limit(3m)
  var full = Plank()
  for _ in Ink.all {
    full.add(tapped_at([0, 200, 400, 600, 800, 1000, 1200, 1400]))
  }

  tab = open_tab("/#{packing.pack(full)}")
  tab.set_frame_rate(15)
  tab.click("Dance")

  // Taps are cued at 100 ms, 300 ms and so on, so each erase comes halfway between two.
  wait(600ms)
  var left = List.filled_by(8, i => Ink.all[i])
  for ink in [Ink.black, :brown, :red, :green, :pink, :blue, :teal] {
    hushed = Speaker.hush.calls.size
    tab.click("Erase the {ink.name} scribble")
    left.retain(it => it != ink)
    expect Speaker.hush.calls[hushed..].map(call => call.args.ink) == [ink]

    // Each scribble taps every 200 ms.
    expect listen(200ms).map(it => it.0.ink) == left
  }
}

test "the eraser takes the scribble that it's on, and misses bare wood" {
  set_time_limit(3m)
  tab = open_tab("/")
  scribble_twos(tab)
  scribble_threes(tab)
  tab.click("Eraser")
  tab.point_at(the_plank(), 400.0, 250.0)
  tab.pointer_down()
  tab.pointer_up()
  expect inks_on_plank(tab) == ["red", "blue"] and tab.count(css(".halo")) == 0
  tab.point_at(the_plank(), 150.0, 85.0)
  expect tab.count(css("[data-ink=red] .halo")) == 1
  tab.pointer_down()
  tab.pointer_up()
  expect inks_on_plank(tab) == ["blue"]
}

test "erasing the last scribble stops the dance, and gives back the pen" {
  tab = open_tab("/")
  scribble_twos(tab)
  tab.press("e")
  tab.point_at(the_plank(), 150.0, 100.0)
  tab.pointer_down()
  tab.pointer_up()
  expect tab.is_disabled("Dance") and listen(1s).is_empty()
  scribble_threes(tab)
  expect inks_on_plank(tab) == ["red"] and tab.is_visible("100 beats a minute")
}

test "a scribble takes the ink of one that was erased, but its card comes last, after a reload too" {
  tab = open_tab("/")
  for title in ["Stomp", "Skip", "Shading"] { tab.click("Borrow {title}") }
  tab.click("Erase the blue scribble")
  tab.click("Borrow Triangles")
  if each(false, true) { tab.reload() }
  expect tab.texts(css(".count")) == ["4 taps", "8 taps", "9 taps"]
  expect [1, 2, 3].map(card => tab.attribute(css(".score li:nth-child({card})"), "data-ink"))
    == ["red", "green", "blue"]
}
