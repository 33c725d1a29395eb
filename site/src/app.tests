import test_tabs { css, open_tab, wait }
import ./helpers/gestures { scribble, scribble_twos, the_plank }
import ./helpers/listening { QuietSpeaker }
import ./helpers/marks { by_turns }
import ./helpers/tabs { entries_in, inks_on_plank, meters_and_counts_in }

test "the first jig in README.md goes as it says" with test_tabs, Speaker = QuietSpeaker {} {
  set_time_limit(3m)
  tab = open_tab("/")
  tab.click("Borrow Stomp")
  expect meters_and_counts_in(tab) == ["In twos", "4 taps"] and entries_in(tab) == ["beat 1"]
  expect tab.is_visible("119 beats a minute")
  tab.click("Later")
  expect entries_in(tab) == ["beat 1½"]
  tab.click("Stop")
  scribble(tab, 500, 100, by_turns([(10, 200), (10, -200)], 5, 500), motion: :even(5))
  expect meters_and_counts_in(tab) == ["In twos", "4 taps", "In twos", "4 taps"]
  expect inks_on_plank(tab) == ["red", "blue"] and tab.is_visible("Stop")
}

test "the page fits a phone, with the doll and the whole plank in sight"
    with test_tabs, Speaker = QuietSpeaker {} {
  tab = open_tab("/")
  tab.resize(340, 640)
  for target in [css(".stage"), the_plank()] {
    box = tab.bounding_box(target)
    expect box.y >= 0.0 and box.y + box.height <= 640.0
  }

  tab.click("Borrow Skip")
  expect not tab.overflows_horizontally(css("html"))
}

test "the real speaker plays, hushes and plays again without a fault" with test_tabs {
  tab = open_tab("/")
  tab.set_frame_rate(10)
  scribble_twos(tab)
  wait(1s)
  tab.click("Erase the red scribble")
  tab.click("Borrow Skip")
  wait(1s)
  expect inks_on_plank(tab) == ["red"] and tab.count(css(".sparks")) > 0
}

test "random use never breaks the page" with test_tabs, Speaker = QuietSpeaker {} {
  set_time_limit(3m)
  tab = open_tab("/")
  tab.set_frame_rate(6)
  tab.run_random_steps(40)
}
