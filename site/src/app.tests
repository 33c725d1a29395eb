import test_tabs { css, open_tab, wait }
import ./helpers/gestures { scribble_twos, the_plank }
import ./helpers/listening { QuietSpeaker }
import ./helpers/tabs { inks_on_plank }

test "the page fits a phone, with the doll and the whole plank in sight"
    with test_tabs, Speaker = QuietSpeaker {} {
  tab = open_tab("/")
  tab.resize(340, 640)
  for target in [css(".stage"), the_plank()] {
    box = tab.bounding_box(target)
    expect box.y >= 0.0 and box.y + box.height <= 640.0
  }

  tab.click("Borrow Skip")
  expect not tab.overflows_horizontally(css("html"))
}

test "the real speaker plays, hushes and plays again without a fault" with test_tabs {
  tab = open_tab("/")
  tab.set_frame_rate(10)
  scribble_twos(tab)
  wait(1s)
  tab.click("Erase the red scribble")
  tab.click("Borrow Skip")
  wait(1s)
  expect inks_on_plank(tab) == ["red"] and tab.count(css(".sparks")) > 0
}

test "random use never breaks the page" with test_tabs, Speaker = QuietSpeaker {} {
  set_time_limit(3m)
  tab = open_tab("/")
  tab.set_frame_rate(6)
  tab.run_random_steps(40)
}
