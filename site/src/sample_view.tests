import test_tabs { css, open_tab }
import ./speaker { Speaker }
import ./helpers/listening { QuietSpeaker }
import ./helpers/tabs { inks_on_plank }

with test_tabs, Speaker = QuietSpeaker {}

test "each sample is tidied as its advice says" {
  tab = open_tab("/")
  for title in ["Stomp", "Skip", "Shading", "Triangles"] { tab.click("Borrow {title}") }
  expect tab.texts(css(".score h2")) == ["In twos", "In threes", "In twos", "In threes"]
  expect tab.texts(css(".count")) == ["4 taps", "16 taps", "8 taps", "9 taps"]
  expect tab.count(css("[data-ink=red] .heel")) == 4
  expect tab.is_enabled("Stop")
}

test "a sample can't be borrowed again until it has been erased" {
  tab = open_tab("/")
  tab.click("Borrow Skip")
  expect tab.is_disabled("Borrow Skip") and inks_on_plank(tab) == ["red"]
  tab.click("Erase the red scribble")
  expect tab.is_enabled("Borrow Skip")
}
