// Opens jigs that were saved in version 4, when turns were heard by other rules.
import test_tabs { css, open_blank_tab, open_tab, wait }
import ./helpers { QuietSpeaker, beats_of, entries_in, heard_since, parts_in, start_dance }
import ./speaker { Speaker }

// Stomp at 120, and a thin box that was heard in threes, moved to beat 1⅓ and put on Answer.
const stomp_and_box = "g_d_gX9_f7ys_wTEf4WQqISPqIWQqYSQqIOQqIKQqIKQqYGQqIGQqICRqH-QqYCRqIBtqX9uqoBt"
  + "qYFuqYFuqYJuqoJuqYNuqYRuqoVuqYRvqYVuqYWQqYSPqYWQqYSQqIOQqYKQqYKQqYGQqYGQqICRqX-QqYCRqYBtqX9uqY"
  + "BtqYFuqYFuqYJuqYJuqYNuqYRuqYVuqYRvqYVuqYWQqISPqIWQqISQqIOQqIKQqIKQqIGQqIGQqICRqH-QqICRqICBf4OB"
  + "2v8EsON_k3-xk3-xk3-xk3-xk3-xk3-xk3-xk3-xk3-xk3-xf4Kxf4Gxf4Kxf4Gxf4Kxf4Gxf4Kxf4Gxf4Kxf4Gxa3-xa3"
  + "-xa3-xa3-xa3-xa3-xa3-xa3-xa3-xa3-xf32xf3yxf32xf3yxf32xf3yxf32xf3yxf32xf3yxk3-xk3-xk3-xk3-xk3-x"
  + "k3-xk3-xk3-xk3-xk3-xf4Kxf4Gxf4Kxf4Gxf4Kxf4Gxf4Kxf4Gxf4Kxf4Gxa3-xa3-xa3-xa3-xa3-xa3-xa3-xa3-xa3"
  + "-xa3-xf32xf3yxf32xf3yxf32xf3yxf32xf3yxf32xf3yxk3-xk3-xk3-xk3-xk3-xk3-xk3-xk3-xk3-xk3-x"

test "a box that was misheard opens in twos, at the nearest entry, from a save or a link"
    with test_tabs, Speaker = QuietSpeaker {} {
  set_time_limit(3m)
  tab = open_blank_tab()
  if each(true, false) {
    tab.store(:local, "plank", "\"{stomp_and_box}\"")
    tab.visit("/")
  } else {
    tab.visit("/#{stomp_and_box}")
  }

  expect tab.count(css(".toast")) == 0 and tab.is_visible("120 beats a minute")
  expect tab.texts(css(".score h2, .count")) == ["In twos", "4 taps", "In twos", "8 taps"]
  expect entries_in(tab) == ["beat 1", "beat 1½ of bar 1"] and parts_in(tab) == ["Always", "Answer"]

  tab.set_frame_rate(8)
  start_ms = start_dance(tab)
  wait(7900ms)
  expect beats_of(heard_since(0), :red, start_ms) == "1 2 3 4 5 6 7 8 9 10 11 12 13 14 15 16"
  expect beats_of(heard_since(0), :blue, start_ms) == "9.5 10.5 11.5 12.5 13.5 14.5 15.5 16.5"
}
