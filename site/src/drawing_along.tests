import test_tabs { BrowserTab, css, open_tab, wait }
import ./speaker { Speaker }
import ./helpers/gestures { the_plank }
import ./helpers/listening { QuietSpeaker, beats_of, heard_since, record_dance, start_dance }
import ./helpers/marks { Hand, by_turns, reports }
import ./helpers/tabs { entries_in, open_stomp_at_120, parts_in, press, share_jig }

with test_tabs, Speaker = QuietSpeaker {}

// A tab in which Stomp is dancing, and a pen to draw along with it.
// The page's clock stands at `now_ms` after the dance's first beat, which was due at `start_ms`.
type Session { tab: BrowserTab, start_ms: F64, now_ms: Int, pen_x: F64 = 400.0 }

// At eight frames a second, the first beat is cued 175 ms before it's due.
fn start_session() -> Session {
  tab = open_stomp_at_120()
  Session { tab, start_ms: start_dance(tab), now_ms: -175 }
}

fn Session.wait_until(edit self, ms: Int) {
  wait(Duration.from_ms(ms - @now_ms))
  @now_ms = ms
}

fn Session.move_pen(edit self, by: Int) {
  @pen_x += F64(by)
  @tab.point_at(the_plank(), @pen_x, 100.0)
}

fn Session.pen_down(edit self) {
  @move_pen(0)
  @tab.pointer_down()
}

// Ends a stroke of this length at this time, and turns back, which makes a tap.
fn Session.tap(edit self, ms: Int, length: Int) {
  @wait_until(ms)
  @move_pen(length)
  @wait_until(ms + 10)
  @move_pen(if length > 0 { -12 } else { 12 })
}

fn Session.draw_toes(edit self, times: [Int]) {
  @pen_down()
  for i, ms in times { @tap(ms, [50, -50][i % 2]) }
  @tab.pointer_up()
}

// The beats on which the blue scribble is danced, from now until a time.
fn Session.beats_until(edit self, ms: Int) -> Text {
  before = Speaker.play.calls.size
  @wait_until(ms)
  beats_of(heard_since(before), :blue, @start_ms)
}

test "toes between the heels stay between them, after a reload, in a link and without Stomp" {
  set_time_limit(3m)
  var session = start_session()
  tab = session.tab
  session.draw_toes([260, 760, 1260, 1760])
  expect session.beats_until(3900) == "5.5 6.5 7.5 8.5"
  expect entries_in(tab) == ["beat 1", "beat 1½"]

  tab.click("Erase the red scribble")
  expect session.beats_until(5900) == "9.5 10.5 11.5 12.5" and entries_in(tab) == ["beat 1½"]
  tab.click("Undo")
  jig = share_jig(tab)
  tab.reload()
  for opened in [tab, open_tab("/#{jig}", browser: "friend")] {
    opened.set_frame_rate(8)
    expect record_dance(opened).beats(:blue, after: 2s) == "1.5 2.5 3.5 4.5"
    expect entries_in(opened) == ["beat 1", "beat 1½"]
    opened.click("Stop")
  }
}

test "the first tap goes to the nearest half beat, or to the later of two" {
  set_time_limit(3m)
  (first_ms, entry) = each((590, "beat 2"), (625, "beat 2½"), (660, "beat 2½"), (1910, "beat 1"))
  var session = start_session()
  session.draw_toes(List.filled_by(4, i => first_ms + 500 * i))
  expect entries_in(session.tab) == ["beat 1", entry]
}

test "in threes, the first tap goes to the nearest third of a beat" {
  set_time_limit(3m)
  var session = start_session()
  session.draw_toes([660, 993, 1160, 1493, 1660])
  expect session.tab.texts(css(".score h2")) == ["In twos", "In threes"]
  expect entries_in(session.tab) == ["beat 1", "beat 2⅓"]
  expect session.beats_until(3900) == "6.33 7 7.33 8 8.33"
}

test "taps run on into the next bar with the nib at each corner, and wait when the dance starts" {
  set_time_limit(3m)
  var session = start_session()
  tab = session.tab
  session.pen_down()
  for i, length in [200, -50, 50, -200] { session.tap(1500 + 250 * i, length) }
  tab.pointer_up()
  before = Speaker.play.calls.size

  // The frames come 50 ms before each tap, so it takes more of them to meet the taps.
  session.wait_until(3450)
  tab.set_frame_rate(20)
  for i, corner in [600.0, 538.0, 600.0, 388.0] {
    session.wait_until(3500 + 250 * i)
    expect tab.attribute(css("[data-ink=blue] .nib"), "cx")?.to_float()?.round() == corner
  }

  heard = heard_since(before).filter(it => it.0.ink == :blue)
  expect beats_of(heard, :blue, session.start_ms) == "8 8.5 9 9.5"
  expect heard.map(it => it.0.footfall) == [:heel, :toe, :toe, :heel]

  tab.click("Stop")
  tab.set_frame_rate(8)
  expect record_dance(tab).beats(:blue, after: 2500ms) == "4 4.5 5 5.5"
}

test "a phrase of two bars counts from the start of the dance" {
  set_time_limit(3m)
  var session = start_session()
  tab = session.tab
  session.wait_until(6500)
  session.draw_toes(List.filled_by(6, i => 7000 + 500 * i))
  expect entries_in(tab) == ["beat 1", "beat 3 of bar 2"]
  expect session.beats_until(11_000) == "23"
  tab.click("Stop")
  expect tab.texts(css(".bar")) == ["bar 2 of 2"]
  expect record_dance(tab).beats(:blue, after: 6500ms) == "7 8 9 10 11 12"
}

test "two slow toes are danced where they were made" {
  set_time_limit(3m)
  var session = start_session()
  session.draw_toes([500, 1500])
  expect session.beats_until(5900) == "6 8 10 12"
}

test "they enter on beat one if the dance was stopped at any time since the first" {
  set_time_limit(3m)
  (presses_before, presses_between) = each((0, 1), (0, 2), (1, 0), (1, 1))
  var session = start_session()
  tab = session.tab
  for _ in 0..presses_before { tab.press("p") }
  session.pen_down()
  session.tap(500, 50)
  for _ in 0..presses_between { tab.press("p") }
  session.tap(1500, -50)
  tab.pointer_up()
  expect entries_in(tab) == ["beat 1", "beat 1"]
  tab.click("Stop")
  expect record_dance(tab).beats(:blue, after: 3s) == "1 3 5 7"
}

test "small, slow toes that turn on beats 2 and 4 come in on beat 2" {
  set_time_limit(3m)
  var session = start_session()
  points = reports(400, 100, by_turns([(0, 40), (0, -40)], 3, 1000), each(Hand.all), 20)
  for point in points {
    session.wait_until(1500 + point.ms)
    session.tab.point_at(the_plank(), F64(point.x), F64(point.y))
    if point.ms == 0 { session.tab.pointer_down() }
  }

  session.tab.pointer_up()
  expect entries_in(session.tab) == ["beat 1", "beat 2"]
}

test "a first tap in the pause before the first beat enters on beat one" {
  set_time_limit(3m)
  var session = start_session()
  session.draw_toes([-170, 330])
  expect entries_in(session.tab) == ["beat 1", "beat 1"]
}

test "the entry is where the dance was as the pen turned, whatever happens before that's noticed" {
  set_time_limit(3m)
  var session = start_session()
  session.pen_down()
  session.wait_until(590)
  session.move_pen(50)
  session.tab.type("Tempo", "200")

  // By now beat 2½ is nearer.
  session.wait_until(660)
  session.move_pen(-12)
  session.tap(890, -50)
  session.tab.pointer_up()
  expect entries_in(session.tab) == ["beat 1", "beat 2"]
}

test "toes that are drawn along answer from their entry, and still answer after a move" {
  set_time_limit(3m)
  var session = start_session()
  tab = session.tab
  session.draw_toes([500, 1500])
  expect parts_in(tab) == ["Always", "Always"]
  press(tab, "blue", "Answer")
  tab.click("Stop")
  expect record_dance(tab).beats(:blue, after: 8s) == "6 8 14 16"
    and entries_in(tab) == ["beat 1", "beat 2"]
  press(tab, "blue", "Later")
  tab.click("Stop")
  expect record_dance(tab).beats(:blue, after: 8s) == "6.5 8.5 14.5 16.5"
  expect parts_in(tab) == ["Always", "Answer"]
}
