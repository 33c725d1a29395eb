// Turns a pointer's gesture on the plank into a mark.
import browser
import widgets/toasts
import ./geometry { Point, longest_mark_ms, plank_width }
import ./mark { Mark }
import ./player
import ./scribble
import ./speaker { Speaker }
import ./studio
import ./thinning

// That's a point for each millisecond. A full plank of such scribbles still fits in the browser's
// storage, and in the address, where a friend's jig is kept.
const most_drawn_points = 12_000

// `first_tick` is where the dance was at the first tap, or 0 if the mark isn't drawn along with it.
data Gesture { pointer: Int, started_ms: F64, mark: Mark, first_tick: Size = 0 }

var current: Gesture? = none

// The mark that's being drawn.
pub live wet_mark = @current?.mark

// Where an event happened, which may be off the plank.
pub fn point_of(event: PointerEvent, elapsed_ms: F64 = 0.0) -> Point {
  scale = F64(plank_width) / event.width
  Point.near(event.x * scale, event.y * scale, elapsed_ms)
}

pub fn press(event: PointerEvent) {
  if event.button != 0 { return }
  if @current is some(gesture) {
    // A second finger is ignored, but a gesture whose end was never heard mustn't block the pen.
    if event.id != gesture.pointer and not is_too_long(gesture, event) { return }
    finish()
  }

  if studio.jigs.shown.free_ink() is none { return studio.explain(:full) }
  Speaker.wake()
  @current = Gesture {
    pointer: event.id,
    started_ms: event.time_stamp,
    mark: Mark(point_of(event)),
  }
}

pub fn move(event: PointerEvent) {
  if @current?.pointer != event.id { return }
  for report in reports_before(event) { follow(report) }
  follow(event)
}

// A page gets one move a frame, so a busy one finds most of the pointer's reports inside its moves.
// This gives those that came before the move itself, with at most one for each millisecond.
fn reports_before(event: PointerEvent) -> List<PointerEvent> {
  native = browser.event_of(event.handle)?.as<browser.PointerEvent>() else return []
  if not native.supports("getCoalescedEvents") { return [] }

  held = native.get_coalesced_events()
  var reports = List<PointerEvent>()
  for i in 1..held.size {
    report = held[i - 1]
    if report.time_stamp.floor() == held[i].time_stamp.floor() { continue }
    reports.push(PointerEvent {
      ..event,
      x: event.x + report.client_x - event.client_x,
      y: event.y + report.client_y - event.client_y,
      time_stamp: report.time_stamp,
    })
  }

  reports
}

fn follow(event: PointerEvent) {
  edit gesture = @current else return
  if is_too_long(gesture, event) {
    toasts.show("A scribble lasts {longest_mark_ms / 1000} seconds at most, so that one ends here.")
    return finish()
  }

  if gesture.mark.points.size >= most_drawn_points {
    toasts.show(
      "A scribble has {most_drawn_points.with_commas()} points at most, so that one ends here."
    )
    return finish()
  }

  point = point_of(event, elapsed_ms: event.time_stamp - gesture.started_ms)
  if gesture.mark.extend(point) is some(tap) {
    if gesture.mark.taps.size == 1 {
      gesture.first_tick = player.tick_at(gesture.started_ms + F64(tap.ms))
    }

    // Redo or another tab may have changed the plank since the pen went down, or even filled it.
    ink = studio.jigs.shown.free_ink() else return
    player.strike_now(
      scribble.hit_of(gesture.mark, gesture.mark.taps.size - 1, ink),
      event.time_stamp,
    )
  }
}

pub fn lift(event: PointerEvent) {
  if @current?.pointer != event.id { return }

  // A browser only lets a touch start sound once the finger has lifted.
  Speaker.wake()
  finish()
}

// The browser has taken the pointer away, as it does when it finds that a touch was a palm.
pub fn interrupt(event: PointerEvent) {
  if @current?.pointer == event.id { abandon() }
}

pub fn abandon() { @current = none }

// The dance has stopped, so the mark that's being drawn will enter on beat one.
pub fn lose_the_beat() {
  if edit @current is some(gesture) { gesture.first_tick = 0 }
}

// Puts the mark that's being drawn, if there is one, on the plank.
pub fn finish() {
  gesture = @current.take() else return
  studio.perform(:add(thinning.thinned(gesture.mark), gesture.first_tick))
}

fn is_too_long(gesture: Gesture, event: PointerEvent) -> Bool {
  event.time_stamp - gesture.started_ms > F64(longest_mark_ms)
}
