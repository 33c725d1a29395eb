// Dragging a card's dots moves its entry. That's seen and heard at once, but the studio only learns
// of it at the release, so a whole drag is one change, or none.
import ./plank { Plank }
import ./scribble { Ink, Scribble }
import ./studio

// `from_x` and `place_width` are in the window's pixels.
data Grip { pointer: Int, ink: Ink, from_x: F64, place_width: F64, places: Int = 0 }

var current: Grip? = none

// The plank as it would be if the dots were let go now. This is the one that's drawn and danced.
pub live plank = if @current is some(grip) {
  dragged(studio.jigs.shown, grip)
} else {
  studio.jigs.shown
}

fn dragged(take plank: Plank, grip: Grip) -> Plank {
  plank.move(grip.ink, :by_places(grip.places))
  plank
}

// `tick_pixels` is how wide a tick is on the screen.
pub fn press(event: PointerEvent, scribble: Scribble, tick_pixels: F64) {
  if event.button != 0 { return }

  // A second finger is ignored, but a drag whose end was never heard mustn't block the next.
  release(event)
  if @current is not none { return }
  @current = Grip {
    pointer: event.id,
    ink: scribble.ink,
    from_x: event.client_x,
    place_width: tick_pixels * F64(scribble.place_ticks()),
  }
}

pub fn move(event: PointerEvent) {
  grip = @current else return
  if event.id != grip.pointer { return }
  places = ((event.client_x - grip.from_x) / grip.place_width + 0.5).floor().to_int() else return
  if places != grip.places { @current = Grip { ..grip, places } }
}

pub fn release(event: PointerEvent) {
  if @current?.pointer != event.id { return }
  grip = @current.take() else return
  studio.perform(:move(grip.ink, :by_places(grip.places)))
}

// The browser has taken the pointer away, as it does when a finger scrolls the page.
pub fn interrupt(event: PointerEvent) {
  if @current?.pointer == event.id { abandon() }
}

pub fn abandon() { @current = none }
