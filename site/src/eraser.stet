// The eraser takes off one whole scribble at a press.
import ./pen
import ./scribble { Ink }
import ./studio

pub var is_held = false

// The scribble that a press would erase, either on the plank or by its card's button.
pub var target: Ink? = none

pub fn pick_up() {
  pen.finish()
  @is_held = not studio.jigs.shown.scribbles.is_empty()
}

pub fn put_down() {
  @is_held = false
  @target = none
}

pub fn toggle() {
  if @is_held { put_down() } else { pick_up() }
}

pub fn aim_at(ink: Ink?) { @target = ink }

pub fn hover(event: PointerEvent) {
  @target = studio.jigs.shown.ink_near(pen.point_of(event).spot())
}

pub fn press(event: PointerEvent) {
  if event.button != 0 { return }
  if studio.jigs.shown.ink_near(pen.point_of(event).spot()) is some(ink) {
    studio.perform(:erase(ink))
  }
}
