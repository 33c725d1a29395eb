// The plank that's being worked on, and every change that can be made to it.
import extra/undo { History }
import widgets/toasts
import ./bar { Tempo }
import ./eraser
import ./mark { Mark }
import ./plank { Plank, Refusal }
import ./player
import ./scribble { Ink }

pub var plank = Plank()
pub var history = History<Plank>.new(max_steps: 60)

// A slide of the tempo is a single step to undo, however many values it passes through.
var is_sliding_tempo = false

pub fn add(take mark: Mark) {
  var next = @plank
  _ = next.add(mark) catch refusal { return explain(refusal) }
  change_to(next)
  player.play()
}

pub fn erase(ink: Ink) {
  var next = @plank
  next.erase(ink)
  change_to(next)
}

pub fn clear() { change_to(Plank()) }

pub fn set_tempo(tempo: Tempo) {
  if not @is_sliding_tempo { @history.record(@plank) }
  @is_sliding_tempo = true
  @plank.tempo = tempo
}

pub fn undo() {
  var earlier = @plank
  if @history.undo(edit earlier) { show(earlier) }
}

pub fn redo() {
  var later = @plank
  if @history.redo(edit later) { show(later) }
}

fn change_to(take next: Plank) {
  if next == @plank { return }
  @history.record(@plank)
  show(next)
}

// Every change to the scribbles comes through here, so whatever leaves the plank falls silent.
fn show(take next: Plank) {
  gone = @plank.scribbles.filter(it => not next.scribbles.has(it))
  for scribble in gone { player.silence(scribble.ink) }

  @plank = next
  @is_sliding_tempo = false
  eraser.aim_at(none)
  if @plank.scribbles.is_empty() {
    player.stop()
    eraser.put_down()
  }
}

pub fn explain(refusal: Refusal) {
  toasts.show(match refusal {
    :no_taps => "That never turned back, so it has no taps. Try going to and fro."
    :full => "The plank is full. Erase a scribble to make room."
  })
}
