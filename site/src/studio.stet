// The plank that's being worked on, and every change that can be made to it.
import widgets/toasts
import ./bar { Tempo }
import ./mark { Mark }
import ./plank { Plank, Refusal }
import ./player

pub var plank = Plank()

pub fn add(take mark: Mark) {
  _ = @plank.add(mark) catch refusal { return explain(refusal) }
  player.play()
}

pub fn set_tempo(tempo: Tempo) { @plank.tempo = tempo }

pub fn explain(refusal: Refusal) {
  toasts.show(match refusal {
    :no_taps => "That never turned back, so it has no taps. Try going to and fro."
    :full => "The plank is full. Erase a scribble to make room."
  })
}
