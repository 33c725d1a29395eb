// Draws on the page's plank.
import test_tabs { BrowserTab, css, wait }

pub fn the_plank() -> Text { css("#plank") }

pub type Pointer = mouse | finger

// How the pointer makes each stroke. A prompt one goes halfway at once, so that the turn is noticed
// as promptly as a real hand's is. An even one keeps its speed, through this many moves.
pub type Motion = prompt | even(moves: Int)

// Each move as its wait, and the share of the stroke that has then been made.
fn Motion.moves(self, stroke_ms: Int) -> List<(Int, F64)> {
  match self {
    :prompt => [(0, 0.5), (stroke_ms, 1.0)]
    :even(moves) => List.filled_by(moves, i => (stroke_ms / moves, F64(i + 1) / F64(moves)))
  }
}

// Puts the pen down at (x, y), and then makes each stroke, which is given as (dx, dy, ms).
pub fn start_scribble(
  tab: BrowserTab,
  x: Int,
  y: Int,
  strokes: [(Int, Int, Int)],
  motion: Motion = :prompt,
  pointer: Pointer = :mouse,
) {
  var across = F64(x), down = F64(y)
  if pointer == :finger {
    tab.finger_down(the_plank(), across, down)
  } else {
    tab.point_at(the_plank(), across, down)
    tab.pointer_down()
  }

  for (dx, dy, ms) in strokes {
    for (wait_ms, share) in motion.moves(ms) {
      if wait_ms > 0 { wait(Duration.from_ms(wait_ms)) }
      (to_x, to_y) = (across + F64(dx) * share, down + F64(dy) * share)
      match pointer {
        :mouse => tab.point_at(the_plank(), to_x, to_y)
        :finger => tab.finger_move(the_plank(), to_x, to_y)
      }
    }

    across += F64(dx)
    down += F64(dy)
  }
}

// The same, and then lifts the pen.
pub fn scribble(
  tab: BrowserTab,
  x: Int,
  y: Int,
  strokes: [(Int, Int, Int)],
  motion: Motion = :prompt,
  pointer: Pointer = :mouse,
) {
  start_scribble(tab, x, y, strokes, motion: motion, pointer: pointer)
  if pointer == :finger { tab.finger_up() } else { tab.pointer_up() }
}

// Heel, toe, toe, heel, 250 ms apart, which is twos at 120 beats a minute.
pub fn scribble_twos(tab: BrowserTab) {
  scribble(tab, 100, 100, [
    (200, 0, 250), (-60, 10, 250), (60, 10, 250), (-200, 10, 250), (100, 10, 250),
  ])
}

// Five toe taps, 400 and 200 ms apart by turns, which is threes at 100 beats a minute.
pub fn scribble_threes(tab: BrowserTab) {
  scribble(tab, 500, 300, [
    (10, 80, 200), (10, -80, 400), (10, 80, 200), (10, -80, 400), (10, 80, 200), (10, -80, 200),
  ])
}
