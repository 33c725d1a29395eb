// Draws on the page's plank.
import test_tabs { BrowserTab, css, wait }

pub fn the_plank() -> Text { css("#plank") }

// Puts the pen down at (x, y), and then makes each stroke, which is given as (dx, dy, ms). The
// stroke begins with a short move, so that the turn is noticed as promptly as a real hand's is.
pub fn start_scribble(tab: BrowserTab, x: Int, y: Int, strokes: [(Int, Int, Int)]) {
  var across = F64(x), down = F64(y)
  tab.point_at(the_plank(), across, down)
  tab.pointer_down()
  for (dx, dy, ms) in strokes {
    tab.point_at(the_plank(), across + F64(dx) / 2.0, down + F64(dy) / 2.0)
    wait(Duration.from_ms(ms))
    across += F64(dx)
    down += F64(dy)
    tab.point_at(the_plank(), across, down)
  }
}

pub fn scribble(tab: BrowserTab, x: Int, y: Int, strokes: [(Int, Int, Int)]) {
  start_scribble(tab, x, y, strokes)
  tab.pointer_up()
}

// Heel, toe, toe, heel, 250 ms apart, which is twos at 120 beats a minute.
pub fn scribble_twos(tab: BrowserTab) {
  scribble(tab, 100, 100, [
    (200, 0, 250), (-60, 10, 250), (60, 10, 250), (-200, 10, 250), (100, 10, 250),
  ])
}

// Five toe taps, 400 and 200 ms apart by turns, which is threes at 100 beats a minute.
pub fn scribble_threes(tab: BrowserTab) {
  scribble(tab, 500, 300, [
    (10, 80, 200), (10, -80, 400), (10, 80, 200), (10, -80, 400), (10, 80, 200), (10, -80, 200),
  ])
}
