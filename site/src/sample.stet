// Scribbles to borrow. Each goes through just the same tidying as one that's drawn by hand.
import math { pi }
import random
import ./geometry { Point }
import ./mark { Mark }

pub table Sample | title: Str  | advice: Str {
  stomp          | "Stomp"     | "Long, slow strokes are heel stamps."
  skip           | "Skip"      | "Slow out and quick back falls in threes."
  shading        | "Shading"   | "Even strokes fall in twos."
  triangles      | "Triangles" | "Three corners to a beat make a roll."
}

// The pen moves by this much, and takes this long.
data Stroke { across: F64, down: F64, ms: F64 }

const moves_in_a_stroke = 12

pub fn Sample.mark(self) -> Mark {
  match self {
    :stomp => draw(45.0, 220.0, 5, stomp_stroke)
    :skip => draw(285.0, 455.0, 17, skip_stroke)
    :shading => draw(90.0, 50.0, 9, shading_stroke)
    :triangles => draw(440.0, 135.0, 10, triangle_stroke)
  }
}

fn stomp_stroke(index: Int) -> Stroke {
  Stroke { across: 38.0, down: to_and_fro(index, 205.0), ms: 500.0 }
}

// It climbs the plank for one bar and comes down for the next, which makes a tune.
fn skip_stroke(index: Int) -> Stroke {
  climb = if index < 9 { -22.0 } else { 20.0 }
  if index % 2 == 0 {
    Stroke { across: 4.0, down: climb - 72.0, ms: 167.0 }
  } else {
    Stroke { across: 52.0, down: climb + 72.0, ms: 333.0 }
  }
}

fn shading_stroke(index: Int) -> Stroke {
  Stroke { across: 16.0 + to_and_fro(index, 56.0 + 9.0 * F64(index)), down: 13.0, ms: 250.0 }
}

fn triangle_stroke(index: Int) -> Stroke {
  angle = (2.0 * F64(index) - 1.0) * pi / 3.0
  Stroke { across: 24.0 + 84.0 * angle.cos(), down: 84.0 * angle.sin() - 2.0, ms: 167.0 }
}

fn to_and_fro(index: Int, length: F64) -> F64 {
  if index % 2 == 0 { length } else { -length }
}

// Draws as a hand would, which bows each stroke a little and is never quite on time.
fn draw(start_x: F64, start_y: F64, count: Int, stroke_at: fn(Int) -> Stroke) -> Mark {
  var wobble = random.new(count), x = start_x, y = start_y, due_ms = 0.0, ms = 0.0
  var mark = Mark(Point.near(x, y, ms))
  for i in 0..count {
    Stroke { across, down, ms: length_ms } = stroke_at(i)
    due_ms += length_ms
    end_ms = due_ms + 24.0 * (wobble.float() - 0.5)
    for move in 1..=moves_in_a_stroke {
      share = F64(move) / F64(moves_in_a_stroke)
      bow = 0.05 * (pi * share).sin()
      mark.extend(
        Point.near(
          x + across * share + down * bow,
          y + down * share - across * bow,
          ms + (end_ms - ms) * share,
        )
      )
    }

    x += across
    y += down
    ms = end_ms
  }

  mark
}
