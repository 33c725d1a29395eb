import ./geometry { Point }

fn peak(samples: [F32]) -> F64 {
  var highest = 0.0
  for sample in samples { highest = max(highest, F64(sample).abs()) }

  highest
}

// The frequency that dominates once the click is over, from how often the wave rises through zero.
fn hertz(samples: [F32]) -> Int {
  tenth = samples[sample_rate / 20..sample_rate * 3 / 20]
  10 * List.filled_by(tenth.size - 1, i => tenth[i] < 0.0 and tenth[i + 1] >= 0.0).count(it => it)
}

test "a knock is loud without clipping, and has died away by its end" {
  samples = knock(each(:heel, :toe))
  expect 0.4 < peak(samples) < 1.0
  expect peak(samples[samples.size - 500..]) < 0.001
}

test "a heel is low and a toe is high" {
  expect 90 <= hertz(knock(:heel)) <= 200
  expect 570 <= hertz(knock(:toe)) <= 600
}

test "the plank spans an octave from bottom to top, and the speakers from left to right" {
  (bottom_left, top_right) = (Point { x: 0, y: 500, ms: 0 }, Point { x: 800, y: 0, ms: 0 })
  expect pitch_at(bottom_left) == 1.0 and pitch_at(top_right).to_fixed(6) == "2.000000"
  expect pan_at(bottom_left) == -0.6 and pan_at(top_right) == 0.6
}
