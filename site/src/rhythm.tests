import random
import ./geometry { longest_mark_ms }
import ./hearing { find_pulse }
import ./helpers/marks { tapped_at }

fn steps(rhythm: Rhythm) -> List<Int> { rhythm.notes.map(note => note.step) }

test "taps near the halves fall in twos" {
  rhythm = tidy([0, 320, 600, 870, 1200])
  expect rhythm.meter == :twos and steps(rhythm) == [0, 1, 2, 3, 4]
  expect total_nudge(rhythm.positions, :twos) == 20 + 30
  expect total_nudge(rhythm.positions, :threes) == 80 + 70
  expect rhythm.average_nudge(:threes) == 5.0
}

test "taps near the thirds fall in threes" {
  rhythm = tidy([0, 380, 600, 1010, 1200])
  expect rhythm.meter == :threes and steps(rhythm) == [0, 2, 3, 5, 6]
}

test "a tie goes to twos" {
  expect tidy([0, 350]).meter == :twos
  expect tidy([0, 351]).meter == :threes
  expect tidy([0, 600, 1200]).meter == :twos
}

test "of two taps on one step, the first is kept" {
  expect tidy([0, 290, 310, 600]).notes.map(note => note.tap) == [0, 1, 3]
}

test "no taps make no notes" { expect tidy([]).notes.is_empty() }

// Tries every step there is, where the code rounds.
fn least_movement(positions: [Position], spacing: Int) -> Int {
  positions.sum(it => List.filled_by(400, step => (it - step * spacing).abs()).min() else 0)
}

test "neither meter could have moved the taps less" (drawn: List<u16>) {
  positions: List<Position> = drawn.sorted().map(it => Int(it))
  rhythm = tidy(positions)
  least = min(least_movement(positions, 300), least_movement(positions, 200))
  expect total_nudge(positions, rhythm.meter) == least
}

// Sixteen taps, from a hand that's up to 25 ms out on each stroke and speeds up as it goes.
fn by_a_shaky_hand(gaps: [Int], seed: Int) -> Rhythm {
  var rng = random.new(seed), times: List<Int> = [100]
  for i in 1..16 {
    gap = gaps[i % gaps.size] * (100 - i) / 100
    times.push(times[i - 1] + gap + rng.between(-25, 25))
  }

  tidy(find_pulse(tapped_at(times)).positions)
}

test "a shaky hand is still heard as it meant" {
  seed = each(0..40)
  even = by_a_shaky_hand([220], seed)
  expect even.meter == :twos and steps(even) == List.filled_by(16, i => i)

  lopsided = by_a_shaky_hand([170, 340], seed)
  expect lopsided.meter == :threes
  expect steps(lopsided) == List.filled_by(16, i => i / 2 * 3 + i % 2 * 2)
}

test "even shading of any length and speed falls in twos" {
  set_time_limit(3m)
  for gap_ms in 1..=longest_mark_ms {
    for taps in 1..=min(longest_mark_ms / gap_ms + 1, 400) {
      meter = tidy(find_pulse(tapped_at(List.filled_by(taps, i => i * gap_ms))).positions).meter
      expect "{taps} taps, {gap_ms} ms apart: {meter.name}"
        == "{taps} taps, {gap_ms} ms apart: twos"
    }
  }
}
