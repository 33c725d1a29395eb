import math
import random { Rng }
import ./geometry { longest_mark_ms }
import ./hearing { find_pulse }
import ./plank { Plank }
import ./rhythm { tidy }
import ./helpers/marks { tapped_at }

// `lengths` says how long each gap should be danced, in sixteenths of the first.
data Runs { times: List<Int>, lengths: List<Int> }

// Each run has three gaps or more, which waver or drift by up to a quarter from one to the next.
fn any_runs(count: Int, edit rng: Rng) -> Runs {
  var gaps = List<F64>(), lengths = List<Int>(), length = 16
  for run in 0..count {
    drift = [1.0, 1.05, 0.95, 1.2, 0.84][rng.below(if count == 1 { 5 } else { 3 })]
    waver = if (drift - 1.0).abs() > 0.1 { 0.0 } else { 0.12 }
    var next = List.filled_by(rng.between(3, 12), i => drift.pow(F64(i)))
    for edit gap in next { gap *= 1.0 + waver * rng.float() }

    var scale = F64(rng.between(100, [400, 2500][rng.below(2)]))
    if run > 0 {
      (ratio, slip) = ([0.25, 0.5, 2.0, 4.0][rng.below(4)], 0.9 + 0.2 * rng.float())
      scale = ratio * slip * math.sum_of(gaps[gaps.size - 3..], it => it)
        / math.sum_of(next[..3], it => it)
      length = (F64(length) * ratio).to_int() else panic("it's a whole number")
    }

    gaps += next.map(it => it * scale)
    lengths += List.filled(next.size, length)
  }

  var times: List<Int> = [0]
  for i, gap in gaps { times.push(times[i] + gap.to_int_clamped(0, 1_000_000)) }

  Runs { times, lengths }
}

test "steady runs fall in twos with every tap, and the dance keeps their doublings" (seed: u32) {
  var rng = random.new(seed)
  Runs { times, lengths } = any_runs(each(1..=3), edit rng)
  is_too_quick = List.filled_by(lengths.size, i => times[i + 1] - times[i]).any(gap => gap < 30)
  if is_too_quick or times[times.size - 1] > longest_mark_ms { return }

  var plank = Plank()
  plank.add(tapped_at(times))
  rhythm = plank.scribbles[0].rhythm
  expect rhythm.meter == :twos and rhythm.notes.size == times.size
  for i, length in lengths {
    expect 16 * (rhythm.notes[i + 1].step - rhythm.notes[i].step) == length * rhythm.notes[1].step
  }
}

// Taps that are each run's gap apart, for so many gaps.
fn times_of(runs: [(Int, Int)]) -> List<Elapsed> {
  var times: List<Elapsed> = [0]
  for (count, gap_ms) in runs {
    for _ in 0..count { times.push(times[times.size - 1] + gap_ms) }
  }

  times
}

test "about twice is from 1.6 to 2.5 times, and about four times is from 3.4 to 5" {
  slow_ms = [140, 141, 159, 160, 250, 251, 339, 340, 500, 501]
  expected: List<Int?> = [1, none, none, 2, 2, none, none, 4, 4, none]
  expect slow_ms.map(ms => lengths(times_of([(3, ms), (3, 100)])).map(it => it[0])) == expected
  expect slow_ms.map(ms => lengths(times_of([(3, 100), (3, ms)])).map(it => it[5])) == expected
}

test "a run needs three gaps" {
  expect lengths(times_of([(3, 400), (3, 200), (3, 800)])) == [2, 2, 2, 1, 1, 1, 4, 4, 4]
  expect lengths(times_of([(2, 400), (3, 200)])) is none
  expect lengths(times_of([(3, 400), (2, 200)])) is none
  expect lengths(times_of([(3, 400), (2, 200), (3, 400)])) is none
}

test "a run that slows may double either its last pace or its average one" {
  slowing = List.filled_by(7, i => (1, 200 + 50 * i))
  expect lengths(times_of(slowing + [(3, each(225, 165))])) == List.filled(7, 2) + [1, 1, 1]
}

test "a hand that halves its gap and drifts back, again and again, keeps every tap in twos" {
  tooth: List<(Int, Int)> = [(3, 20), (1, 25), (1, 31), (1, 38), (3, 40)]
  times = times_of(List.filled(40, tooth).flat_map(it => it))
  rhythm = tidy(find_pulse(tapped_at(times.map(it => Int(it)))).positions)
  expect rhythm.meter == :twos and rhythm.notes.size == times.size
}
