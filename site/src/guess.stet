// Follows one pulse through a mark's taps, before anything is known about twos or threes.
//
// A hand speeds up and slows down, so the pulse follows it, as an accompanist would. That's only a
// guess if the pace changes much. Old jigs rely on its answers, so read old_jigs.stet before you
// change them.
import ./geometry { Elapsed }
import ./mark { Mark }
import ./pulse {
  Period, Position, Pulse, furthest_position, least_gap, pulse_parts, quickest_pulse_ms,
  slowest_pulse_ms,
}
import ./triangle { is_triangle }

// A single tap has no pace of its own.
const lone_tap_pulse_ms = 500

// When each pulse came, and by what percentage of its length the average one missed its due time.
data Following { period_ms: Period, times: List<Int>, unsteadiness: Int }

spec fn are_in_order(values: [Int]) -> Bool {
  every later in 0..values.size {
    every earlier in 0..later { values[earlier] <= values[later] }
  }
}

// The pulses start on the first tap and outlast them all. However they follow the hand, each lasts
// from about half the period to under twice it.
spec fn Following.covers(self, taps: [Int]) -> Bool {
  taps.size > 0
    and 1 < @times.size <= furthest_position / pulse_parts
    and are_in_order(@times)
    and @times[0] == taps[0]
    and taps[taps.size - 1] < @times[@times.size - 1]
    and every i in 1..@times.size {
      @period_ms / 2 - 1 <= @times[i] - @times[i - 1] <= @period_ms * 15 / 8
    }
}

pub fn guess_pulse(mark: Mark) -> Pulse {
  require mark.taps.size > 0
  claim never panics
  claim terminates
  claim result.positions.size == mark.taps.size
  claim result.positions.first() == 0 and result.positions == result.positions.sorted()
  claim result.keeps_apart(mark.taps.map(tap => tap.ms))

  times: List<Elapsed> = mark.taps.map(tap => tap.ms)
  best = steadiest_following(times, strokes_in_a_cycle(mark))
  prove are_in_order(times)
  prove every ms in times { best.times[0] <= ms < best.times[best.times.size - 1] }
  positions: List<Position> = times.map(ms => position_of(ms, best.times))
  prove every i in 0..times.size { lies_at(times[i], best.times, positions[i]) }

  guessed = Pulse { period_ms: best.period_ms, positions }
  prove every later in 0..times.size {
    every earlier in 0..later { guessed.keeps_pair_apart(times, earlier, later) }
  } by {
    later_lies_further(
      best.times,
      best.period_ms,
      times[earlier],
      guessed.positions[earlier],
      times[later],
      guessed.positions[later],
    )
  }

  guessed
}

// The pulse is usually the time that the pen takes to come round again. In a figure such as "long,
// short, short" it's the long stroke, so that's used if it keeps much better time.
fn steadiest_following(times: [Elapsed], cycle: Int) -> Following {
  require times.size > 0 and times[0] <= times[times.size - 1] and 2 <= cycle <= 3
  claim result.covers(times)

  if times.size == 1 { return follow(times, lone_tap_pulse_ms) }

  gaps = spans(times, 1)
  if times.size <= cycle { return follow(times, gaps[0] * cycle) }

  cycles = spans(times, cycle)
  by_cycle = follow(times, cycles[cycles.size / 2])
  by_long_stroke = follow(times, gaps[gaps.size * 4 / 5])
  if by_long_stroke.unsteadiness * 2 + 4 < by_cycle.unsteadiness {
    by_long_stroke
  } else {
    by_cycle
  }
}

// How long each run of this many strokes took, from the quickest to the slowest.
fn spans(times: [Elapsed], strokes: Int) -> List<Int> {
  List.filled_by(times.size - strokes, i => times[i + strokes] - times[i]).sorted()
}

// A triangle comes round again after three strokes. Anything else is heard as a zigzag, in pairs.
fn strokes_in_a_cycle(mark: Mark) -> Int {
  if is_triangle(mark) { 3 } else { 2 }
}

// Counts pulses from the first tap until after the last. A pulse lands on a tap that's within a
// quarter of a period of when it's due, and the period then leans toward what the hand did.
fn follow(taps: [Elapsed], guess_ms: Int) -> Following {
  require taps.size > 0 and taps[0] <= taps[taps.size - 1]
  claim result.covers(taps) and 0 <= result.unsteadiness <= 50

  period_ms = guess_ms.clamp(quickest_pulse_ms, slowest_pulse_ms)
  last_tap = taps[taps.size - 1]
  var times: List<Int> = [taps[0]]
  var latest = taps[0], period: Int = period_ms, missed_by = 0, judged = 0
  while latest <= last_tap {
    invariant times.size > 0 and times[0] == taps[0] and times[times.size - 1] == latest
    invariant 0 <= judged < times.size and 0 <= missed_by <= 50 * judged
    invariant (quickest_pulse_ms / 2 - 1) * (times.size - 1) <= latest <= last_tap + 2 * period_ms
    invariant period_ms * 2 / 3 <= period <= period_ms * 3 / 2

    due = latest + period
    reach = period / 4
    nearest = taps.min_by(ms => (ms - due).abs()) else panic("there's a tap")
    miss = (nearest - due).abs()
    if due - reach <= last_tap {
      missed_by += min(miss, 2 * reach) * 100 / period
      judged += 1
    }

    landed = if miss <= reach { nearest } else { due }
    period = ((2 * period + landed - latest) / 3).clamp(period_ms * 2 / 3, period_ms * 3 / 2)
    latest = landed
    times.push(landed)
  }

  Following { period_ms, times, unsteadiness: missed_by / max(judged, 1) }
}

fn position_of(ms: Elapsed, pulses: [Int]) -> Position {
  proved require 1 < pulses.size <= furthest_position / pulse_parts and are_in_order(pulses)
  proved require 0 <= pulses[0] <= ms < pulses[pulses.size - 1]
  claim never panics
  claim lies_at(ms, pulses, result)

  index = pulses.partition_point(time => time <= ms) - 1
  (from, to) = (pulses[index], pulses[index + 1])
  index * pulse_parts + (ms - from) * pulse_parts / (to - from)
}

// Whether a position names the pulse in which this moment falls, and the share of it that has gone.
spec fn lies_at(ms: Int, pulses: [Int], position: Int) -> Bool {
  index = position / pulse_parts
  0 <= index < pulses.size - 1
    and pulses[index] <= ms < pulses[index + 1]
    and position % pulse_parts
      == (ms - pulses[index]) * pulse_parts / (pulses[index + 1] - pulses[index])
}

proof fn later_lies_further(
  pulses: [Int],
  period_ms: Period,
  earlier_ms: Int,
  earlier: Position,
  later_ms: Int,
  later: Position,
) {
  require are_in_order(pulses) and earlier_ms <= later_ms
  require lies_at(earlier_ms, pulses, earlier) and lies_at(later_ms, pulses, later)
  require every i in 1..pulses.size { pulses[i] - pulses[i - 1] <= period_ms * 15 / 8 }
  claim later - earlier >= least_gap(later_ms - earlier_ms, period_ms)

  // The two moments may share a pulse, or lie either side of the end of one.
  longest = period_ms * 15 / 8
  (first, second) = (earlier / pulse_parts, later / pulse_parts)
  (first_length, second_length) =
    (pulses[first + 1] - pulses[first], pulses[second + 1] - pulses[second])
  (first_part, second_part) = (earlier % pulse_parts, later % pulse_parts)
  prove first_part * first_length <= (earlier_ms - pulses[first]) * pulse_parts
  prove (second_part + 1) * second_length > (later_ms - pulses[second]) * pulse_parts
  if first == second {
    // Within one pulse, the parts between them cover the time between them.
    prove (second_part + 1 - first_part) * first_length > (later_ms - earlier_ms) * pulse_parts
  } else if first + 1 == second {
    prove (pulse_parts - first_part) * longest >= (pulses[second] - earlier_ms) * pulse_parts
  }
}
