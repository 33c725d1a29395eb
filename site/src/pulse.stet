// Finds the pulse in a mark's taps, before anything is known about twos or threes.
//
// A hand speeds up and slows down, so the pulse follows it, as an accompanist would. Each tap is
// then given a position, which says how far it lies through the pulses that were followed.
import ./geometry { Elapsed, longest_mark_ms }
import ./mark { Mark }
import ./rhythm { choose_meter, nearest_step }
import ./steady
import ./triangle { is_triangle }

// A pulse has this many parts, which both two and three divide.
pub const pulse_parts = 600

const quickest_pulse_ms = 80
const slowest_pulse_ms = 2400

// A single tap has no pace of its own.
const lone_tap_pulse_ms = 500

const half_pulse = pulse_parts / 2

// The longest mark would reach this far if it took a step in twos at every millisecond.
const furthest_position = longest_mark_ms * half_pulse

pub type Period = Int where quickest_pulse_ms <= it <= slowest_pulse_ms
pub type Position = Int where 0 <= it <= furthest_position

// There's a position for each tap, and the first is 0.
pub data Pulse { period_ms: Period, positions: List<Position> }

// When each pulse came, and by what percentage of its length the average one missed its due time.
data Following { period_ms: Period, times: List<Int>, unsteadiness: Int }

pub spec fn least_gap(gap_ms: Int, period_ms: Period) -> Int {
  if gap_ms >= period_ms { pulse_parts / 2 } else { 0 }
}

spec fn are_in_order(values: [Int]) -> Bool {
  every later in 0..values.size {
    every earlier in 0..later { values[earlier] <= values[later] }
  }
}

// The pulses start on the first tap and outlast them all. However they follow the hand, each lasts
// from about half the period to under twice it.
spec fn Following.covers(self, taps: [Int]) -> Bool {
  taps.size > 0
    and 1 < @times.size <= furthest_position / pulse_parts
    and are_in_order(@times)
    and @times[0] == taps[0]
    and taps[taps.size - 1] < @times[@times.size - 1]
    and every i in 1..@times.size {
      @period_ms / 2 - 1 <= @times[i] - @times[i - 1] <= @period_ms * 15 / 8
    }
}

pub fn find(mark: Mark) -> Pulse {
  require mark.taps.size > 0
  claim never panics
  claim terminates
  claim result.positions.size == mark.taps.size

  // The taps stay in the order that they were drawn.
  claim result.positions.first() == 0 and result.positions == result.positions.sorted()

  // Nor are they squeezed together. Two that are a period apart are at least half a pulse apart.
  claim every later in 0..mark.taps.size {
    every earlier in 0..later {
      result.positions[later] - result.positions[earlier]
        >= least_gap(mark.taps[later].ms - mark.taps[earlier].ms, result.period_ms)
    }
  }

  // Steady runs fall in twos, and each tap has a step to itself, unless they go round in triangles.
  claim if steady.are_steady_runs(mark.taps.map(tap => tap.ms)) and not is_triangle(mark) {
    choose_meter(result.positions) == :twos and every i in 1..mark.taps.size {
      nearest_step(result.positions[i - 1], :twos) < nearest_step(result.positions[i], :twos)
    }
  }

  guessed = guess(mark)
  if mark.taps.size == 1 or is_triangle(mark) { return guessed }

  times: List<Elapsed> = mark.taps.map(tap => tap.ms)
  lengths = steady.lengths(times) else return guessed
  if is_in_step(guessed.positions, lengths) { guessed } else { spaced(times, lengths) }
}

// Whether these positions are danced in twos, with gaps in proportion to the lengths.
fn is_in_step(positions: [Position], lengths: [Int]) -> Bool {
  require positions.size == lengths.size + 1 and lengths.size > 0
  claim if result {
    choose_meter(positions) == :twos and every i in 1..positions.size {
      nearest_step(positions[i - 1], :twos) < nearest_step(positions[i], :twos)
    }
  }

  gaps = List.filled_by(
    lengths.size,
    i => nearest_step(positions[i + 1], :twos) - nearest_step(positions[i], :twos),
  )

  for i, gap in gaps {
    if gap <= 0 or gap * lengths[0] != gaps[0] * lengths[i] { return false }
  }

  choose_meter(positions) == :twos
}

// Sets each tap exactly on a step in twos. A pulse is two gaps of the quickest run, unless they're
// so slow that each takes several half pulses.
fn spaced(times: [Elapsed], lengths: [Int]) -> Pulse {
  proved require times.size == lengths.size + 1 and lengths.size > 0
  proved require every i, length in lengths { 1 <= length <= times[i + 1] - times[i] }
  claim never panics
  claim result.positions.size == times.size and result.positions.first() == 0
  claim every position in result.positions { position % half_pulse == 0 }
  claim every later in 0..times.size {
    every earlier in 0..later {
      result.positions[later] - result.positions[earlier] >= half_pulse
    }
  }

  var steps: List<Int> = [0]
  for i, length in lengths {
    invariant steps.size == i + 1 and steps[0] == 0 and i <= steps[i] <= times[i] - times[0]
    invariant every later in 0..steps.size {
      every earlier in 0..later { steps[earlier] < steps[later] }
    }

    steps.push(steps[i] + length)
  }

  pair_ms = 2 * (times[lengths.size] - times[0]) / steps[lengths.size]
  period_ms = pair_ms.clamp(quickest_pulse_ms, slowest_pulse_ms)
  halves = max(1, (pair_ms + period_ms / 2) / period_ms)
  Pulse { period_ms, positions: steps.map(step => step * halves * half_pulse) }
}

// Follows one pulse through all the taps, which is only a guess if the pace changes much.
// Old jigs rely on its answers, so read old_jigs.stet before you change them.
pub fn guess(mark: Mark) -> Pulse {
  require mark.taps.size > 0
  claim never panics
  claim terminates
  claim result.positions.size == mark.taps.size
  claim result.positions.first() == 0 and result.positions == result.positions.sorted()
  claim every later in 0..mark.taps.size {
    every earlier in 0..later {
      result.positions[later] - result.positions[earlier]
        >= least_gap(mark.taps[later].ms - mark.taps[earlier].ms, result.period_ms)
    }
  }

  times: List<Elapsed> = mark.taps.map(tap => tap.ms)
  best = steadiest_following(times, strokes_in_a_cycle(mark))
  prove are_in_order(times)
  prove every ms in times { best.times[0] <= ms < best.times[best.times.size - 1] }
  positions: List<Position> = times.map(ms => position_of(ms, best.times))
  prove every i in 0..times.size { lies_at(times[i], best.times, positions[i]) }
  prove every later in 0..times.size {
    every earlier in 0..later {
      positions[later] - positions[earlier]
        >= least_gap(times[later] - times[earlier], best.period_ms)
    }
  } by {
    later_lies_further(
      best.times,
      best.period_ms,
      times[earlier],
      positions[earlier],
      times[later],
      positions[later],
    )
  }

  Pulse { period_ms: best.period_ms, positions }
}

// A figure that isn't a triangle has the same pulse as any other whose taps come at the same times,
// such as a zigzag.
pub proof fn only_a_triangle_is_heard_by_its_shape(figure: Mark, other: Mark) {
  require figure.taps.size > 0 and not is_triangle(figure) and not is_triangle(other)
  require figure.taps.map(tap => tap.ms) == other.taps.map(tap => tap.ms)
  claim find(figure) == find(other)
}

// The pulse is usually the time that the pen takes to come round again. In a figure such as "long,
// short, short" it's the long stroke, so that's used if it keeps much better time.
fn steadiest_following(times: [Elapsed], cycle: Int) -> Following {
  require times.size > 0 and times[0] <= times[times.size - 1] and 2 <= cycle <= 3
  claim result.covers(times)

  if times.size == 1 { return follow(times, lone_tap_pulse_ms) }

  gaps = spans(times, 1)
  if times.size <= cycle { return follow(times, gaps[0] * cycle) }

  cycles = spans(times, cycle)
  by_cycle = follow(times, cycles[cycles.size / 2])
  by_long_stroke = follow(times, gaps[gaps.size * 4 / 5])
  if by_long_stroke.unsteadiness * 2 + 4 < by_cycle.unsteadiness {
    by_long_stroke
  } else {
    by_cycle
  }
}

// How long each run of this many strokes took, from the quickest to the slowest.
fn spans(times: [Elapsed], strokes: Int) -> List<Int> {
  List.filled_by(times.size - strokes, i => times[i + strokes] - times[i]).sorted()
}

// A triangle comes round again after three strokes. Anything else is heard as a zigzag, in pairs.
fn strokes_in_a_cycle(mark: Mark) -> Int {
  if is_triangle(mark) { 3 } else { 2 }
}

// Counts pulses from the first tap until after the last. A pulse lands on a tap that's within a
// quarter of a period of when it's due, and the period then leans toward what the hand did.
fn follow(taps: [Elapsed], guess_ms: Int) -> Following {
  require taps.size > 0 and taps[0] <= taps[taps.size - 1]
  claim result.covers(taps) and 0 <= result.unsteadiness <= 50

  period_ms = guess_ms.clamp(quickest_pulse_ms, slowest_pulse_ms)
  last_tap = taps[taps.size - 1]
  var times: List<Int> = [taps[0]]
  var latest = taps[0], period: Int = period_ms, missed_by = 0, judged = 0
  while latest <= last_tap {
    invariant times.size > 0 and times[0] == taps[0] and times[times.size - 1] == latest
    invariant 0 <= judged < times.size and 0 <= missed_by <= 50 * judged
    invariant (quickest_pulse_ms / 2 - 1) * (times.size - 1) <= latest <= last_tap + 2 * period_ms
    invariant period_ms * 2 / 3 <= period <= period_ms * 3 / 2

    due = latest + period
    reach = period / 4
    nearest = taps.min_by(ms => (ms - due).abs()) else panic("there's a tap")
    miss = (nearest - due).abs()
    if due - reach <= last_tap {
      missed_by += min(miss, 2 * reach) * 100 / period
      judged += 1
    }

    landed = if miss <= reach { nearest } else { due }
    period = ((2 * period + landed - latest) / 3).clamp(period_ms * 2 / 3, period_ms * 3 / 2)
    latest = landed
    times.push(landed)
  }

  Following { period_ms, times, unsteadiness: missed_by / max(judged, 1) }
}

fn position_of(ms: Elapsed, pulses: [Int]) -> Position {
  proved require 1 < pulses.size <= furthest_position / pulse_parts and are_in_order(pulses)
  proved require 0 <= pulses[0] <= ms < pulses[pulses.size - 1]
  claim never panics
  claim lies_at(ms, pulses, result)

  index = pulses.partition_point(time => time <= ms) - 1
  (from, to) = (pulses[index], pulses[index + 1])
  index * pulse_parts + (ms - from) * pulse_parts / (to - from)
}

// Whether a position names the pulse in which this moment falls, and the share of it that has gone.
spec fn lies_at(ms: Int, pulses: [Int], position: Int) -> Bool {
  index = position / pulse_parts
  0 <= index < pulses.size - 1
    and pulses[index] <= ms < pulses[index + 1]
    and position % pulse_parts
      == (ms - pulses[index]) * pulse_parts / (pulses[index + 1] - pulses[index])
}

proof fn later_lies_further(
  pulses: [Int],
  period_ms: Period,
  earlier_ms: Int,
  earlier: Position,
  later_ms: Int,
  later: Position,
) {
  require are_in_order(pulses) and earlier_ms <= later_ms
  require lies_at(earlier_ms, pulses, earlier) and lies_at(later_ms, pulses, later)
  require every i in 1..pulses.size { pulses[i] - pulses[i - 1] <= period_ms * 15 / 8 }
  claim later - earlier >= least_gap(later_ms - earlier_ms, period_ms)

  // The two moments may share a pulse, or lie either side of the end of one.
  longest = period_ms * 15 / 8
  (first, second) = (earlier / pulse_parts, later / pulse_parts)
  (first_length, second_length) =
    (pulses[first + 1] - pulses[first], pulses[second + 1] - pulses[second])
  (first_part, second_part) = (earlier % pulse_parts, later % pulse_parts)
  prove first_part * first_length <= (earlier_ms - pulses[first]) * pulse_parts
  prove (second_part + 1) * second_length > (later_ms - pulses[second]) * pulse_parts
  if first == second {
    prove (second_part + 1 - first_part) * first_length > (later_ms - earlier_ms) * pulse_parts
  } else if first + 1 == second {
    prove (pulse_parts - first_part) * longest >= (pulses[second] - earlier_ms) * pulse_parts
  }
}
