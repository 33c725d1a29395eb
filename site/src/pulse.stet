// Finds the pulse in a mark's taps, before anything is known about twos or threes.
//
// A hand speeds up and slows down, so the pulse follows it, as an accompanist would. Each tap is
// then given a position, which says how far it lies through the pulses that were followed.
import ./mark { Mark }
import ./triangle { is_triangle }

// A pulse has this many parts, which both two and three divide.
pub const pulse_parts = 600

const quickest_pulse_ms = 80
const slowest_pulse_ms = 2400

// A single tap has no pace of its own.
const lone_tap_pulse_ms = 500

pub type Period = Int where quickest_pulse_ms <= it <= slowest_pulse_ms
pub type Position = Int where 0 <= it <= 1_000_000

// There's a position for each tap, and the first is 0.
pub data Pulse { period_ms: Period, positions: List<Position> }

// When each pulse came, and by what percentage of its length the average one missed its due time.
data Following { period_ms: Period, times: List<Int>, unsteadiness: Int }

pub fn find(mark: Mark) -> Pulse {
  require mark.taps.size > 0
  claim result.positions.size == mark.taps.size
  tested claim result.positions.first() == 0 and result.positions == result.positions.sorted()

  times: List<Int> = mark.taps.map(tap => tap.ms)
  best = steadiest_following(times, strokes_in_a_cycle(mark))
  Pulse { period_ms: best.period_ms, positions: times.map(ms => position_of(ms, best.times)) }
}

// A figure that isn't a triangle has the same pulse as any other whose taps come at the same times,
// such as a zigzag.
pub proof fn only_a_triangle_is_heard_by_its_shape(figure: Mark, other: Mark) {
  require figure.taps.size > 0 and not is_triangle(figure) and not is_triangle(other)
  require figure.taps.map(tap => tap.ms) == other.taps.map(tap => tap.ms)
  claim if find(figure) returns one and find(other) returns another { one == another }
}

// The pulse is usually the time that the pen takes to come round again. In a figure such as "long,
// short, short" it's the long stroke, so that's used if it keeps much better time.
fn steadiest_following(times: [Int], cycle: Int) -> Following {
  if times.size == 1 { return follow(times, lone_tap_pulse_ms) }

  gaps = spans(times, 1)
  if times.size <= cycle { return follow(times, gaps[0] * cycle) }

  cycles = spans(times, cycle)
  by_cycle = follow(times, cycles[cycles.size / 2])
  by_long_stroke = follow(times, gaps[gaps.size * 4 / 5])
  if by_long_stroke.unsteadiness * 2 + 4 < by_cycle.unsteadiness {
    by_long_stroke
  } else {
    by_cycle
  }
}

// How long each run of this many strokes took, from the quickest to the slowest.
fn spans(times: [Int], strokes: Int) -> List<Int> {
  List.filled_by(times.size - strokes, i => times[i + strokes] - times[i]).sorted()
}

// A triangle comes round again after three strokes. Anything else is heard as a zigzag, in pairs.
fn strokes_in_a_cycle(mark: Mark) -> Int {
  if is_triangle(mark) { 3 } else { 2 }
}

// Counts pulses from the first tap until after the last. A pulse lands on a tap that's within a
// quarter of a period of when it's due, and the period then leans toward what the hand did.
fn follow(taps: [Int], guess_ms: Int) -> Following {
  period_ms = guess_ms.clamp(quickest_pulse_ms, slowest_pulse_ms)
  last_tap = taps[taps.size - 1]
  var times: List<Int> = [taps[0]]
  var latest = taps[0], period: Int = period_ms, missed_by = 0, judged = 0
  while latest <= last_tap {
    due = latest + period
    reach = period / 4
    nearest = taps.min_by(ms => (ms - due).abs()) else due
    miss = (nearest - due).abs()
    if due - reach <= last_tap {
      missed_by += min(miss, 2 * reach) * 100 / period
      judged += 1
    }

    landed = if miss <= reach { nearest } else { due }
    period = ((2 * period + landed - latest) / 3).clamp(period_ms * 2 / 3, period_ms * 3 / 2)
    latest = landed
    times.push(landed)
  }

  Following { period_ms, times, unsteadiness: missed_by / max(judged, 1) }
}

fn position_of(ms: Int, pulses: [Int]) -> Position {
  index = pulses.partition_point(time => time <= ms) - 1
  (from, to) = (pulses[index], pulses[index + 1])
  index * pulse_parts + (ms - from) * pulse_parts / (to - from)
}
