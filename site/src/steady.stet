// A scribble that keeps a steady pace, or only doubles or halves it, falls in twos with every tap.
// This tells whether taps are like that, and gives them a pulse that does so.
import ./geometry { Elapsed }
import ./pulse { Position, Pulse, half_pulse, quickest_pulse_ms, slowest_pulse_ms }
import ./rhythm { choose_meter, nearest_step }

// A run has at least this many gaps, unless it's the only one.
const shortest_run = 3

type Doublings = Int where -2 <= it <= 2

// Of the two gaps either side of a tap, neither is over a quarter longer than the other.
spec fn is_steady_at(times: [Elapsed], tap: Int) -> Bool {
  if not 0 < tap < times.size - 1 { return false }
  (before, after) = (times[tap] - times[tap - 1], times[tap + 1] - times[tap])
  4 * max(before, after) <= 5 * min(before, after)
}

// Three steady gaps are followed by three that take about twice or four times as long or as short.
spec fn doubles_at(times: [Elapsed], tap: Int) -> Bool {
  if not 3 <= tap < times.size - 3 { return false }
  (before, after) = (times[tap] - times[tap - 3], times[tap + 3] - times[tap])
  (slow, quick) = (max(before, after), min(before, after))
  is_steady_at(times, tap - 2)
    and is_steady_at(times, tap - 1)
    and is_steady_at(times, tap + 1)
    and is_steady_at(times, tap + 2)
    and (16 * quick <= 10 * slow <= 25 * quick or 34 * quick <= 10 * slow <= 50 * quick)
}

// The taps are one steady run, or several that each double or quadruple the pace or the gap.
pub spec fn are_steady_runs(times: [Elapsed]) -> Bool {
  (every tap in 1..times.size { times[tap - 1] < times[tap] })
    and every tap in 1..times.size - 1 { is_steady_at(times, tap) or doubles_at(times, tap) }
}

// The pulse for taps at these times, which is the guess unless they're steady and it mishears them.
//
// A guess that's already in step is preferred because it knows more. It has where each tap fell
// between the steps, which the card shows as a nudge, and the period that the hand kept to. Spacing
// the taps loses both, and would change the tempo or pace that such scribbles have always had.
pub fn even_out(take guessed: Pulse, times: [Elapsed]) -> Pulse {
  require times.size > 1 and guessed.positions.size == times.size

  found = lengths(times) else return guessed
  if is_in_step(guessed.positions, found) { guessed } else { spaced(times, found) }
}

// How long each gap is danced, if the taps are steady runs. One in the quickest run has length 1.
fn lengths(times: [Elapsed]) -> List<Int>? {
  require times.size > 1
  claim never panics
  claim terminates
  claim if are_steady_runs(times) { result is not none }
  claim if result is some(found) {
    found.size == times.size - 1
      and every i, length in found { 1 <= length <= times[i + 1] - times[i] }
  }

  // A gap's level is how many times it has doubled since the first.
  var levels: List<Int> = [0]
  for tap in 1..times.size {
    invariant levels.size == min(tap, times.size - 1) and tap - 1 <= times[tap - 1]
    invariant every i in 1..tap { times[i - 1] < times[i] }
    invariant every level in levels { -2 * tap <= level <= 2 * tap }

    if times[tap] <= times[tap - 1] { return none }
    if tap < times.size - 1 {
      levels.push(levels[tap - 1] + (try doublings_at(times, tap)))
    }
  }

  lowest = levels.min() else 0
  List.filled_by(levels.size, i => doubled(levels[i] - lowest, times[i + 1] - times[i]))
}

// A hand can double its gap and drift back, again and again. So that the dance stays within reach,
// no gap takes more steps than it took milliseconds.
fn doubled(level: Int, gap_ms: Elapsed) -> Int {
  require gap_ms > 0
  claim 1 <= result <= gap_ms

  var length = 1
  for _ in 0..level {
    if 2 * length > gap_ms { break }
    length *= 2
  }

  length
}

// How many times the gap doubles at a tap, which is negative if it halves. It's none for any other
// change of pace.
fn doublings_at(times: [Elapsed], tap: Size) -> Doublings? {
  require 0 < tap < times.size - 1
  claim if is_steady_at(times, tap) or doubles_at(times, tap) { result is not none }

  if runs_on_at(times, tap) { return 0 }

  var start = tap - 1, end = tap + 1
  while start > 0 and runs_on_at(times, start) { start -= 1 }
  while end < times.size - 1 and runs_on_at(times, end) { end += 1 }

  if min(tap - start, end - tap) < shortest_run { return none }

  // A run may drift, so the change can show either where the two meet or in their averages.
  doublings(times[tap] - times[tap - shortest_run], times[tap + shortest_run] - times[tap])
    else doublings(
      (times[tap] - times[start]) / (tap - start),
      (times[end] - times[tap]) / (end - tap),
    )
}

// A tap is only timed to the pen's nearest report, so this allows more than a quarter. Beyond two
// fifths, the pair would be nearer to a skip than to even strokes.
fn runs_on_at(times: [Elapsed], tap: Size) -> Bool {
  (before, after) = (times[tap] - times[tap - 1], times[tap + 1] - times[tap])
  5 * max(before, after) <= 7 * min(before, after)
}

// Three times is left out, since that's in threes.
fn doublings(before: Int, after: Int) -> Doublings? {
  (slow, quick) = (max(before, after), min(before, after))
  way = if after > before { 1 } else { -1 }
  if 16 * quick <= 10 * slow <= 25 * quick { return way }
  if 34 * quick <= 10 * slow <= 50 * quick { 2 * way } else { none }
}

// Whether these positions are danced in twos, with gaps in proportion to the lengths.
fn is_in_step(positions: [Position], lengths: [Int]) -> Bool {
  require positions.size == lengths.size + 1 and lengths.size > 0
  claim if result {
    choose_meter(positions) == :twos and every i in 1..positions.size {
      nearest_step(positions[i - 1], :twos) < nearest_step(positions[i], :twos)
    }
  }

  gaps = List.filled_by(
    lengths.size,
    i => nearest_step(positions[i + 1], :twos) - nearest_step(positions[i], :twos),
  )

  for i, gap in gaps {
    if gap <= 0 or gap * lengths[0] != gaps[0] * lengths[i] { return false }
  }

  choose_meter(positions) == :twos
}

// Sets each tap exactly on a step in twos. A pulse is two gaps of the quickest run, unless they're
// so slow that each takes several half pulses.
fn spaced(times: [Elapsed], lengths: [Int]) -> Pulse {
  proved require times.size == lengths.size + 1 and lengths.size > 0
  proved require every i, length in lengths { 1 <= length <= times[i + 1] - times[i] }
  claim never panics
  claim result.positions.size == times.size and result.positions.first() == 0
  claim every position in result.positions { position % half_pulse == 0 }
  claim every later in 0..times.size {
    every earlier in 0..later {
      result.positions[later] - result.positions[earlier] >= half_pulse
    }
  }

  var steps: List<Int> = [0]
  for i, length in lengths {
    invariant steps.size == i + 1 and steps[0] == 0 and i <= steps[i] <= times[i] - times[0]
    invariant every later in 0..steps.size {
      every earlier in 0..later { steps[earlier] < steps[later] }
    }

    steps.push(steps[i] + length)
  }

  pair_ms = 2 * (times[lengths.size] - times[0]) / steps[lengths.size]
  period_ms = pair_ms.clamp(quickest_pulse_ms, slowest_pulse_ms)
  halves = max(1, (pair_ms + period_ms / 2) / period_ms)
  Pulse { period_ms, positions: steps.map(step => step * halves * half_pulse) }
}
