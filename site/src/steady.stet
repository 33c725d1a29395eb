// Tells a scribble that keeps a steady pace, or only doubles or halves it, from one that's a guess.
import ./geometry { Elapsed }

// A run has at least this many gaps, unless it's the only one.
const shortest_run = 3

type Doublings = Int where -2 <= it <= 2

// Of the two gaps either side of a tap, neither is over a quarter longer than the other.
spec fn is_steady_at(times: [Elapsed], tap: Int) -> Bool {
  if not 0 < tap < times.size - 1 { return false }
  (before, after) = (times[tap] - times[tap - 1], times[tap + 1] - times[tap])
  4 * max(before, after) <= 5 * min(before, after)
}

// Three steady gaps are followed by three that take about twice or four times as long or as short.
spec fn doubles_at(times: [Elapsed], tap: Int) -> Bool {
  if not 3 <= tap < times.size - 3 { return false }
  (before, after) = (times[tap] - times[tap - 3], times[tap + 3] - times[tap])
  (slow, quick) = (max(before, after), min(before, after))
  is_steady_at(times, tap - 2)
    and is_steady_at(times, tap - 1)
    and is_steady_at(times, tap + 1)
    and is_steady_at(times, tap + 2)
    and (16 * quick <= 10 * slow <= 25 * quick or 34 * quick <= 10 * slow <= 50 * quick)
}

// The taps are one steady run, or several that each double or quadruple the pace or the gap.
pub spec fn are_steady_runs(times: [Elapsed]) -> Bool {
  (every tap in 1..times.size { times[tap - 1] < times[tap] })
    and every tap in 1..times.size - 1 { is_steady_at(times, tap) or doubles_at(times, tap) }
}

// How long each gap is danced, if the taps are steady runs. One in the quickest run has length 1.
pub fn lengths(times: [Elapsed]) -> List<Int>? {
  require times.size > 1
  claim never panics
  claim terminates
  claim if are_steady_runs(times) { result is not none }
  claim if result is some(found) {
    found.size == times.size - 1
      and every i, length in found { 1 <= length <= times[i + 1] - times[i] }
  }

  // A gap's level is how many times it has doubled since the first.
  var levels: List<Int> = [0]
  for tap in 1..times.size {
    invariant levels.size == min(tap, times.size - 1) and tap - 1 <= times[tap - 1]
    invariant every i in 1..tap { times[i - 1] < times[i] }
    invariant every level in levels { -2 * tap <= level <= 2 * tap }

    if times[tap] <= times[tap - 1] { return none }
    if tap < times.size - 1 {
      levels.push(levels[tap - 1] + (try doublings_at(times, tap)))
    }
  }

  lowest = levels.min() else 0
  List.filled_by(levels.size, i => doubled(levels[i] - lowest, times[i + 1] - times[i]))
}

// A hand can double its gap and drift back, again and again. So that the dance stays within reach,
// no gap takes more steps than it took milliseconds.
fn doubled(level: Int, gap_ms: Elapsed) -> Int {
  require gap_ms > 0
  claim 1 <= result <= gap_ms

  var length = 1
  for _ in 0..level {
    if 2 * length > gap_ms { break }
    length *= 2
  }

  length
}

// How many times the gap doubles at a tap, which is negative if it halves. It's none for any other
// change of pace.
fn doublings_at(times: [Elapsed], tap: Size) -> Doublings? {
  require 0 < tap < times.size - 1
  claim if is_steady_at(times, tap) or doubles_at(times, tap) { result is not none }

  if runs_on_at(times, tap) { return 0 }

  var start = tap - 1, end = tap + 1
  while start > 0 and runs_on_at(times, start) { start -= 1 }
  while end < times.size - 1 and runs_on_at(times, end) { end += 1 }

  if min(tap - start, end - tap) < shortest_run { return none }

  // A run may drift, so the change can show either where the two meet or in their averages.
  doublings(times[tap] - times[tap - shortest_run], times[tap + shortest_run] - times[tap])
    else doublings(
      (times[tap] - times[start]) / (tap - start),
      (times[end] - times[tap]) / (end - tap),
    )
}

// A tap is only timed to the pen's nearest report, so this allows more than a quarter. Beyond two
// fifths, the pair would be nearer to a skip than to even strokes.
fn runs_on_at(times: [Elapsed], tap: Size) -> Bool {
  (before, after) = (times[tap] - times[tap - 1], times[tap + 1] - times[tap])
  5 * max(before, after) <= 7 * min(before, after)
}

// Three times is left out, since that's in threes.
fn doublings(before: Int, after: Int) -> Doublings? {
  (slow, quick) = (max(before, after), min(before, after))
  way = if after > before { 1 } else { -1 }
  if 16 * quick <= 10 * slow <= 25 * quick { return way }
  if 34 * quick <= 10 * slow <= 50 * quick { 2 * way } else { none }
}
