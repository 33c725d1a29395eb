// Tells a scribble that keeps a steady pace, or only doubles or halves it, from one that's a guess.
import ./mark { Elapsed }

// Of the two gaps either side of a tap, neither is over a quarter longer than the other.
spec fn is_steady_at(times: [Elapsed], tap: Int) -> Bool {
  if not 0 < tap < times.size - 1 { return false }
  (before, after) = (times[tap] - times[tap - 1], times[tap + 1] - times[tap])
  4 * max(before, after) <= 5 * min(before, after)
}

// Three steady gaps are followed by three that take about twice or four times as long or as short.
spec fn doubles_at(times: [Elapsed], tap: Int) -> Bool {
  if not 3 <= tap < times.size - 3 { return false }
  (before, after) = (times[tap] - times[tap - 3], times[tap + 3] - times[tap])
  (slow, quick) = (max(before, after), min(before, after))
  is_steady_at(times, tap - 2)
    and is_steady_at(times, tap - 1)
    and is_steady_at(times, tap + 1)
    and is_steady_at(times, tap + 2)
    and (16 * quick <= 10 * slow <= 25 * quick or 34 * quick <= 10 * slow <= 50 * quick)
}

// The taps are one steady run, or several that each double or quadruple the pace or the gap.
pub spec fn are_steady_runs(times: [Elapsed]) -> Bool {
  (every tap in 1..times.size { times[tap - 1] < times[tap] })
    and every tap in 1..times.size - 1 { is_steady_at(times, tap) or doubles_at(times, tap) }
}
