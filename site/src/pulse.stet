// A pulse is the count that a listener would keep to a mark's taps. Each tap has a position, which
// says how far it lies through that count. hearing.stet finds a mark's pulse.
import ./geometry { longest_mark_ms }

// A pulse has this many parts, which both two and three divide.
pub const pulse_parts = 600

pub const quickest_pulse_ms = 80
pub const slowest_pulse_ms = 2400

pub const half_pulse = pulse_parts / 2

// The longest mark would reach this far if it took a step in twos at every millisecond.
pub const furthest_position = longest_mark_ms * half_pulse

pub type Period = Int where quickest_pulse_ms <= it <= slowest_pulse_ms
pub type Position = Int where 0 <= it <= furthest_position

// There's a position for each tap, and the first is 0.
pub data Pulse { period_ms: Period, positions: List<Position> }

// Taps at these times aren't squeezed together. Any two that are a period apart are at least half a
// pulse apart.
pub spec fn Pulse.keeps_apart(self, times: [Int]) -> Bool {
  every later in 0..times.size {
    every earlier in 0..later { @keeps_pair_apart(times, earlier, later) }
  }
}

pub spec fn Pulse.keeps_pair_apart(self, times: [Int], earlier: Int, later: Int) -> Bool {
  0 <= earlier < later < times.size
    and times.size == @positions.size
    and @positions[later] - @positions[earlier]
      >= least_gap(times[later] - times[earlier], @period_ms)
}

pub spec fn least_gap(gap_ms: Int, period_ms: Period) -> Int {
  if gap_ms >= period_ms { pulse_parts / 2 } else { 0 }
}
