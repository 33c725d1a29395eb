// Turns a time on the frames' clock, in ms, into one on the audio device's clock, in seconds.
//
// The audio clock advances in jumps, so measuring the gap for each knock would make the beat
// uneven. The gap is only corrected once the clocks have really drifted apart.

const tolerated_drift = 0.04

// A jump may come this many seconds late, and still not be taken for drift.
const jump_margin = 0.01

// `gap` is how many seconds the audio clock is ahead of the frames' clock.
pub type AudioClock { gap: F64 = 0.0 }

pub fn AudioClock.new() -> AudioClock { AudioClock {} }

// Takes a reading of both clocks, and gives the time at which to start a knock. `jump` is how many
// seconds the audio clock advances by at a time, which is the length of the device's buffer.
pub fn AudioClock.start_time(
  edit self,
  due_ms: F64,
  now_ms: F64,
  audio_now: F64,
  jump: F64,
) -> F64 {
  spec is_in_range = is_under_a_year(due_ms / 1000.0)
    and is_under_a_year(now_ms / 1000.0)
    and is_under_a_year(audio_now)
    and is_under_a_year(old @gap)
    and 0.0 <= jump <= 1.0
  spec wait = (due_ms - now_ms) / 1000.0
  spec drift = (audio_now - now_ms / 1000.0 - old @gap).abs()

  // A knock never starts in the past. It waits for as long as it should, to within 40 ms, or just
  // over a jump if that's longer.
  claim if is_in_range { result >= audio_now }
  claim if is_in_range and wait >= 0.0 {
    (result - audio_now - wait).abs() <= max(0.040001, jump + 0.010001)
  }

  // While the clocks keep together, every knock is moved by the same amount, so the beat is exact.
  claim if is_in_range and drift <= max(0.039, jump) and wait >= drift {
    @gap == old @gap and (result - due_ms / 1000.0 - @gap).abs() <= 0.000001
  }

  measured = audio_now - now_ms / 1000.0
  if (measured - @gap).abs() > max(tolerated_drift, jump + jump_margin) { @gap = measured }
  max(audio_now, due_ms / 1000.0 + @gap)
}

// The claims need some limit, since a float's rounding grows with its size.
spec fn is_under_a_year(seconds: F64) -> Bool { seconds.abs() <= 366.0 * 86_400.0 }
