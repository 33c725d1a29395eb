// Turns a time on the frames' clock, in ms, into one on the audio device's clock, in seconds.
//
// The audio clock advances in jumps, so measuring the gap for each knock would make the beat
// uneven. The gap is only corrected once the clocks have really drifted apart.
import ./scribble { Ink }

const tolerated_drift = 0.04

// A jump may come this many seconds late, and still not be taken for drift.
const jump_margin = 0.01

// Knocks that are fewer seconds apart than this are heard as one.
const least_spacing = 0.005

pub type AudioClock {
  // How many seconds the audio clock is ahead of the frames' clock.
  gap: F64 = 0.0,
  // When the latest knock in each ink starts.
  last_starts: Map<Ink, F64> = Map(),
}

pub fn AudioClock.new() -> AudioClock { AudioClock {} }

// Gives the time at which to start a scribble's next knock, or none if it has to be skipped. That
// happens when the audio clock has stuck, and catching up would overtake the knock before.
pub fn AudioClock.schedule(
  edit self,
  ink: Ink,
  due_ms: F64,
  now_ms: F64,
  audio_now: F64,
  jump: F64,
) -> F64? {
  // A knock starts when it's due, unless that isn't 5 ms after the last one in its ink.
  claim AudioClock.start_time.calls.size == 1
  claim every AudioClock.start_time(_, due, now, audio, buffer) returned start {
    identical((due, now, audio, buffer), (due_ms, now_ms, audio_now, jump))
      and if (old @last_starts).get(ink) is some(last) and start < last + 0.005 {
        result is none
      } else {
        identical(result, some(start))
      }
  }

  // Only a knock that's played becomes the last one, and only in its own ink.
  claim every other: Ink {
    identical(
      @last_starts.get(other),
      if other == ink and result is not none { result } else { (old @last_starts).get(other) },
    )
  }

  start = @start_time(due_ms, now_ms, audio_now, jump)
  if @last_starts.get(ink) is some(last) and start < last + least_spacing { return none }
  @last_starts[ink] = start
  start
}

// Once an ink's knocks have been cut off, there's nothing for its next one to overtake.
pub fn AudioClock.forget(edit self, ink: Ink) { _ = @last_starts.swap_remove(ink) }

// Takes a reading of both clocks, and gives the time at which to start a knock. `jump` is how many
// seconds the audio clock advances by at a time, which is the length of the device's buffer.
fn AudioClock.start_time(edit self, due_ms: F64, now_ms: F64, audio_now: F64, jump: F64) -> F64 {
  spec is_in_range = is_under_a_year(due_ms / 1000.0)
    and is_under_a_year(now_ms / 1000.0)
    and is_under_a_year(audio_now)
    and is_under_a_year(old @gap)
    and 0.0 <= jump <= 1.0
  spec wait = (due_ms - now_ms) / 1000.0
  spec drift = (audio_now - now_ms / 1000.0 - old @gap).abs()

  // A knock never starts in the past. It waits for as long as it should, to within 40 ms, or just
  // over a jump if that's longer.
  claim if is_in_range { result >= audio_now }
  claim if is_in_range and wait >= 0.0 {
    (result - audio_now - wait).abs() <= max(0.040001, jump + 0.010001)
  }

  // While the clocks keep together, every knock is moved by the same amount, so the beat is exact.
  claim if is_in_range and drift <= max(0.039, jump) and wait >= drift {
    @gap == old @gap and (result - due_ms / 1000.0 - @gap).abs() <= 0.000001
  }

  measured = audio_now - now_ms / 1000.0
  if (measured - @gap).abs() > max(tolerated_drift, jump + jump_margin) { @gap = measured }
  max(audio_now, due_ms / 1000.0 + @gap)
}

// The claims need some limit, since a float's rounding grows with its size.
spec fn is_under_a_year(seconds: F64) -> Bool { seconds.abs() <= 366.0 * 86_400.0 }
