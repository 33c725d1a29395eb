type BufferMs = Int where 1 <= it <= 180

test "an audio clock that advances in jumps doesn't make the beat uneven" (
  buffer_ms: BufferMs,
  opened_seconds: u16,
) {
  // The page has been open for a while by the time that the audio clock starts.
  start_ms = 1000.0 * (F64(opened_seconds) + 1.0)
  var clock = AudioClock(), starts = List<F64>()
  for ms in 0..20_000 by 50 {
    now_ms = start_ms + F64(ms)
    audio_now = F64(ms - ms % buffer_ms) / 1000.0
    start = clock.schedule(:red, now_ms + 190.0, now_ms, audio_now, F64(buffer_ms) / 1000.0)
    starts.push(start else panic("a steady clock skips nothing"))
  }

  for i, start in starts { expect (start - 0.19 - 0.05 * F64(i)).abs() < 0.000001 }
}

test "the quickest taps stay in order for ten minutes, while one clock gains on the other" {
  speed = each(0.999, 1.001)
  var clock = AudioClock(), last = 0.0

  // No two steps of one scribble are closer than 50 ms.
  for ms in 0..600_000 by 50 {
    audio_now = F64(ms) * speed / 1000.0
    start = clock.schedule(:red, F64(ms) + 5190.0, F64(ms) + 5000.0, audio_now, 0.01)
      else panic("a slow drift skips nothing")
    expect start > last and 0.149 < start - audio_now < 0.231
    last = start
  }
}

test "an overdue knock starts at once" {
  var clock = AudioClock()
  expect clock.start_time(4000.0, 5000.0, 2.0, 0.01) == 2.0
}

test "however the audio clock sticks and lurches, a scribble's knocks come one after another" (
  buffer_ms: BufferMs,
  moves: List<(u8, u8)>,
) {
  var clock = AudioClock(), now_ms = 5000.0, audio_now = 0.0, last = 0.0
  for (page_ms, audio_ms) in moves {
    now_ms += 50.0 + F64(page_ms)
    audio_now += F64(audio_ms) / 1000.0
    start =
      clock.schedule(:red, now_ms + 190.0, now_ms, audio_now, F64(buffer_ms) / 1000.0) else continue
    expect start >= last + 0.005
    last = start
  }
}
