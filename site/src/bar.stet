// The bar that all the scribbles share. It has four beats, and is counted in ticks.
import ./pulse { Period }
import ./rhythm { Meter }

pub const beat_ticks = 12
pub const bar_ticks = 4 * beat_ticks

pub const slowest_tempo = 60
pub const quickest_tempo = 200

// Beats a minute.
pub type Tempo = Int where slowest_tempo <= it <= quickest_tempo

pub fn tick_ms(tempo: Tempo) -> F64 { 60_000.0 / F64(tempo * beat_ticks) }

// A scribble's pulse is danced as half a beat, one beat, two or four.
pub table Pace | pulse_ticks: Int {
  quick        | 6
  steady       | 12
  slow         | 24
  stately      | 48
}

// The pace that keeps a scribble closest to the speed at which it was drawn.
// Old jigs rely on its answers, so read old_jigs.stet before you change them.
pub fn pace_for(period_ms: Period, tempo: Tempo) -> Pace {
  pace_near(F64(period_ms * tempo) / 60_000.0)
}

pub fn pace_near(beats: F64) -> Pace {
  if beats < 0.71 { return :quick }
  if beats < 1.41 { return :steady }
  if beats < 2.83 { :slow } else { :stately }
}

// A tempo at which this pulse can be danced as it was drawn, or as nearly as there is.
pub fn tempo_for(period_ms: Period) -> Tempo {
  beat_ms = if period_ms < 360 {
    period_ms * 2
  } else if period_ms > 720 {
    period_ms / 2
  } else {
    period_ms
  }

  ((60_000 + beat_ms / 2) / beat_ms).clamp(slowest_tempo, quickest_tempo)
}

// How many ticks lie between one step of a meter and the next.
pub fn step_ticks(meter: Meter, pace: Pace) -> Int {
  claim result * meter.steps == pace.pulse_ticks

  // The steps divide the bar evenly, with nothing left over.
  claim result > 0 and bar_ticks % result == 0

  pace.pulse_ticks / meter.steps
}

// How many ticks lie between one place where a scribble may enter and the next.
pub fn place_ticks(meter: Meter) -> Int {
  claim result == if meter == :twos { beat_ticks / 2 } else { beat_ticks / 3 }

  beat_ticks / meter.steps
}

// The bar is subdivided by a scribble's steps, or by its places if those are finer.
pub fn subdivision_ticks(meter: Meter, pace: Pace) -> Int {
  claim result == step_ticks(meter, pace) or result == place_ticks(meter)
  claim step_ticks(meter, pace) % result == 0 and place_ticks(meter) % result == 0

  min(step_ticks(meter, pace), place_ticks(meter))
}

expect tempo_for(500) == 120 and pace_for(500, 120) == :steady
expect tempo_for(250) == 120 and pace_for(250, 120) == :quick
expect tempo_for(1000) == 120 and pace_for(1000, 120) == :slow
expect pace_for(1400, 120) == :slow and pace_for(1420, 120) == :stately
expect tempo_for(80) == 200 and tempo_for(2400) == 60

test "a pulse from 150 ms to 2 s is danced at the speed it was drawn, if it sets the tempo" {
  for period_ms in 150..=2000 {
    tempo = tempo_for(period_ms)
    danced_ms = F64(pace_for(period_ms, tempo).pulse_ticks) * tick_ms(tempo)
    expect (danced_ms / F64(period_ms) - 1.0).abs() < 0.01
  }
}
