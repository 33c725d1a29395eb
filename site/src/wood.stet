// Makes the sound of wood on wood, as a click followed by a few tones that die away quickly.
import math { tau }
import random
import ./geometry { Spot, plank_height, plank_width }
import ./mark { Footfall }

pub const sample_rate = 44_100

// One of the ways in which struck wood rings.
data Mode { hertz: F64, level: F64, decay_seconds: F64 }

// A heel sets the whole plank booming. The upper modes carry it on a phone's small speaker.
const heel_modes: List<Mode> = [
  Mode { hertz: 98.0, level: 0.34, decay_seconds: 0.06 },
  Mode { hertz: 196.0, level: 0.3, decay_seconds: 0.045 },
  Mode { hertz: 412.0, level: 0.2, decay_seconds: 0.026 },
  Mode { hertz: 905.0, level: 0.12, decay_seconds: 0.012 },
]

// A toe rings like a wood block, whose overtones aren't in tune with it.
const toe_modes: List<Mode> = [
  Mode { hertz: 587.0, level: 0.34, decay_seconds: 0.028 },
  Mode { hertz: 1590.0, level: 0.17, decay_seconds: 0.012 },
  Mode { hertz: 3010.0, level: 0.09, decay_seconds: 0.005 },
]

// A pentatonic scale in semitones, so that any taps sound well together.
const scale: List<F64> = [0.0, 2.0, 5.0, 7.0, 9.0, 12.0]

pub fn knock(footfall: Footfall) -> List<F32> {
  modes = if footfall == :heel { heel_modes } else { toe_modes }
  var noise = random.new(1)
  List.filled_by(sample_rate * 2 / 5, i => {
    seconds = F64(i) / F64(sample_rate)
    click = 0.25 * (2.0 * noise.float() - 1.0) * (-seconds / 0.0018).exp()
    F32(click + math.sum_of(modes, mode => ring(mode, seconds)))
  })
}

fn ring(mode: Mode, seconds: F64) -> F64 {
  mode.level * (tau * mode.hertz * seconds).sin() * (-seconds / mode.decay_seconds).exp()
}

// The echo that a small wooden room gives to a single click.
pub fn room_echo(rate: Int) -> List<F32> {
  var noise = random.new(2)
  List.filled_by(
    rate / 2,
    i => F32((2.0 * noise.float() - 1.0) * (-F64(i) / F64(rate) / 0.07).exp()),
  )
}

// How much faster to play a knock. Like a xylophone, the plank sounds higher toward the top.
pub fn pitch_at(place: Spot) -> F64 {
  degree = (plank_height - place.y) * scale.size / (plank_height + 1)
  (scale[degree] / 12.0 * F64(2).ln()).exp()
}

// Where a knock is heard, from -1 on the left to 1 on the right.
pub fn pan_at(place: Spot) -> F64 { 1.2 * F64(place.x) / F64(plank_width) - 0.6 }
