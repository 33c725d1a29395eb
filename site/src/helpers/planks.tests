// Makes planks to test with, and reads how they're danced.
import ../bar { Tempo }
import ../mark { Mark }
import ../plank { Plank }
import ../rhythm { Meter }
import ../sample { Sample }
import ../scribble { Ink }

pub fn with_sample(take jig: Plank, sample: Sample) -> Plank {
  _ = jig.add(sample.mark()) catch _ { panic("a sample has taps, and there's room for all four") }
  jig
}

pub fn ticks_of(plank: Plank, ink: Ink, until: Int) -> List<Int> {
  List.filled_by(until, i => i).filter(tick => plank.hits_at(tick).any(hit => hit.ink == ink))
}

// How a mark is danced on a bare plank. The times are from its first tap.
pub data Dance { meter: Meter, tempo: Tempo, taps_ms: List<Int>, repeats_ms: Int }

pub fn dance_of(mark: Mark) -> Dance {
  var plank = Plank()
  ink = plank.add(mark)
  phrase = plank.scribbles[0].phrase_ticks()
  ticks_a_minute = plank.tempo * bar.beat_ticks
  Dance {
    meter: plank.scribbles[0].rhythm.meter,
    tempo: plank.tempo,
    taps_ms: ticks_of(plank, ink, phrase).map(tick => tick * 60_000 / ticks_a_minute),
    repeats_ms: phrase * 60_000 / ticks_a_minute,
  }
}
