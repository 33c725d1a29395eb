// Packs jigs by hand, as a link or a save holds them.
import codec
import ../bar { Pace, Tempo }
import ../geometry { Point }
import ../packing
import ../plank { Plank }
import ../sample { Sample }
import ../scribble { Ink, Part, Scribble }
import ./planks { with_sample }

// The part after the "#" in a link to a jig that's just this sample.
pub fn jig_of(sample: Sample) -> Text { packing.pack(with_sample(Plank(), sample)) }

// This is written apart from the program's packing, so that a change to the format is noticed.
pub fn packed(numbers: [Int]) -> Text {
  var bytes = List<u8>()
  for number in numbers {
    if -127 <= number <= 127 {
      bytes.push(u8(number + 127))
    } else {
      bytes.push(255)
      bytes.put_be16(u16(number + 1000))
    }
  }

  codec.base64_url(bytes)
}

// What a link holds of one scribble. An old one's entry needn't be a place in today's phrase.
pub data Saved {
  ink: Ink = :red,
  pace: Pace,
  entry: Int = 0,
  part: Part = :always,
  points: List<Point>,
}

pub fn saved_of(scribble: Scribble) -> Saved {
  Saved {
    ink: scribble.ink,
    pace: scribble.pace,
    entry: scribble.entry,
    part: scribble.part,
    points: scribble.mark.points,
  }
}

// A jig as one of versions 1 to 4 packed it.
pub fn old_link(version: Int, tempo: Tempo, scribbles: [Saved]) -> Text {
  var numbers: List<Int> = [version, tempo]
  for saved in scribbles {
    numbers += [Int(saved.ink), Int(saved.pace)]
    if version >= 3 { numbers += [saved.entry / 48, saved.entry % 48] }
    if version >= 4 { numbers.push(Int(saved.part)) }
    numbers.push(saved.points.size)

    var last = Point { x: 0, y: 0, ms: 0 }
    for point in saved.points {
      numbers += [point.x - last.x, point.y - last.y, point.ms - last.ms]
      last = point
    }
  }

  packed(numbers)
}
