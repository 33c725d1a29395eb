// Packs jigs by hand, as a link or a save holds them.
import codec
import ../mark { Point }
import ../packing
import ../plank { Plank }
import ../sample { Sample }

// This is written apart from the program's packing, so that a change to the format is noticed.
pub fn packed(numbers: [Int]) -> Text {
  var bytes = List<u8>()
  for number in numbers {
    if -127 <= number <= 127 {
      bytes.push(u8(number + 127))
    } else {
      bytes.push(255)
      bytes.put_be16(u16(number + 1000))
    }
  }

  codec.base64_url(bytes)
}

// As versions 1 and 2 packed it.
pub fn packed_without_entries(old_version: Int, plank: Plank) -> Text {
  var numbers: List<Int> = [old_version, plank.tempo]
  for scribble in plank.scribbles {
    points = [Point { x: 0, y: 0, ms: 0 }] + scribble.mark.points
    numbers += [Int(scribble.ink), Int(scribble.pace), points.size - 1]
    for i in 1..points.size {
      (from, to) = (points[i - 1], points[i])
      numbers += [to.x - from.x, to.y - from.y, to.ms - from.ms]
    }
  }

  packed(numbers)
}

// The part after the "#" in a link to a jig that's just this sample.
pub fn jig_of(sample: Sample) -> Text {
  var jig = Plank()
  _ = jig.add(sample.mark()) catch _ { panic("a sample has taps") }
  packing.pack(jig)
}
