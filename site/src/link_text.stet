// The text of a link or a save is base64 of a list of numbers. Every version writes its numbers and
// its points in this way, so none of it can change.
import codec
import ./geometry { Coordinate, Elapsed, Point }

// Most numbers are small, and take one byte. The others take two more, after this marker.
const long_marker = 255
const least_number = -1000

// A leap off the plank can be less than that, so it wraps round to the numbers that no leap needs.
const wrap = 65_536

const origin = Point { x: 0, y: 0, ms: 0 }

pub type Writer { bytes: List<u8> = [] }

pub fn Writer.new() -> Writer { Writer {} }

pub fn Writer.text(self) -> Text { codec.base64_url(@bytes) }

pub fn Writer.number(edit self, number: Int) {
  if -127 <= number <= 127 { return @bytes.push(u8(number + 127)) }
  @bytes.push(long_marker)
  @bytes.put_be16(u16(number - least_number))
}

// Their count comes first, and then each point's difference from the one before.
pub fn Writer.points(edit self, points: [Point]) {
  @number(points.size)
  var last = origin
  for point in points {
    for difference in [point.x - last.x, point.y - last.y, point.ms - last.ms] {
      @number(if difference < least_number { difference + wrap } else { difference })
    }

    last = point
  }
}

// Each of its methods gives none if the text is cut short or damaged there.
pub type Reader { bytes: List<u8>, at: Size = 0 }

pub fn reader_of(text: Str) -> Reader? {
  Reader { bytes: try codec.from_base64_exact(text, codec.base64_url_safe) }
}

pub fn Reader.has_more(self) -> Bool { @at < @bytes.size }

pub fn Reader.number(edit self) -> Int? {
  first = try @bytes.get(@at)
  @at += 1
  if first != long_marker { return Int(first) - 127 }

  long = try @bytes.be16(@at)
  @at += 2
  Int(long) + least_number
}

pub fn Reader.points(edit self) -> List<Point>? {
  var points = List<Point>()
  for _ in 0..try @number() { points.push(try @point_after(points.last() else origin)) }

  points
}

fn Reader.point_after(edit self, last: Point) -> Point? {
  x = try Coordinate.of(last.x + try @difference())
  y = try Coordinate.of(last.y + try @difference())
  Point { x, y, ms: try Elapsed.of(last.ms + try @difference()) }
}

fn Reader.difference(edit self) -> Int? {
  number = try @number()
  if number > wrap / 2 { number - wrap } else { number }
}
