// Places and moments on the plank or off it, and the distances between them.

pub const plank_width = 800
pub const plank_height = 500
pub const longest_mark_ms = 12_000

// The pen is followed off the plank, to twenty planks from its corner, which is past any screen.
const furthest_reach = 20 * plank_width

pub type Coordinate = Int where -furthest_reach <= it <= furthest_reach
pub type Elapsed = Int where 0 <= it <= longest_mark_ms

pub data Point { x: Coordinate, y: Coordinate, ms: Elapsed }

// Turns are found among points, but all that's shown or sounded has to be at a spot on the plank.
pub type Spot = Point where 0 <= it.x <= plank_width and 0 <= it.y <= plank_height

// The closest that a mark can come to this place and time.
pub fn Point.near(x: F64, y: F64, ms: F64) -> Point {
  Point {
    x: x.round().to_int_clamped(-furthest_reach, furthest_reach),
    y: y.round().to_int_clamped(-furthest_reach, furthest_reach),
    ms: ms.round().to_int_clamped(0, longest_mark_ms),
  }
}

// The nearest spot on the plank, which is where the ink goes.
pub fn Point.spot(self) -> Spot {
  claim never panics
  claim if 0 <= @x <= plank_width and 0 <= @y <= plank_height { result == self }

  Point { x: @x.clamp(0, plank_width), y: @y.clamp(0, plank_height), ms: @ms }
}

pub fn Point.distance(self, other: Point) -> F64 { F64(other.x - @x).hypot(F64(other.y - @y)) }

pub fn Point.is_within(self, distance: F64, other: Point) -> Bool {
  (across, down) = (other.x - @x, other.y - @y)
  F64(across * across + down * down) < distance * distance
}

// How far these points stray from a straight line between the first and the last.
pub fn bow_of(points: [Point]) -> F64 {
  var bow = 0.0
  for point in points {
    bow = max(bow, distance_to_segment(point, points[0], points[points.size - 1]))
  }

  bow
}

pub fn distance_to_segment(point: Point, from: Point, to: Point) -> F64 {
  (across, down) = (F64(to.x - from.x), F64(to.y - from.y))
  (x, y) = (F64(point.x - from.x), F64(point.y - from.y))
  share = ((x * across + y * down) / max(across * across + down * down, 1.0)).clamp(0.0, 1.0)
  (x - share * across).hypot(y - share * down)
}
