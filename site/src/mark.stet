// A mark is what the pen leaves between going down and coming up. Each turn in it is a tap.
import ./geometry { Elapsed, Point, Spot, bow_of, distance_to_segment }
import ./turn { Sign }

// No more than this can be packed.
const most_points = 64_535

// A stroke that's at least this long is a heel stamp.
pub const heel_length = 110

pub type Footfall = heel | toe

fn footfall_of(from: Point, to: Point) -> Footfall {
  (across, down) = (to.x - from.x, to.y - from.y)
  if across * across + down * down >= heel_length * heel_length { :heel } else { :toe }
}

spec fn is_long(from: Point, to: Point) -> Bool {
  (to.x - from.x) * (to.x - from.x) + (to.y - from.y) * (to.y - from.y) >= heel_length * heel_length
}

// `corner` is the index of the point where the pen turned.
pub data Tap { corner: Size, ms: Elapsed, footfall: Footfall }

pub type Mark {
  pub readonly points: List<Point>,
  pub readonly taps: List<Tap> = [],
  // The stroke that's being drawn runs between these two points.
  pub readonly stroke_start: Size = 0,
  pub readonly stroke_tip: Size = 0,
}
  claim @stroke_start <= @stroke_tip < @points.size <= most_points
  claim every i in 1..@points.size { @points[i - 1].ms <= @points[i].ms }
  claim every tap in @taps { 0 < tap.corner <= @stroke_start }
  claim @points[@stroke_tip].ms <= @points[@points.size - 1].ms
  claim every tap in @taps { tap.ms <= @points[@stroke_tip].ms }
  // The taps are in the order that they were drawn.
  claim every i in 1..@taps.size { @taps[i - 1].ms <= @taps[i].ms }
  claim every i in 1..@taps.size { @taps[i - 1].corner < @taps[i].corner }
  // Each stroke starts where the one before it turned, and a long one ends in a heel stamp.
  claim @stroke_start == corner_before(@taps, @taps.size)
  claim every i, tap in @taps {
    (tap.footfall == :heel) == is_long(@points[corner_before(@taps, i)], @points[tap.corner])
  }
  // A tap is never earlier than its turn.
  claim every tap in @taps { @points[tap.corner].ms <= tap.ms }

spec fn corner_before(taps: [Tap], index: Int) -> Int {
  if 0 < index <= taps.size { taps[index - 1].corner } else { 0 }
}

pub fn Mark.new(start: Point) -> Mark { Mark { points: [start] } }

pub fn Mark.last_point(self) -> Point {
  claim result == @points.last()

  @points[@points.size - 1]
}

// Moves the pen, and returns the tap if this move shows that it has turned.
pub fn Mark.extend(edit self, to: Point) -> ignorable Tap? {
  require @points.size < most_points

  // What has been drawn stays as it was.
  claim @points[..(old @points).size] == old @points
  claim @taps == old @taps + if result is some(tap) { [tap] } else { [] }
  claim @last_point().x == to.x and @last_point().y == to.y

  // A tap comes no later than the pen's first report from a stroke's length away, or else it comes
  // with the tap before.
  claim if result is some(tap) {
    tap.ms == (old @taps).last()?.ms or turn.is_prompt(@points[tap.corner..], tap.ms)
  }

  if not @add_point(to) { return none }
  @heed(turn.look(@points, @stroke_start, @stroke_tip))
}

// Returns false if the pen is there already. This and `heed` are only public so that old_jigs.stet
// can build a mark by an older rule for turns.
pub fn Mark.add_point(edit self, to: Point) -> Bool {
  require @points.size < most_points

  last = @last_point()
  if to.x == last.x and to.y == last.y { return false }
  @points.push(Point { ..to, ms: max(to.ms, last.ms) })
  true
}

// Takes the stroke on to the last point, or ends it with a tap and starts the next at that corner.
pub fn Mark.heed(edit self, sign: Sign) -> ignorable Tap? {
  proved require if sign is :turned(corner, ms) {
    @stroke_start < corner < @points.size and @points[corner].ms <= ms <= @last_point().ms
  }

  if sign is :unsure { return none }
  @stroke_tip = @points.size - 1
  :turned(corner, ms) = sign else return none

  tap = Tap {
    corner,
    ms: max(ms, @taps.last()?.ms else 0),
    footfall: footfall_of(@points[@stroke_start], @points[corner]),
  }

  @taps.push(tap)
  @stroke_start = corner
  tap
}

// Where the ink lies, with a spot for each point.
pub fn Mark.spots(self) -> List<Spot> { @points.map(it => it.spot()) }

// How far a point is from the nearest part of the ink.
pub fn Mark.distance_to(self, point: Point) -> F64 {
  spots = @spots()
  var nearest = spots[0].distance(point)
  for i in 1..spots.size {
    nearest = min(nearest, distance_to_segment(point, spots[i - 1], spots[i]))
  }

  nearest
}

// How far the pen strays from a straight line between this tap and the next.
pub fn Mark.bow_after(self, tap: Size) -> F64 {
  bow_of(@points[@taps[tap].corner..=@taps[tap + 1].corner])
}

// The mark that a pen leaves by passing through these points, or none if there aren't any.
pub fn through(points: [Point]) -> Mark? {
  require points.size <= most_points
  claim (result is none) == points.is_empty()
  claim if result is some(whole) {
    every point in points { whole.passes(point) }
  }

  var mark = Mark(try points.first())
  for point in points[1..] { mark.extend(point) }

  mark
}

spec fn Mark.passes(self, place: Point) -> Bool {
  any point in @points { point.x == place.x and point.y == place.y }
}
