// Thins a mark to about a point a frame, so that a quick mouse doesn't make long links.
import ./geometry { Point }
import ./mark { Mark, through }

// A point isn't saved if those either side of it are no further apart than this.
const frame_ms = 20

// The mark that's kept when the pen lifts. Its points are heard a second time, since they're all
// that a save or a link holds. With the first hearing's taps, a scribble could change at a reload.
pub fn thinned(mark: Mark) -> Mark {
  through(sparse_points(mark)) else panic("its first point is kept")
}

// The points that are worth saving, which are the ends, each turn and about one a frame between.
pub fn sparse_points(mark: Mark) -> List<Point> {
  claim result.size <= mark.points.size
    and result.first() == mark.points[0]
    and result.has(mark.last_point())
  claim every tap in mark.taps { result.has(mark.points[tap.corner]) }

  var kept: List<Point> = [mark.points[0]], tap = 0
  for i in 1..mark.points.size {
    invariant every k in 0..tap { kept.has(mark.points[mark.taps[k].corner]) }
    invariant tap == mark.taps.size or i <= mark.taps[tap].corner

    is_corner = mark.taps.get(tap)?.corner == i
    if is_corner { tap += 1 }

    // The point before a pause and the one after it both stay, so a rest is as long as it was.
    is_needed =
      i == mark.points.size - 1 or mark.points[i + 1].ms - kept[kept.size - 1].ms > frame_ms
    if is_corner or is_needed { kept.push(mark.points[i]) }
  }

  kept
}
