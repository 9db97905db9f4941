// A pen reports far more points than its line needs, and each one would cost a pupil bytes.
import ./stroke { Point }

// How far a dropped point may be from the line that's left, in the board's units.
const tolerance = 1.0

// Points are kept at least this often, in ticks, so that the writing still flows in a replay.
const longest_gap = 6

pub fn thinned(points: [Point]) -> List<Point> {
  claim result.first() == points.first() and result.last() == points.last()
  claim every point in result { points.has(point) }

  if points.size <= 2 { return points }
  var kept = [points[0]].list(), last_kept = 0
  for i in 1..points.size - 1 {
    if not is_straight(points[last_kept..i + 2]) {
      kept.push(points[i])
      last_kept = i
    }
  }

  kept + [points[points.size - 1]]
}

// Whether a line from the first point to the last can stand for them all.
fn is_straight(run: [Point]) -> Bool {
  (first, last) = (run[0], run[run.size - 1])
  last.at - first.at <= longest_gap
    and run.all(point => point.spot.distance_to(first.spot, last.spot) <= tolerance)
}
