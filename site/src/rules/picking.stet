// Which strokes a pointer means.
import ./geometry { Area, Spot }
import ./stroke { Mark }

// A press this near to a stroke's ink is on it, and a drag that's no larger is still a click.
const reach = 14

// A click picks the nearest stroke, and a drag picks those that are mostly inside its box.
pub fn picked_by(marks: [Mark], from: Spot, to: Spot) -> List<Int> {
  box = Area.between(from, to)
  if box.width() <= reach and box.height() <= reach {
    return nearest(marks, from).map(id => [id].list()) else []
  }

  marks
    .filter(mark => 2 * mark.line.count(spot => box.has(spot)) > mark.line.size)
    .map(mark => mark.id)
}

// The stroke that was written next after a chosen one, or before it, going round at the board's
// ends. With none chosen, that's the first or the latest.
pub fn next_to(marks: [Mark], chosen: [Int], is_forward: Bool) -> Int? {
  if marks.is_empty() { return none }
  here = marks.find_where(mark => chosen.has(mark.id)) else (if is_forward { -1 } else { 0 })
  marks[(here + if is_forward { 1 } else { -1 }).floor_mod(marks.size)].id
}

fn nearest(marks: [Mark], spot: Spot) -> Int? {
  near = marks.filter(mark => is_touched(mark, spot))
  near.min_by(mark => distance(mark, spot).to_int() else 0)?.id
}

// The strokes that an eraser touches on its way from one spot to the next.
pub fn swept_by(marks: [Mark], from: Spot, to: Spot) -> List<Int> {
  (dx, dy) = (to.x - from.x, to.y - from.y)
  steps = max(dx.abs(), dy.abs()) / reach + 1
  path =
    List.filled_by(steps + 1, i => Spot { x: from.x + dx * i / steps, y: from.y + dy * i / steps })
  marks.filter(mark => path.any(spot => is_touched(mark, spot))).map(mark => mark.id)
}

pub fn area_of(marks: [Mark], ids: [Int]) -> Area? {
  Area.around(marks.filter(mark => ids.has(mark.id)).flat_map(mark => mark.line))
}

fn is_touched(mark: Mark, spot: Spot) -> Bool {
  distance(mark, spot) <= F64(reach + mark.ink.width / 2)
}

fn distance(mark: Mark, spot: Spot) -> F64 {
  var least = F64.infinity()
  for i, end in mark.line {
    least = min(least, spot.distance_to(mark.line[max(i - 1, 0)], end))
  }

  least
}
