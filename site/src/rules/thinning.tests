import ./geometry { Spot }

fn traced(spots: [(u8, u8)]) -> List<Point> {
  List.filled_by(spots.size, i => Point { spot: Spot { x: spots[i].0, y: spots[i].1 }, at: i })
}

test "a straight line keeps a point every six ticks, and a corner is kept" {
  line = traced(List.filled_by(14, i => (u8(i * 5), u8(0))))
  expect thinned(line).map(point => point.at) == [0, 6, 12, 13]
  expect thinned(traced([(0, 0), (5, 0), (10, 0), (10, 5), (10, 10)])).map(point => point.at)
    == [0, 2, 4]
}

test "no point is more than a unit from the thinned line" (spots: List<(u8, u8)>) {
  points = traced(spots.map(((x, y)) => (x % 8, y % 8)))
  kept = thinned(points)
  for point in points {
    before = kept.last_where(other => other.at <= point.at) else panic("the first is kept")
    after = kept.first_where(other => other.at >= point.at) else panic("the last is kept")
    expect point.spot.distance_to(before.spot, after.spot) <= 1.0
  }
}
