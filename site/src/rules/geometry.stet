// The board is a grid of whole numbers, whatever the size of the screen that shows it.
pub const board_width = 1600
pub const board_height = 900

pub data Spot { x: Int, y: Int } where 0 <= x <= board_width and 0 <= y <= board_height
pub data Offset { dx: Int = 0, dy: Int = 0 }

pub fn Offset.plus(self, other: Offset) -> Offset {
  Offset { dx: @dx + other.dx, dy: @dy + other.dy }
}

// Whether the spot would still be on the board.
pub fn Spot.can_shift(self, offset: Offset) -> Bool {
  -@x <= offset.dx <= board_width - @x and -@y <= offset.dy <= board_height - @y
}

pub fn Spot.plus(self, offset: Offset) -> Spot {
  proved require @can_shift(offset)

  Spot { x: @x + offset.dx, y: @y + offset.dy }
}

// The nearest spot on the board to a place that may be off it.
pub fn Spot.near(x: F64, y: F64) -> Spot {
  Spot { x: x.round().to_int_clamped(0, board_width), y: y.round().to_int_clamped(0, board_height) }
}

// How far the spot is from the straight line that runs from `a` to `b`, and no further.
pub fn Spot.distance_to(self, a: Spot, b: Spot) -> F64 {
  (dx, dy) = (F64(b.x - a.x), F64(b.y - a.y))
  (x, y) = (F64(@x - a.x), F64(@y - a.y))
  share = if a == b { 0.0 } else { ((x * dx + y * dy) / (dx * dx + dy * dy)).clamp(0.0, 1.0) }
  (x - share * dx).hypot(y - share * dy)
}

pub data Area { left: Int, top: Int, right: Int, bottom: Int }

// The smallest area that holds all of the spots.
pub fn Area.around(spots: [Spot]) -> Area? {
  (xs, ys) = (spots.map(spot => spot.x), spots.map(spot => spot.y))
  Area { left: try xs.min(), top: try ys.min(), right: try xs.max(), bottom: try ys.max() }
}

pub fn Area.between(a: Spot, b: Spot) -> Area {
  Area { left: min(a.x, b.x), top: min(a.y, b.y), right: max(a.x, b.x), bottom: max(a.y, b.y) }
}

pub fn Area.width(self) -> Int { @right - @left }

pub fn Area.height(self) -> Int { @bottom - @top }

pub fn Area.has(self, spot: Spot) -> Bool {
  @left <= spot.x <= @right and @top <= spot.y <= @bottom
}

// As much of an offset as keeps the area on the board, across and down separately.
pub fn Area.fitted(self, offset: Offset) -> Offset {
  Offset {
    dx: offset.dx.clamp(-@left, board_width - @right),
    dy: offset.dy.clamp(-@top, board_height - @bottom),
  }
}

pub fn Area.grown(self, margin: Int) -> Area {
  Area {
    left: @left - margin,
    top: @top - margin,
    right: @right + margin,
    bottom: @bottom + margin,
  }
}
