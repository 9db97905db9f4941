// The board is a grid of whole numbers, whatever the size of the screen that shows it.
pub const board_width = 1600
pub const board_height = 900

pub data Spot { x: Int, y: Int } where 0 <= x <= board_width and 0 <= y <= board_height
pub data Offset { dx: Int = 0, dy: Int = 0 }

// Whether the spot would still be on the board.
pub fn Spot.can_shift(self, offset: Offset) -> Bool {
  -@x <= offset.dx <= board_width - @x and -@y <= offset.dy <= board_height - @y
}

pub fn Spot.plus(self, offset: Offset) -> Spot {
  proved require @can_shift(offset)

  Spot { x: @x + offset.dx, y: @y + offset.dy }
}
