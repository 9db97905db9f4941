// The board is a grid of whole numbers, whatever the size of the screen that shows it.
pub const board_width = 1600
pub const board_height = 900

pub data Spot { x: Int, y: Int }
pub data Offset { dx: Int = 0, dy: Int = 0 }

pub fn Spot.is_on_board(self) -> Bool { 0 <= @x <= board_width and 0 <= @y <= board_height }

pub fn Spot.plus(self, offset: Offset) -> Spot { Spot { x: @x + offset.dx, y: @y + offset.dy } }
