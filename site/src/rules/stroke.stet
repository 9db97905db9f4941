// A stroke carries its whole history: when each point was written, where it was moved, and when it
// was erased. No action is stored apart from its stroke, so none can outlive it.
import ./geometry { Offset, Spot }

// Time is counted in hundredths of a second from the start of the lesson.
pub type Time = Int where 0 <= it
pub const second = 100

pub table Ink | color: Literal | width: Int {
  blue        | "#1f47b8"      | 5
  black       | "#23262e"      | 5
  red         | "#d0312d"      | 5
  green       | "#16804a"      | 5
  highlighter | "#ffd21f66"    | 34
}

pub data Point { spot: Spot, at: Time }

// From this time on, the stroke lies this far from where it was written.
pub data Shift { offset: Offset, at: Time }

pub type Stroke {
  pub readonly key id: Int,
  pub readonly ink: Ink,
  pub readonly points: List<Point>,
  pub readonly shifts: List<Shift> = [],
  pub readonly erased_at: Time? = none,
}
  claim @points.size > 0
  // Writing is never out of sight, wherever it's moved.
  claim fits_board(@points, Offset {})
  claim every shift in @shifts { fits_board(@points, shift.offset) }

// A stroke as it looks at one moment.
pub data Mark { key id: Int, ink: Ink, line: List<Spot> }

pub fn fits_board(points: [Point], offset: Offset) -> Bool {
  points.all(point => point.spot.plus(offset).is_on_board())
}

// Returns none if there are no points, or if the stroke would ever leave the board.
pub fn Stroke.of(
  id: Int,
  ink: Ink,
  points: [Point],
  shifts: [Shift] = [],
  erased_at: Time? = none,
) -> Stroke? {
  if points.is_empty() or not fits_board(points, Offset {}) { return none }
  if not shifts.all(shift => fits_board(points, shift.offset)) { return none }
  Stroke { id, ink, points, shifts, erased_at }
}

pub fn Stroke.begun_at(self) -> Time { @points[0].at }

pub fn Stroke.is_erased_by(self, time: Int) -> Bool { @erased_at is some(at) and at <= time }

pub fn Stroke.shows_at(self, time: Int) -> Bool { @begun_at() <= time and not @is_erased_by(time) }

pub fn Stroke.offset_at(self, time: Int) -> Offset {
  @shifts.last_where(shift => shift.at <= time)?.offset else Offset {}
}

pub fn Stroke.mark_at(self, time: Int) -> Mark {
  claim result.id == @id and result.ink == @ink
  claim result.line.size == @points.count(point => point.at <= time)
  claim every spot in result.line { spot.is_on_board() }

  offset = @offset_at(time)
  written = @points.filter(point => point.at <= time)
  Mark { id: @id, ink: @ink, line: written.map(point => point.spot.plus(offset)) }
}

// Whether nothing happens to the stroke after this time.
pub fn Stroke.is_settled_by(self, time: Int) -> Bool {
  @points.all(point => point.at <= time)
    and @shifts.all(shift => shift.at <= time)
    and (@erased_at is none or @is_erased_by(time))
}
