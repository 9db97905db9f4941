// A stroke carries its whole history: when each point was written, where it was moved, and when it
// was erased. No action is stored apart from its stroke, so none can outlive it.
import ./geometry { Offset, Spot, board_height, board_width }
import ./timing { Gap, Squeeze, Time, keeps_order }

part proofs/stroke

pub table Ink | color: Literal | width: Int {
  blue        | "#1f47b8"      | 5
  black       | "#23262e"      | 5
  red         | "#d0312d"      | 5
  green       | "#16804a"      | 5
  highlighter | "#ffd21f66"    | 34
}

pub data Point { spot: Spot, at: Time }

// From this time on, the stroke lies this far from where it was written.
pub data Shift { offset: Offset, at: Time }

pub type Stroke {
  pub readonly key id: Int,
  pub readonly ink: Ink,
  pub readonly points: List<Point>,
  pub readonly shifts: List<Shift> = [],
  pub readonly erased_at: Time? = none,
}
  claim @points.size > 0
  // Writing is never out of sight, wherever it's moved.
  claim every shift in @shifts { fits_board(@points, shift.offset) }

// A stroke as it looks at one moment.
pub data Mark { key id: Int, ink: Ink, line: List<Spot> }

pub fn fits_board(points: [Point], offset: Offset) -> Bool {
  points.all(point => point.spot.can_shift(offset))
}

// Returns none if there are no points, or if the stroke would ever leave the board.
pub fn Stroke.of(
  id: Int,
  ink: Ink,
  points: [Point],
  shifts: [Shift] = [],
  erased_at: Time? = none,
) -> Stroke? {
  if points.is_empty() { return none }
  if not shifts.all(shift => fits_board(points, shift.offset)) { return none }
  Stroke { id, ink, points, shifts, erased_at }
}

pub fn Stroke.begun_at(self) -> Time { @points[0].at }

pub fn Stroke.finished_at(self) -> Time { @points[@points.size - 1].at }

pub fn Stroke.is_erased_by(self, time: Int) -> Bool { @erased_at is some(at) and at <= time }

pub fn Stroke.shows_at(self, time: Int) -> Bool { @begun_at() <= time and not @is_erased_by(time) }

pub fn Stroke.offset_at(self, time: Int) -> Offset {
  claim result == latest_offset(@shifts, time)

  @shifts.last_where(shift => shift.at <= time)?.offset else Offset {}
}

pub fn Stroke.mark_at(self, time: Int) -> Mark {
  claim result.id == @id and result.ink == @ink
  claim result.line.size == @points.count(point => point.at <= time)
  claim @looks_like(result, time)

  offset = @offset_at(time)
  Mark { id: @id, ink: @ink, line: spots_by(@points, time).map(spot => spot.plus(offset)) }
}

// The whole of it, before any move.
pub fn Stroke.as_written(self) -> Mark {
  Mark { id: @id, ink: @ink, line: @points.map(point => point.spot) }
}

fn spots_by(points: [Point], time: Int) -> List<Spot> {
  points.filter(point => point.at <= time).map(point => point.spot)
}

// The next three say what a board should have. They read a stroke's own record, and call none of
// the code that draws it, so that one slip can't change both.
pub spec fn Stroke.is_on_board(self, time: Int) -> Bool {
  @points[0].at <= time and if @erased_at is some(at) { time < at }
}

// The mark has the points that were written by then, in order, where the latest move put them.
pub spec fn Stroke.looks_like(self, mark: Mark, time: Int) -> Bool {
  written = @points.filter(point => point.at <= time)
  offset = latest_offset(@shifts, time)
  mark.id == @id
    and mark.ink == @ink
    and mark.line.size == written.size
    and every i, point in written {
      mark.line[i].x == point.spot.x + offset.dx and mark.line[i].y == point.spot.y + offset.dy
    }
}

pub spec fn latest_offset(shifts: [Shift], time: Int) -> Offset {
  last = shifts.last() else return Offset { dx: 0, dy: 0 }
  if last.at <= time { last.offset } else { latest_offset(shifts[..shifts.size - 1], time) }
}

// Whether nothing happens to the stroke after this time.
pub fn Stroke.is_settled_by(self, time: Int) -> Bool {
  @points.all(point => point.at <= time)
    and @shifts.all(shift => shift.at <= time)
    and (@erased_at is none or @is_erased_by(time))
}

// A stroke that has been erased, or that would leave the board, stays where it is.
pub fn Stroke.moved(self, by: Offset, at: Time) -> Stroke {
  claim every time in 0..at {
    result.shows_at(time) == @shows_at(time) and identical(result.mark_at(time), @mark_at(time))
  }

  claim result.shows_at(at) == @shows_at(at)
  claim if @shows_at(at) and @is_settled_by(at) { is_moved(@mark_at(at), by, result.mark_at(at)) }

  current = @offset_at(at)
  offset = Offset { dx: current.dx + by.dx, dy: current.dy + by.dy }
  if not @shows_at(at) or not fits_board(@points, offset) { return self }
  Stroke { ..self, shifts: @shifts + [Shift { offset, at }] }
}

// Every point has gone the same way, or else none has, since one would have left the board.
pub spec fn is_moved(before: Mark, by: Offset, after: Mark) -> Bool {
  has_room = every spot in before.line {
    0 <= spot.x + by.dx <= board_width and 0 <= spot.y + by.dy <= board_height
  }

  if not has_room { return after == before }
  after.id == before.id
    and after.ink == before.ink
    and after.line.size == before.line.size
    and every i, spot in before.line {
      after.line[i].x == spot.x + by.dx and after.line[i].y == spot.y + by.dy
    }
}

pub fn Stroke.erased(self, at: Time) -> Stroke {
  if @is_erased_by(at) { self } else { Stroke { ..self, erased_at: at } }
}

// Gives a stroke the rest of its history. Each move is measured from where it lay at `left_at`.
pub fn Stroke.continued(self, left_at: Time, moves: [Shift], erased_at: Time?) -> Stroke {
  proved require @is_settled_by(left_at)
  proved require every move in moves {
    every spot in @mark_at(left_at).line { spot.can_shift(move.offset) }
  }

  claim result.id == @id and result.ink == @ink and result.points == @points
  claim result.erased_at == erased_at
  claim every shift in result.shifts {
    shift.at <= left_at or any move in moves { move.at == shift.at }
  }

  claim every time: Time {
    if time >= left_at {
      is_sum(
        latest_offset(result.shifts, time),
        latest_offset(@shifts, left_at),
        latest_offset(moves, time),
      )
    }
  }

  left = @offset_at(left_at)
  later = moves.map(move => Shift { ..move, offset: left.plus(move.offset) })
  prove every time: Time {
    if time >= left_at {
      is_sum(latest_offset(@shifts + later, time), left, latest_offset(moves, time))
    }
  } by {
    adds_up(@shifts, left_at, moves, later, time)
  }

  Stroke { ..self, shifts: @shifts + later, erased_at }
}

spec fn is_sum(sum: Offset, a: Offset, b: Offset) -> Bool {
  sum.dx == a.dx + b.dx and sum.dy == a.dy + b.dy
}

pub fn Stroke.renumbered(self, id: Int) -> Stroke { Stroke { ..self, id } }

pub fn Stroke.retimed(self, squeeze: Squeeze) -> Stroke {
  Stroke {
    ..self,
    points: @points.map(point => Point { ..point, at: squeeze.new_time(point.at) }),
    shifts: @shifts.map(shift => Shift { ..shift, at: squeeze.new_time(shift.at) }),
    erased_at: @erased_at.map(at => squeeze.new_time(at)),
  }
}

pub fn Stroke.delayed(self, gap: Gap) -> Stroke {
  claim is_delayed(self, gap, result)

  Stroke {
    ..self,
    points: @points.map(point => Point { ..point, at: gap.new_time(point.at) }),
    shifts: @shifts.map(shift => Shift { ..shift, at: gap.new_time(shift.at) }),
    erased_at: @erased_at.map(at => gap.new_time(at)),
  }
}

// It has the same history, and whatever came after the gap's moment comes later by just the gap.
pub spec fn is_delayed(before: Stroke, gap: Gap, after: Stroke) -> Bool {
  after.id == before.id
    and after.ink == before.ink
    and after.points.size == before.points.size
    and after.shifts.size == before.shifts.size
    and (every i, point in before.points {
      after.points[i].spot == point.spot and gap.delays(point.at, after.points[i].at)
    })
    and (every i, shift in before.shifts {
      after.shifts[i].offset == shift.offset and gap.delays(shift.at, after.shifts[i].at)
    })
    and if before.erased_at is some(at) {
      after.erased_at is some(later) and gap.delays(at, later)
    } else {
      after.erased_at is none
    }
}

// Whether any of the stroke is written, moved or erased after one moment and by another.
pub spec fn Stroke.changes_between(self, after: Int, until: Int) -> Bool {
  (any point in @points { after < point.at <= until })
    or (any shift in @shifts { after < shift.at <= until })
    or (@erased_at is some(at) and after < at <= until)
}
