// The steps by which claims about a stroke are proved, in stroke.stet and in a lesson's edits.
part of stroke

proof fn adds_up(own: [Shift], left_at: Time, moves: [Shift], later: [Shift], time: Time) {
  require left_at <= time and every shift in own { shift.at <= left_at }
  require later.size == moves.size and every i, move in moves {
    later[i].at == move.at and is_sum(later[i].offset, latest_offset(own, left_at), move.offset)
  }

  claim is_sum(
    latest_offset(own + later, time),
    latest_offset(own, left_at),
    latest_offset(moves, time),
  )

  if moves.size > 0 {
    adds_up(own, left_at, moves[..moves.size - 1], later[..later.size - 1], time)
  }
}

pub proof fn stays_settled(stroke: Stroke, squeeze: Squeeze, time: Time) {
  require stroke.is_settled_by(time)
  claim stroke.retimed(squeeze).is_settled_by(squeeze.new_time(time))

  prove every other: Time {
    if other <= time { squeeze.new_time(other) <= squeeze.new_time(time) }
  } by {
    keeps_order(squeeze, time, other)
  }
}

// At a moment that a cut keeps, a stroke looks just as it did.
pub proof fn looks_the_same(stroke: Stroke, squeeze: Squeeze, time: Time) {
  require squeeze.keeps(time)
  claim stroke.retimed(squeeze).shows_at(squeeze.new_time(time)) == stroke.shows_at(time)
  claim identical(stroke.retimed(squeeze).mark_at(squeeze.new_time(time)), stroke.mark_at(time))

  // The same actions have happened by then, since none of them crosses that moment.
  prove every other: Time {
    (other <= time) == (squeeze.new_time(other) <= squeeze.new_time(time))
  } by {
    keeps_order(squeeze, time, other)
  }

  after = stroke.retimed(squeeze)
  same_spots(stroke.points, after.points, time, squeeze.new_time(time))
}

// A stroke stands still through a gap, and then goes on as it did.
pub proof fn waits_out(stroke: Stroke, gap: Gap, delayed: Stroke, time: Time) {
  require is_delayed(stroke, gap, delayed)
  claim delayed.shows_at(time) == stroke.shows_at(gap.old_time(time))
  claim identical(delayed.mark_at(time), stroke.mark_at(gap.old_time(time)))

  same_spots(stroke.points, delayed.points, gap.old_time(time), time)
}

proof fn same_spots(a: [Point], b: [Point], a_time: Int, b_time: Int) {
  require a.size == b.size
  require every i in 0..a.size {
    a[i].spot == b[i].spot and (a[i].at <= a_time) == (b[i].at <= b_time)
  }

  claim identical(spots_by(a, a_time), spots_by(b, b_time))

  if a.size > 0 { same_spots(a[1..], b[1..], a_time, b_time) }
}
