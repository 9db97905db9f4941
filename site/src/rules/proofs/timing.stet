// The steps by which timing.stet's claims are proved.
part of timing

// Nothing changes places, and nothing that came after a kept moment is pulled back into it.
pub proof fn keeps_order(squeeze: Squeeze, moment: Time, time: Time) {
  claim if time <= moment { squeeze.new_time(time) <= squeeze.new_time(moment) }
  claim if time > moment and squeeze.keeps(moment) {
    squeeze.new_time(time) > squeeze.new_time(moment)
  }

  counts_ticks(squeeze, min(moment, time), max(moment, time))
}

spec fn ticks_before(squeeze: Squeeze, time: Int) -> Int {
  time - cut_before(squeeze.passages, time) + squeeze.spared.count(moment => moment < time)
}

// The new clock goes on by one tick for each moment that's kept, and stands still for the others.
proof fn counts_ticks(squeeze: Squeeze, from: Time, to: Time) {
  require from <= to
  decreases to - from

  spec ticks = ticks_before(squeeze, to) - ticks_before(squeeze, from)
  claim 0 <= ticks <= to - from
  claim if from < to and squeeze.keeps(from) { ticks > 0 }

  if from < to {
    cuts_a_tick(squeeze.passages, from)
    spares_a_tick(squeeze.spared, from)
    counts_ticks(squeeze, from + 1, to)
  }
}

proof fn cuts_a_tick(cuts: [Passage], time: Int) {
  require are_apart(cuts)
  claim cut_before(cuts, time + 1) - cut_before(cuts, time)
    == if is_inside(cuts, time) { 1 } else { 0 }

  if cuts.size > 0 { cuts_a_tick(cuts[1..], time) }
}

proof fn spares_a_tick(moments: [Int], time: Int) {
  require is_rising(moments)
  claim moments.count(moment => moment < time + 1) - moments.count(moment => moment < time)
    == if moments.has(time) { 1 } else { 0 }

  if moments.size > 0 { spares_a_tick(moments[1..], time) }
}
