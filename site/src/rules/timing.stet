part proofs/timing

// Time is counted in ticks, which are hundredths of a second, from the start of the lesson.
pub type Time = Int where 0 <= it
pub const second = 100

pub data Passage { from: Time, to: Time } where from <= to

pub fn Passage.length(self) -> Time { @to - @from }

// Whether a moment is lost if the passage is cut. Its end isn't, since the lesson goes on from
// there.
pub fn Passage.has(self, time: Int) -> Bool { @from <= time < @to }

pub fn is_rising(numbers: [Int]) -> Bool {
  claim result == every i, a in numbers {
    every j, b in numbers {
      if i < j { a < b }
    }
  }

  for i in 1..numbers.size {
    if numbers[i - 1] >= numbers[i] { return false }
  }

  true
}

pub spec fn are_distinct(numbers: [Int]) -> Bool {
  every i, a in numbers {
    every j, b in numbers {
      if i < j { a != b }
    }
  }
}

pub spec fn are_apart(passages: [Passage]) -> Bool {
  every i, a in passages {
    every j, b in passages {
      if i < j { a.to < b.from }
    }
  }
}

pub spec fn cut_before(cuts: [Passage], time: Int) -> Int {
  cuts.sum(cut => min(cut.to, time) - min(cut.from, time))
}

// Where a moment comes once some passages have been cut. One inside a passage comes at its cut.
pub fn time_without(passages: [Passage], time: Time) -> Time {
  proved require are_apart(passages)
  claim result == time - cut_before(passages, time)
  claim never panics

  var cut = 0
  for i, passage in passages {
    // The passages don't overlap, so no more is cut than the time that has passed.
    invariant cut == cut_before(passages[..i], time)
    invariant 0 <= cut <= if i == 0 { 0 } else { min(passages[i - 1].to, time) }

    cut += min(passage.to, time) - min(passage.from, time)
  }

  time - cut
}

// What cutting does to the clock. Each passage shrinks to nothing, apart from one tick for each of
// the `spared` moments in it, which keeps what came before such a moment apart from what came
// after.
pub type Squeeze { pub readonly passages: List<Passage>, pub readonly spared: List<Int> }
  claim are_apart(@passages)
  claim every i, a in @spared {
    every j, b in @spared {
      if i < j { a < b }
    }
  }
  claim every moment in @spared { is_inside(@passages, moment) }

pub fn Squeeze.new(passages: [Passage], spared: [Int]) -> Squeeze {
  proved require are_apart(passages) and is_rising(spared)

  Squeeze { passages, spared: spared.filter(moment => is_inside(passages, moment)) }
}

fn is_inside(passages: [Passage], time: Int) -> Bool { passages.any(passage => passage.has(time)) }

pub fn Squeeze.keeps(self, time: Int) -> Bool {
  not is_inside(@passages, time) or @spared.has(time)
}

// When something that happened at this time happens after the cuts.
pub fn Squeeze.new_time(self, time: Time) -> Time {
  claim result <= time and result == ticks_before(self, time)
  claim never panics

  proof counts_ticks(self, 0, time)
  time_without(@passages, time) + @spared.count(moment => moment < time)
}

// Time that's put into a lesson, just after a moment. That's -1 if it comes before everything.
pub data Gap { after: Int, ticks: Time } where after >= -1

pub fn Gap.has(self, time: Int) -> Bool { @after < time <= @after + @ticks }

// When something that happened at this time happens once the gap is there.
pub fn Gap.new_time(self, time: Time) -> Time {
  if time <= @after { time } else { time + @ticks }
}

pub spec fn Gap.delays(self, from: Int, to: Int) -> Bool {
  to - from == if from > @after { @ticks } else { 0 }
}

// The old moment that's shown at a new one. The old lesson stands still all through the gap.
pub spec fn Gap.old_time(self, time: Int) -> Int {
  if time <= @after { time } else { max(time - @ticks, @after) }
}

// Writes a time as a player does, as in 1:05.
pub fn clock_text(time: Int) -> Text {
  seconds = time / second
  "{seconds / 60}:{(seconds % 60).zero_pad(2)}"
}

expect [0, 99, 6500, 360_000].map(clock_text) == ["0:00", "0:00", "1:05", "60:00"]
