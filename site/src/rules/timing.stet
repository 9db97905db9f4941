// Time is counted in ticks, which are hundredths of a second, from the start of the lesson.
pub type Time = Int where 0 <= it
pub const second = 100

pub data Passage { from: Time, to: Time } where from <= to

pub fn Passage.length(self) -> Time { @to - @from }

// Whether a moment is lost if the passage is cut. Its end isn't, since the lesson goes on from
// there.
pub fn Passage.has(self, time: Int) -> Bool { @from <= time < @to }

pub fn is_rising(numbers: [Int]) -> Bool {
  claim result == every i, a in numbers {
    every j, b in numbers {
      if i < j { a < b }
    }
  }

  for i in 1..numbers.size {
    if numbers[i - 1] >= numbers[i] { return false }
  }

  true
}

// What a cut does to the clock. The passage shrinks to nothing, apart from one tick for each of the
// `spared` moments in it, which keeps what came before such a moment apart from what came after.
pub type Squeeze { pub readonly passage: Passage, pub readonly spared: List<Int> }
  claim every i, a in @spared {
    every j, b in @spared {
      if i < j { a < b }
    }
  }

pub fn Squeeze.new(passage: Passage, spared: [Int]) -> Squeeze {
  proved require is_rising(spared)

  Squeeze { passage, spared }
}

pub fn Squeeze.keeps(self, time: Int) -> Bool { not @passage.has(time) or @spared.has(time) }

// When something that happened at this time happens after the cut.
pub fn Squeeze.new_time(self, time: Time) -> Time {
  claim result <= time

  (from, to) = (min(time, @passage.from), min(time, @passage.to))
  proof one_to_a_tick(@spared, from, to)
  time - (to - from) + @spared.count(moment => from <= moment < to)
}

// Nothing changes places, and nothing that came after a kept moment is pulled back into it.
pub proof fn keeps_order(squeeze: Squeeze, moment: Time, time: Time) {
  claim if time <= moment { squeeze.new_time(time) <= squeeze.new_time(moment) }
  claim if time > moment and squeeze.keeps(moment) {
    squeeze.new_time(time) > squeeze.new_time(moment)
  }
}

proof fn one_to_a_tick(moments: [Int], from: Int, to: Int) {
  require from <= to
  require every i, a in moments {
    every j, b in moments {
      if i < j { a < b }
    }
  }

  claim moments.count(moment => from <= moment < to) <= to - from

  if moments.size > 0 {
    one_to_a_tick(moments[1..], if from <= moments[0] < to { moments[0] + 1 } else { from }, to)
  }
}

// Writes a time as a player does, as in 1:05.
pub fn clock_text(time: Int) -> Text {
  seconds = time / second
  "{seconds / 60}:{(seconds % 60).zero_pad(2)}"
}

expect [0, 99, 6500, 360_000].map(clock_text) == ["0:00", "0:00", "1:05", "60:00"]
