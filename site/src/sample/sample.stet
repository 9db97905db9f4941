// The lesson that a first visit opens with. It has slips and long silences, to be tidied.
import ../rules/geometry { Offset }
import ../rules/lesson { Lesson, Question }
import ../rules/timing { second }
import ../saving/packing { Packed, pack, unpack }
import ./hand { Hand }

// This is worked out by the build, so the page carries only the result.
const recording: Packed = pack(recorded())

pub fn sample_lesson(title: Str, questions: [Text]) -> Lesson {
  var lesson = unpack(recording) catch _ { panic("the sample is damaged") }
  lesson.title = title
  for i, question in recording.questions {
    lesson = lesson.without_question(question.at)
      .with_question(Question { at: question.at, text: questions[i] })
  }

  lesson
}

fn recorded() -> Lesson {
  var hand = Hand()
  state_theorem(edit hand)
  work_example(edit hand)
  hand.wipe()
  solve_ladder(edit hand)
  hand.lesson
}

fn state_theorem(edit hand: Hand) {
  hand.write("Теорема Піфагора", 110.0, 150.0, ink: :black, scale: 4.6)
  hand.sketch("105,200 520,193 960,197", ink: :red)
  hand.sketch("250,350 247,520 250,720 | 250,720 500,723 740,720 | 740,720 497,532 250,350")
  hand.sketch("250,675 295,675 | 295,675 295,720")
  hand.write("a", 70.0, 560.0, ink: :red)
  hand.write("b", 400.0, 815.0, ink: :red)
  hand.write("c", 520.0, 500.0, ink: :red)
  hand.rest(14 * second)
  formula = hand.write("a² + b² = c²", 860.0, 520.0, scale: 4.8)
  hand.slide(formula, Offset { dx: -1, dy: -8 }, 20)
  hand.sketch("830,330 1100,324 1400,328", ink: :highlighter)
}

fn work_example(edit hand: Hand) {
  hand.write("= 3", 128.0, 560.0, ink: :red, scale: 3.4)
  hand.write("= 4", 460.0, 815.0, ink: :red, scale: 3.4)
  hand.write("c² = 3² + 4²", 850.0, 510.0)
  hand.write("c² =", 850.0, 635.0)
  hand.erase(hand.write("6 +", 1020.0, 635.0))
  hand.write("9 + 16 = 25", 1020.0, 635.0)
  hand.rest(9 * second)
  hand.write("c =", 870.0, 785.0, ink: :green)
  unknown = hand.write("?", 1005.0, 785.0, ink: :green)
  hand.ask()
  hand.erase(unknown)
  hand.write("5", 1005.0, 785.0, ink: :green)
  hand.sketch(
    "1030,692 930,690 845,720 840,790 940,826 1075,805 1110,745 1070,695 990,675",
    ink: :green,
  )
  hand.rest(2 * second)
}

fn solve_ladder(edit hand: Hand) {
  hand.write("Драбина", 110.0, 150.0, ink: :black, scale: 4.6)
  hand.sketch("230,230 227,500 230,780 | 230,780 420,783 620,780")
  hand.sketch("230,290 335,535 440,780; 262,278 368,529 474,780", ink: :red)
  hand.sketch(
    "260,360 292,348; 295,442 327,430; 330,524 362,512; 365,606 397,594; 400,688 432,676",
    ink: :red,
  )
  hand.write("13 м", 410.0, 500.0, scale: 3.4)
  hand.write("5 м", 275.0, 860.0, scale: 3.4)
  hand.write("h", 150.0, 560.0, ink: :green)
  hand.ask()
  hand.rest(11 * second)
  hand.write("h² = 13²", 760.0, 360.0)
  hand.erase(hand.write("+", 1090.0, 360.0))
  hand.write("- 5²", 1090.0, 360.0)
  hand.write("h² = 169 - 25 = 144", 760.0, 500.0)
  hand.write("h = 12 м", 760.0, 660.0, ink: :green, scale: 4.6)
  hand.sketch("750,700 960,694 1160,698", ink: :green)
  hand.rest(second)
}
