// Turns a stroke's points into SVG path data.
import ./geometry { Spot }

// A pen that's writing never jumps this far, so a longer side is taken to be meant as straight.
const longest_curved_side = 60

// Each bend is rounded, from the middle of one side to the middle of the next.
pub fn outline(line: [Spot]) -> Text {
  first = line.first() else return ""
  var path = "M{first.x} {first.y}"
  for i in 1..line.size - 1 {
    (before, bend, after) = (line[i - 1], line[i], line[i + 1])
    if is_short(before, bend) and is_short(bend, after) {
      path.add("L{middle(before, bend)}Q{bend.x} {bend.y} {middle(bend, after)}")
    } else {
      path.add("L{bend.x} {bend.y}")
    }
  }

  // A line to where it already is makes a single point show as a dot.
  last = line[line.size - 1]
  path + "L{last.x} {last.y}"
}

fn is_short(a: Spot, b: Spot) -> Bool {
  (a.x - b.x).abs() + (a.y - b.y).abs() <= longest_curved_side
}

fn middle(a: Spot, b: Spot) -> Text { "{half(a.x + b.x)} {half(a.y + b.y)}" }

fn half(sum: Int) -> Text {
  if sum % 2 == 0 { "{sum / 2}" } else { "{sum / 2}.5" }
}

expect outline([Spot { x: 1, y: 2 }]) == "M1 2L1 2"

expect outline([Spot { x: 0, y: 0 }, Spot { x: 9, y: 0 }, Spot { x: 9, y: 8 }])
  == "M0 0L4.5 0Q9 0 9 4L9 8"

expect outline([Spot { x: 0, y: 0 }, Spot { x: 90, y: 0 }, Spot { x: 90, y: 8 }])
  == "M0 0L90 0L90 8"
