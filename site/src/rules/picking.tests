import ./examples { dash, lesson_of }

// Dashes from x = 100 to 150, in the rows at 100 and 120.
fn picked(from: (Int, Int), to: (Int, Int)) -> List<Int> {
  marks = lesson_of([dash(10, 0), dash(12, 20)]).board_at(100)
  picked_by(marks, Spot { x: from.0, y: from.1 }, Spot { x: to.0, y: to.1 })
}

test "a click picks the nearest stroke that's in reach, even between its points" {
  expect picked((125, 109), (125, 109)) == [10]
  expect picked((125, 111), (128, 115)) == [12]
  expect picked((166, 100), (166, 100)) == [10]
  expect picked((167, 100), (167, 100)) == []
}

test "a box picks the strokes that are mostly inside it, from any corner" {
  expect picked((160, 130), (90, 90)) == [10, 12]
  expect picked((90, 110), (160, 90)) == [10]
  expect picked((90, 90), (140, 130)) == []
}

test "stepping either way reaches every stroke in turn" {
  (count, is_forward) = (each(0..5), each(true, false))
  ids = List.filled_by(count, i => 3 * i + 1)
  marks = lesson_of(ids.map(id => dash(id, id))).board_at(100)

  // The stroke that was chosen isn't on this board.
  var chosen = 2, visited = List<Int>()
  for _ in 0..10 {
    chosen = next_to(marks, [chosen], is_forward) else break
    visited.push(chosen)
  }

  round = if is_forward { ids } else { ids.reversed() }
  expect visited == List.filled_by(if count == 0 { 0 } else { 10 }, i => round[i % count])
}
