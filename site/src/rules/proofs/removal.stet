// The steps by which removal.stet's claims are proved.
part of lesson

proof fn board_of_others(strokes: [Stroke], ids: [Int], time: Int) {
  claim identical(
    marks_at(others(strokes, ids), time),
    marks_at(strokes, time).filter(mark => not ids.has(mark.id)),
  )

  if strokes.size > 0 { board_of_others(strokes[1..], ids, time) }
}
