// The steps by which cutting.stet's claims are proved.
part of lesson

proof fn same_board(strokes: [Stroke], squeeze: Squeeze, time: Time) {
  require squeeze.keeps(time)
  claim identical(
    marks_at(squeezed(strokes, squeeze), squeeze.new_time(time)),
    marks_at(strokes, time),
  )

  if strokes.size > 0 {
    looks_the_same(strokes[0], squeeze, time)
    same_board(strokes[1..], squeeze, time)
    prove identical(strokes, [strokes[0]] + strokes[1..])
    prove identical(
      squeezed(strokes, squeeze),
      squeezed([strokes[0]], squeeze) + squeezed(strokes[1..], squeeze),
    )
  }
}
