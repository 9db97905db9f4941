// The steps by which recording.stet's claims are proved.
part of lesson

proof fn board_after_move(a: [Stroke], b: [Stroke], ids: [Int], by: Offset, at: Time) {
  require a.size == b.size
  require every i, stroke in a {
    b[i].shows_at(at) == stroke.shows_at(at)
      and if stroke.shows_at(at) { follows_move(stroke.mark_at(at), b[i].mark_at(at), ids, by) }
  }

  claim marks_at(b, at).size == marks_at(a, at).size
  claim every i, mark in marks_at(a, at) { follows_move(mark, marks_at(b, at)[i], ids, by) }

  if a.size > 0 { board_after_move(a[1..], b[1..], ids, by, at) }
}

proof fn board_after_erasure(a: [Stroke], b: [Stroke], ids: [Int], at: Time) {
  require a.size == b.size
  require every i, stroke in a {
    identical(b[i], if ids.has(stroke.id) { stroke.erased(at) } else { stroke })
  }

  claim identical(marks_at(b, at), marks_at(a, at).filter(mark => not ids.has(mark.id)))

  if a.size > 0 { board_after_erasure(a[1..], b[1..], ids, at) }
}
