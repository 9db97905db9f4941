// The steps by which erasures.stet's claims are proved. An erasing is a time and a stroke's id.
part of erasures

spec fn is_sorted(times: [Time]) -> Bool {
  every i, a in times {
    every j, b in times {
      if i < j { a <= b }
    }
  }
}

spec fn can_go_on(erasure: Erasure, at: Int, beginnings: [Time]) -> Bool {
  at - erasure.ended_at <= longest_rest
    and every begun in beginnings { not (erasure.before < begun < at) }
}

spec fn ids_between(erasings: [(Time, Int)], after: Int, until: Int) -> [Int] {
  erasings.filter(erasing => after < erasing.0 <= until).map(erasing => erasing.1)
}

spec fn is_group(
  erasure: Erasure,
  erasings: [(Time, Int)],
  beginnings: [Time],
  strokes: [Stroke],
) -> Bool {
  erasure.before < erasure.ended_at
    and erasure.ids == ids_between(erasings, erasure.before, erasure.ended_at)
    and erasure.board_size == strokes.count(stroke => stroke.shows_at(erasure.before))
    and (any erasing in erasings { erasing.0 == erasure.before + 1 })
    and every begun in beginnings { not (erasure.before < begun < erasure.ended_at) }
}

spec fn is_grouping(
  erasures: [Erasure],
  erasings: [(Time, Int)],
  beginnings: [Time],
  strokes: [Stroke],
) -> Bool {
  are_in_order(erasures)
    and erasures.last()?.ended_at == erasings.last()?.0
    and (every erasure in erasures { is_group(erasure, erasings, beginnings, strokes) })
    and (every i in 1..erasures.size {
      not can_go_on(erasures[i - 1], erasures[i].before + 1, beginnings)
    })
    and every erasing in erasings {
      any erasure in erasures { erasure.before < erasing.0 <= erasure.ended_at }
    }
}

proof fn grows_the_last(
  a: [Erasure],
  b: [Erasure],
  erasings: [(Time, Int)],
  at: Time,
  id: Int,
  beginnings: [Time],
  strokes: [Stroke],
) {
  require is_grouping(a, erasings, beginnings, strokes) and a.size > 0 and b.size == a.size

  spec last = a.size - 1

  require every erasing in erasings { erasing.0 <= a[last].ended_at }
  require a[last].ended_at <= at and can_go_on(a[last], at, beginnings)
  require every i in 0..last { identical(b[i], a[i]) }
  require b[last].before == a[last].before and b[last].board_size == a[last].board_size
  require b[last].ended_at == at and b[last].ids == a[last].ids + [id]

  claim is_grouping(b, erasings + [(at, id)], beginnings, strokes)

  prove every i in 0..last { is_group(b[i], erasings + [(at, id)], beginnings, strokes) }

  filter_same(
    erasings,
    erasing => a[last].before < erasing.0 <= a[last].ended_at,
    erasing => a[last].before < erasing.0 <= at,
  )
}

proof fn begins_another(
  a: [Erasure],
  b: [Erasure],
  erasings: [(Time, Int)],
  at: Time,
  id: Int,
  beginnings: [Time],
  strokes: [Stroke],
) {
  require is_grouping(a, erasings, beginnings, strokes) and b.size == a.size + 1
  require if a.last() is some(last) { last.ended_at <= at and not can_go_on(last, at, beginnings) }
  require every i in 0..a.size { identical(b[i], a[i]) }

  spec next = b[a.size]

  require next.before == at - 1 and next.ended_at == at and next.ids == [id]
  require next.board_size == strokes.count(stroke => stroke.shows_at(next.before))

  claim is_grouping(b, erasings + [(at, id)], beginnings, strokes)

  prove if a.size > 0 {
    is_group(a[a.size - 1], erasings, beginnings, strokes) and a[a.size - 1].ended_at < at
  }

  prove every i in 0..a.size { is_group(b[i], erasings + [(at, id)], beginnings, strokes) }

  prove ids_between(erasings, at - 1, at).size == 0
}

proof fn true_of_lesson(
  erasure: Erasure,
  lesson: Lesson,
  erasings: [(Time, Int)],
  beginnings: [Time],
) {
  require is_group(erasure, erasings, beginnings, lesson.strokes)
  require is_permutation(erasings, lesson.strokes.filter_map(erasing_of))
  require every stroke in lesson.strokes { beginnings.has(stroke.begun_at()) }
  claim is_true_of(erasure, lesson)

  counts_agree(lesson.strokes, erasure)
  prove erasure.ids.size
    == erasings.count(erasing => erasure.before < erasing.0 <= erasure.ended_at)
  prove every erasing in erasings {
    any stroke in lesson.strokes { erasing_of(stroke) == erasing }
  }

  prove every stroke in lesson.strokes {
    if erasing_of(stroke) is some(erasing) { erasings.has(erasing) }
  }

  prove every stroke in lesson.strokes {
    if goes_during(stroke, erasure) { erasure.ids.has(stroke.id) }
  }

  prove every id in erasure.ids {
    any stroke in lesson.strokes { stroke.id == id and goes_during(stroke, erasure) }
  }
}

proof fn counts_agree(strokes: [Stroke], erasure: Erasure) {
  claim strokes.filter_map(erasing_of)
      .count(erasing => erasure.before < erasing.0 <= erasure.ended_at)
    == strokes.count(stroke => goes_during(stroke, erasure))

  if strokes.size > 0 { counts_agree(strokes[..strokes.size - 1], erasure) }
}
