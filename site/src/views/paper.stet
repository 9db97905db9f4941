// A board's writing, on the squared paper of a school exercise book.
import ../rules/geometry { Area, Spot, board_height, board_width }
import ../rules/outline { outline }
import ../rules/picking { area_of }
import ../rules/stroke { Mark }
import ../words { say }

// `older` is drawn under `marks`. It's from another lesson, so its ids may be the same as theirs.
pub view Paper(marks: [Mark], older: [Mark] = [], children: view(), ...svg) {
  <svg
    class="paper"
    viewBox="0 0 {board_width} {board_height}"
    role="img"
    aria-label={say(:board(older.size + marks.size))}
    ...
  >
    children()
    <g class="writing">
      for mark in older { <Line mark={mark}/> }
      for mark in marks { <Line mark={mark}/> }
    </g>
  </svg>
}

pub view Line(mark: Mark) {
  <path
    class.highlight={mark.ink == :highlighter}
    d={outline(mark.line)}
    stroke={mark.ink.color}
    stroke-width={mark.ink.width}
  />
}

// A glow under some of the marks, to show that they're chosen.
pub view Halos(marks: [Mark], ids: [Int], is_doomed: Bool = false) {
  <g class="halos" class.is-doomed={is_doomed}>
    for mark in marks if ids.has(mark.id) {
      <path d={outline(mark.line)} stroke-width={mark.ink.width + 20}/>
    }
  </g>
}

// Writing that isn't on the board, but that she needs to see during a take. It lies over a Paper.
pub view Ghosts(upcoming: [Mark], replaced: [Mark]) {
  <svg class="ghosts" viewBox="0 0 {board_width} {board_height}" aria-hidden="true">
    <g class="upcoming">
      for mark in upcoming { <Line mark={mark}/> }
    </g>
    <g class="replaced">
      for mark in replaced { <path d={outline(mark.line)}/> }
    </g>
  </svg>
}

pub view Marquee(area: Area) {
  <rect
    class="marquee"
    x={area.left}
    y={area.top}
    width={area.width()}
    height={area.height()}
    rx="8"
  />
}

// A close-up of a few marks.
pub view Snippet(marks: [Mark]) {
  area = area_of(marks, marks.map(mark => mark.id))?.grown(20) else return

  <svg
    class="snippet"
    viewBox="{area.left} {area.top} {area.width()} {area.height()}"
    aria-hidden="true"
  >
    for mark in marks { <Line mark={mark}/> }
  </svg>
}

// Where a pointer is on the Paper that heard it.
pub fn spot_under(event: PointerEvent) -> Spot {
  Spot.near(event.x * F64(board_width) / event.width, event.y * F64(board_height) / event.height)
}
