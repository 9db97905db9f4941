// A board's writing, on the squared paper of a school exercise book.
import ../rules/geometry { board_height, board_width }
import ../rules/outline { outline }
import ../rules/stroke { Mark }
import ../words { say }

pub view Paper(marks: [Mark], children: view(), ...svg) {
  <svg
    class="paper"
    viewBox="0 0 {board_width} {board_height}"
    role="img"
    aria-label={say(:board(marks.size))}
    ...
  >
    children()
    <g class="writing">
      for mark in marks { <Line mark={mark}/> }
    </g>
  </svg>
}

view Line(mark: Mark) {
  <path
    class.highlight={mark.ink == :highlighter}
    d={outline(mark.line)}
    stroke={mark.ink.color}
    stroke-width={mark.ink.width}
  />
}

// A glow under some of the marks, to show that they're chosen.
pub view Halos(marks: [Mark], ids: [Int], is_doomed: Bool = false) {
  <g class="halos" class.is-doomed={is_doomed}>
    for mark in marks if ids.has(mark.id) {
      <path d={outline(mark.line)} stroke-width={mark.ink.width + 20}/>
    }
  </g>
}
