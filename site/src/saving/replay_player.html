<script>
// The pupil's player. It follows packing.stet, stroke.stet and outline.stet in the editor.
const byId = id => document.getElementById(id)
const lesson = JSON.parse(byId("lesson").text), pens = JSON.parse(byId("pens").text)
const alphabet = "ABCDEFGHIJKLMNOPQRSTUVWXYZabcdefghijklmnopqrstuvwxyz0123456789-_"

let cursor = 0
function next() {
  for (let total = 0, place = 1; ; place *= 32) {
    const digit = alphabet.indexOf(lesson.strokes[cursor++])
    total += digit % 32 * place
    if (digit < 32) return total % 2 ? -(total + 1) / 2 : total / 2
  }
}

const steps = (count, last) => Array.from({ length: count }, () =>
  ({ x: last.x += next(), y: last.y += next(), at: last.at += next() }))

const duration = next(), strokes = [], nib = { x: 0, y: 0, at: 0 }
for (let erasedAt = 0, shifts = []; cursor < lesson.strokes.length; ) {
  const pen = pens[next()]
  erasedAt += next()
  const points = steps(next(), nib), count = next()
  if (count != -1) shifts = steps(count, { x: 0, y: 0, at: 0 })
  strokes.push({ pen, erasedAt, points, shifts })
}

function outline(line) {
  const isShort = (a, b) => a && b && Math.abs(a.x - b.x) + Math.abs(a.y - b.y) <= 60
  const middle = (a, b) => `${(a.x + b.x) / 2} ${(a.y + b.y) / 2}`
  return `M${line[0].x} ${line[0].y}` + line.map((bend, i) => {
    const before = line[i - 1], after = line[i + 1]
    if (!before && after) return ""
    if (!isShort(before, bend) || !isShort(bend, after)) return `L${bend.x} ${bend.y}`
    return `L${middle(before, bend)}Q${bend.x} ${bend.y} ${middle(bend, after)}`
  }).join("")
}

// A stroke's path is made again only when it has grown or moved.
function draw(svg, time) {
  svg.paths = svg.paths || []
  strokes.forEach(({ pen, erasedAt, points, shifts }, i) => {
    const shows = points[0].at <= time && (erasedAt < 0 || time < erasedAt)
    if (!shows) return svg.paths[i] && svg.paths[i].remove()
    const path = svg.paths[i] = svg.paths[i] || document.createElementNS(svg.namespaceURI, "path")
    if (!path.parentNode) svg.insertBefore(path, svg.paths.slice(i).find(later => later && later.parentNode) || null)
    const line = points.filter(point => point.at <= time)
    const { x, y } = shifts.filter(shift => shift.at <= time).pop() || { x: 0, y: 0 }
    if (path.state == (path.state = `${line.length} ${x} ${y}`)) return
    path.setAttribute("d", outline(line.map(point => ({ x: point.x + x, y: point.y + y }))))
    path.setAttribute("stroke", pen.color)
    path.setAttribute("stroke-width", pen.width)
  })
}

const clock = ticks => `${Math.floor(ticks / 6000)}:${`${Math.floor(ticks / 100) % 60}`.padStart(2, 0)}`
let now = 0, speed = 1, frame = 0

function show(time, isPlaying) {
  now = time
  const question = !isPlaying && lesson.questions.find(question => question.at == now)
  draw(byId("board"), now)
  byId("asking").textContent = question ? question.text : ""
  byId("play").className = isPlaying ? "playing" : question && now < duration ? "asking" : "paused"
  byId("position").value = now
  byId("clock").textContent = `${clock(now)} / ${clock(duration)}`
  if (!isPlaying) cancelAnimationFrame(frame)
}

function playFrom(lastFrame) {
  frame = requestAnimationFrame(thisFrame => {
    const time = Math.min(now + Math.min(thisFrame - (lastFrame || thisFrame), 250) * speed / 10, duration)
    const question = lesson.questions.find(question => now < question.at && question.at <= time)
    playFrom(thisFrame)
    show(question ? question.at : time, !question && time < duration)
  })
}

byId("play").onclick = () => {
  if (byId("play").className == "playing") return show(now, false)
  if (now == duration) {
    show(0, false)
    if (byId("asking").textContent) return
  }
  show(now, true)
  playFrom()
}
byId("speed").onclick = () => byId("speed").textContent = `${speed = speed < 4 ? speed * 2 : 1}×`
byId("position").max = duration
byId("position").oninput = () => show(+byId("position").value, false)
show(0, false)
for (const page of document.querySelectorAll("[data-at]")) draw(page, +page.dataset.at)
byId("notice").remove()
byId("replay").hidden = false
</script>
