<!doctype html><html lang="en"><meta charset="utf-8">
<meta name="viewport" content="width=device-width,initial-scale=1">
<title>Dashes</title><style>
body { max-width: min(62rem, 135vh); margin: auto; padding: .8rem; background: #f3efe6; color: #23262e; font: 1rem/1.4 system-ui, sans-serif; overflow-wrap: anywhere }
h1, h2 { margin: .3em 0 .5em; font: italic 1.6rem Georgia, serif }
h2 { margin-top: 1.5em }
svg { display: block; border-radius: .5rem; box-shadow: 0 0 0 1px #0002; fill: none; stroke-linecap: round; stroke-linejoin: round;
  background: linear-gradient(90deg, #dbe6f3 1px, #0000 0) 0 0 / 3.125% 100%, linear-gradient(#dbe6f3 1px, #0000 0) 0 0 / 100% 5.556%, #fffefb }
path[stroke-width="34"] { mix-blend-mode: multiply }
p { margin: .6rem 0 0; padding: .6rem .9rem; border-radius: .5rem; background: #ffd84d; color: #3a2c00; font-weight: 600 }
p:empty, #play span { display: none }
div { display: flex; align-items: center; gap: .7rem; margin-top: .6rem; white-space: nowrap }
input { flex: 1; min-width: 0; accent-color: #1f4fc4 }
button { padding: .6rem .8rem; border: 0; border-radius: .5rem; background: #0001; color: inherit; font: inherit; cursor: pointer }
#play { min-width: 6rem; background: #1f4fc4; color: #fff }
#play.paused :first-child, #play.playing :nth-child(2), #play.asking :last-child { display: inline }
figure { margin: 0 0 1.6rem; break-inside: avoid }
figcaption { margin-top: .3rem; color: #5c5a52 }
@media (max-width: 34rem) { div { flex-wrap: wrap } input { order: -1; flex-basis: 100% } #speed { margin-left: auto } }
@media print { body { max-width: none; background: none } main, h2 { display: none } }
</style>

<h1>Dashes</h1>
<main><svg id="board" viewBox="0 0 1600 900"></svg>
<p id="asking" role="status">To see the lesson, open this file in a web browser.</p>
<div><button id="play"><span>Play</span><span>Pause</span><span>Go on</span></button>
<input id="position" type="range" aria-label="Position in the lesson"><span id="clock"></span>
<button id="speed" aria-label="Speed">1×</button></div></main>
<h2>Still pages</h2><figure><svg data-at="1000" viewBox="0 0 1600 900"></svg>
<figcaption>1/1 · 0:10<p>Why 250?</p></figcaption></figure>
<script type="application/json" id="lesson">{"title":"Dashes","strokes":"w-BABEoGUoGkDAUCwCA4SAqfEjDUkSkDAUA","questions":[{"at":250,"text":"Why 250?"}]}</script>
<script type="application/json" id="pens">[{"color":"#1f47b8","width":5},{"color":"#23262e","width":5},{"color":"#d0312d","width":5},{"color":"#16804a","width":5},{"color":"#ffd21f66","width":34}]</script>
<script>
// The pupil's player. It follows packing.stet, stroke.stet and outline.stet in the editor.
const byId = id => document.getElementById(id)
const lesson = JSON.parse(byId("lesson").text), pens = JSON.parse(byId("pens").text)
const alphabet = "ABCDEFGHIJKLMNOPQRSTUVWXYZabcdefghijklmnopqrstuvwxyz0123456789-_"

let cursor = 0
function next() {
  for (let total = 0, place = 1; ; place *= 32) {
    const digit = alphabet.indexOf(lesson.strokes[cursor++])
    total += digit % 32 * place
    if (digit < 32) return total % 2 ? -(total + 1) / 2 : total / 2
  }
}

const steps = (count, last) => Array.from({ length: count }, () =>
  ({ x: last.x += next(), y: last.y += next(), at: last.at += next() }))

const duration = next(), strokes = [], nib = { x: 0, y: 0, at: 0 }
for (let erasedAt = 0, shifts = []; cursor < lesson.strokes.length; ) {
  const pen = pens[next()]
  erasedAt += next()
  const points = steps(next(), nib), count = next()
  if (count != -1) shifts = steps(count, { x: 0, y: 0, at: 0 })
  strokes.push({ pen, erasedAt, points, shifts })
}

function outline(line) {
  const isShort = (a, b) => a && b && Math.abs(a.x - b.x) + Math.abs(a.y - b.y) <= 60
  const middle = (a, b) => `${(a.x + b.x) / 2} ${(a.y + b.y) / 2}`
  return `M${line[0].x} ${line[0].y}` + line.map((bend, i) => {
    const before = line[i - 1], after = line[i + 1]
    if (!before && after) return ""
    if (!isShort(before, bend) || !isShort(bend, after)) return `L${bend.x} ${bend.y}`
    return `L${middle(before, bend)}Q${bend.x} ${bend.y} ${middle(bend, after)}`
  }).join("")
}

// A stroke's path is made again only when it has grown or moved.
function draw(svg, time) {
  svg.paths = svg.paths || []
  strokes.forEach(({ pen, erasedAt, points, shifts }, i) => {
    const shows = points[0].at <= time && (erasedAt < 0 || time < erasedAt)
    if (!shows) return svg.paths[i] && svg.paths[i].remove()
    const path = svg.paths[i] = svg.paths[i] || document.createElementNS(svg.namespaceURI, "path")
    if (!path.parentNode) svg.insertBefore(path, svg.paths.slice(i).find(later => later && later.parentNode) || null)
    const line = points.filter(point => point.at <= time)
    const { x, y } = shifts.filter(shift => shift.at <= time).pop() || { x: 0, y: 0 }
    if (path.state == (path.state = `${line.length} ${x} ${y}`)) return
    path.setAttribute("d", outline(line.map(point => ({ x: point.x + x, y: point.y + y }))))
    path.setAttribute("stroke", pen.color)
    path.setAttribute("stroke-width", pen.width)
  })
}

const clock = ticks => `${Math.floor(ticks / 6000)}:${`${Math.floor(ticks / 100) % 60}`.padStart(2, 0)}`
let now = 0, speed = 1, frame = 0

function show(time, isPlaying) {
  now = time
  const question = !isPlaying && lesson.questions.find(question => question.at == now)
  draw(byId("board"), now)
  byId("asking").textContent = question ? question.text : ""
  byId("play").className = isPlaying ? "playing" : question && now < duration ? "asking" : "paused"
  byId("position").value = now
  byId("clock").textContent = `${clock(now)} / ${clock(duration)}`
  if (!isPlaying) cancelAnimationFrame(frame)
}

function playFrom(lastFrame) {
  frame = requestAnimationFrame(thisFrame => {
    const time = Math.min(now + Math.min(thisFrame - (lastFrame || thisFrame), 250) * speed / 10, duration)
    const question = lesson.questions.find(question => now < question.at && question.at <= time)
    playFrom(thisFrame)
    show(question ? question.at : time, !question && time < duration)
  })
}

byId("play").onclick = () => {
  if (byId("play").className == "playing") return show(now, false)
  if (now == duration) {
    show(0, false)
    if (byId("asking").textContent) return
  }
  show(now, true)
  playFrom()
}
byId("speed").onclick = () => byId("speed").textContent = `${speed = speed < 4 ? speed * 2 : 1}×`
byId("position").max = duration
byId("position").oninput = () => show(+byId("position").value, false)
show(0, false)
for (const page of document.querySelectorAll("[data-at]")) draw(page, +page.dataset.at)
</script>
</html>
