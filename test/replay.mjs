#!/usr/bin/env node
// The pupil's player is JavaScript, which no proof reaches. This opens real replays in Chromium, and
// compares what they draw with the editor's own boards.
import assert from "node:assert/strict"
import { execFileSync } from "node:child_process"
import { mkdtempSync, rmSync, writeFileSync } from "node:fs"
import { tmpdir } from "node:os"
import { join } from "node:path"

const run = (program, words) =>
  execFileSync(program, words, { encoding: "utf8", maxBuffer: 1 << 28, timeout: 300_000, stdio: "pipe" })

// This runs inside the replay, and uses its controls as a pupil would.
function watch(moments) {
  const $ = selector => document.querySelector(selector)
  const pathsIn = svg => [...svg.children].map(path =>
    ["stroke", "stroke-width", "d"].map(name => path.getAttribute(name)).join(" "))
  const seek = at => { $("#position").value = at; $("#position").dispatchEvent(new Event("input")) }

  const pages = [...document.querySelectorAll("figure svg")].map(svg => ({ at: +svg.dataset.at, paths: pathsIn(svg) }))
  const captions = [...document.querySelectorAll("figcaption")].map(caption =>
    [...caption.querySelectorAll("p")].map(line => line.textContent))
  const boards = moments.map(at => (seek(at), { at, paths: pathsIn($("#board")) }))

  // Frames come when the test says so, ten to the second.
  let waiting, clock = 1000
  window.requestAnimationFrame = callback => waiting = callback
  window.cancelAnimationFrame = () => waiting = null
  const length = +$("#position").max
  const stop = () => ({
    at: +$("#position").value, text: $("#asking").textContent, button: $("#play").innerText, paths: pathsIn($("#board")),
  })

  // Presses Play at each stop until the end. A question at the very start shows before any press.
  function playThrough() {
    const started = clock
    seek(0)
    const stops = stop().text ? [stop()] : []
    while (stop().at < length && stops.length < 20) {
      $("#play").click()
      while (waiting) waiting(clock += 100)
      stops.push(stop())
    }
    return { stops, seconds: (clock - started) / 1000 }
  }

  const plain = playThrough()
  $("#speed").click()
  $("#speed").click()
  return { pages, captions, boards, length, plain, fast: playThrough() }
}

// This runs in a blank page, and lists what shows of a replay in a frame.
async function preview({ html, allowsScripts }) {
  const sandbox = `allow-same-origin ${allowsScripts ? "allow-scripts" : ""}`
  const frame = Object.assign(document.createElement("iframe"), { sandbox, srcdoc: html })
  await new Promise(loaded => { frame.onload = loaded; document.body.append(frame) })
  return [...frame.contentDocument.body.querySelectorAll("*")].filter(it => it.checkVisibility()).map(it => it.innerText ?? it.tagName)
}

// Opens some HTML, and calls a function in it.
function seenIn(html, look, argument) {
  // Chromium prints the page as HTML, which would escape a question's < and &.
  const report = seen => document.body.textContent = `SEEN ${encodeURIComponent(JSON.stringify(seen))} END`
  const call = `(${look})(${JSON.stringify(argument).replaceAll("<", "\\u003c")})`
  const file = join(folder, "replay.html")
  writeFileSync(file, `${html}<script>Promise.resolve(${call}).then(${report})</script>`)
  const chromium = process.env.CHROME_PATH ?? process.env.CHROME ?? "chromium"
  const page = run(chromium, ["--headless", "--no-sandbox", `--user-data-dir=${folder}/profile`, "--dump-dom", `file://${file}`])
  return JSON.parse(decodeURIComponent(page.match(/SEEN (%.*) END/s)[1]))
}

const blank = `<meta charset="utf-8"><body>`, notice = "To see the lesson, open this file in a web browser."
const folder = mkdtempSync(join(tmpdir(), "replay-"))
try {
  const cases = JSON.parse(run("stet", ["run", "test/replay/cases.stet"])), [sample] = cases
  const shown = (html, allowsScripts) => seenIn(blank, preview, { html, allowsScripts })
  for (const [why, html, allowsScripts] of [
    ["scripts are off", sample.replay, false],
    ["scripts and styles are taken out", sample.replay.replace(/<(script|style).*?<\/\1>/gs, ""), true],
    ["the download is cut short", sample.replay.slice(0, -1000), true],
  ]) assert.deepEqual(shown(html, allowsScripts), [sample.title, notice], `just the title and the notice show if ${why}`)

  const playing = shown(sample.replay, true)
  assert.ok(!playing.includes(notice), "the notice goes once the player runs")
  assert.equal(playing.filter(it => it == "svg").length, 1 + 4, "the board and the four pages show")

  assert.deepEqual(cases.slice(-2).map(it => it.pages.length), [3, 0], "the last two have pages left out")
  for (const { replay, boards, pages, captions, stops } of cases) {
    const seen = seenIn(replay, watch, boards.map(board => board.at))
    assert.deepEqual(seen.boards, boards)
    assert.deepEqual(seen.pages, pages)
    assert.deepEqual(seen.captions, captions)
    assert.deepEqual(seen.plain.stops, stops)
    assert.deepEqual(seen.fast.stops, stops, "no question is skipped at four times the speed")
    assert.ok(Math.abs(seen.plain.seconds - seen.length / 100) < 1, "it plays at the speed that it was recorded")
    assert.ok(Math.abs(seen.fast.seconds - seen.length / 400) < 1, "it plays at four times that speed")
  }
} finally {
  rmSync(folder, { recursive: true, force: true, maxRetries: 5 })
}
