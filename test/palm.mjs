#!/usr/bin/env node
// A page test has fingers and a mouse, but no stylus. This gives the built page real pen and touch
// input, through Chromium's DevTools protocol, and reads back what was recorded.
import assert from "node:assert/strict"
import { spawn } from "node:child_process"
import { once } from "node:events"
import { mkdtempSync, readFileSync, rmSync } from "node:fs"
import { createServer } from "node:http"
import { tmpdir } from "node:os"
import { extname, join } from "node:path"
import { setTimeout as sleep } from "node:timers/promises"

const types = { ".html": "text/html", ".js": "text/javascript", ".css": "text/css", ".svg": "image/svg+xml" }
const server = createServer((request, response) => {
  const path = new URL(request.url, "http://site").pathname
  try {
    const body = readFileSync(join(process.env.SITE, path))
    response.writeHead(200, { "content-type": types[extname(path)] ?? "application/octet-stream" }).end(body)
  } catch {
    response.writeHead(404).end()
  }
})
await once(server.listen(0, "127.0.0.1"), "listening")

const folder = mkdtempSync(join(tmpdir(), "palm-"))
const chromium = spawn(
  process.env.CHROME_PATH ?? process.env.CHROME ?? "chromium",
  ["--headless", "--no-sandbox", "--remote-debugging-pipe", "--window-size=1400,900", `--user-data-dir=${folder}`],
  { stdio: ["ignore", "ignore", "pipe", "pipe", "pipe"], timeout: 300_000 },
)

// Chromium's helpers share its stderr, so this waits until they've stopped writing the profile too.
chromium.stderr.resume()
const closed = once(chromium, "close")

// Each message is JSON, and ends with a zero byte.
const waiting = new Map()
let unread = "", lastId = 0, sessionId
chromium.stdio[4].setEncoding("utf8").on("data", chunk => {
  const messages = (unread + chunk).split("\0")
  unread = messages.pop()
  for (const message of messages.map(text => JSON.parse(text))) waiting.get(message.id ?? message.method)?.(message)
})

async function send(method, params = {}) {
  const id = ++lastId
  chromium.stdio[3].write(`${JSON.stringify({ id, method, params, sessionId })}\0`)
  const reply = await Promise.race([new Promise(resolve => waiting.set(id, resolve)), closed])
  assert.ok(reply.result, `${method} failed: ${JSON.stringify(reply)}`)
  return reply.result
}

// Code that's sent while a page is being replaced would be lost with it.
async function load(method, params) {
  const loaded = new Promise(resolve => waiting.set("Page.loadEventFired", resolve))
  await send(method, params)
  await Promise.race([loaded, closed])
}

// Waits until some code in the page has a value, once the page has been drawn.
async function read(code) {
  for (let tries = 0; tries < 600; tries++, await sleep(100)) {
    const expression = `new Promise(requestAnimationFrame).then(() => ${code})`
    const { result, exceptionDetails } = await send("Runtime.evaluate", { expression, awaitPromise: true, returnByValue: true })
    if (!exceptionDetails && result.value != null) return result.value
  }
  assert.fail(`the page never had ${code}`)
}

const click = label =>
  read(`([...document.querySelectorAll("button")].find(it => it.innerText.trim() == "${label}").click(), true)`)

// Each line is drawn across the board, in a row of its own from 1 to 8.
async function place(across, row) {
  const box = await read(`document.querySelector("#board").getBoundingClientRect().toJSON()`)
  return { x: box.x + box.width * across, y: box.y + box.height * row / 9 }
}

const rows = () => read(`[...document.querySelectorAll("#board.recording .writing path")].map(path =>
  [...new Set(path.getAttribute("d").split(/[MLQ]/).slice(1).map(spot => Math.round(spot.split(" ")[1] / 100)))].join())`)

const chosenRows = () => read(`[...document.querySelectorAll("#board .halos path")].map(path =>
  Math.round(path.getAttribute("d").split(/[ L]/)[1] / 100))`)

const pointer = pointerType => {
  const act = (type, across, buttons) => async row =>
    send("Input.dispatchMouseEvent", { type, ...await place(across, row), button: "left", buttons, clickCount: 1, pointerType })
  return { down: act("mousePressed", 0.2, 1), slide: act("mouseMoved", 0.6, 1), up: act("mouseReleased", 0.6, 0) }
}

const touch = (type, across) => async row =>
  send("Input.dispatchTouchEvent", { type, touchPoints: across ? [await place(across, row)] : [] })

const stylus = pointer("pen"), mouse = pointer("mouse")
const hand = { down: touch("touchStart", 0.2), slide: touch("touchMove", 0.6), up: touch("touchEnd") }

async function draw(tool, row) {
  for (const step of [tool.down, tool.slide, tool.up]) await step(row)
}

try {
  const { targetId } = await send("Target.createTarget", { url: "about:blank" })
  sessionId = (await send("Target.attachToTarget", { targetId, flatten: true })).sessionId
  await send("Page.enable")
  await load("Page.navigate", { url: `http://127.0.0.1:${server.address().port}/index.html` })
  await click("New lesson")

  await draw(hand, 1)
  assert.deepEqual(await rows(), ["1"], "a finger writes until there's a stylus")

  await hand.down(8)
  await hand.slide(8)
  await draw(stylus, 2)
  await hand.up()
  assert.deepEqual(await rows(), ["1", "2"], "a palm that lands just before the stylus leaves no mark")

  await stylus.down(3)
  await draw(hand, 8)
  await stylus.slide(3)
  await stylus.up(3)
  assert.deepEqual(await rows(), ["1", "2", "3"], "a palm doesn't bend or end the stylus's stroke")

  for (const stage of ["Tidy", "Share"]) {
    await click(stage)
    await click("Record")
    await draw(hand, 8)
    assert.deepEqual(await rows(), ["1", "2", "3"], `a palm is still ignored after a visit to ${stage}`)
  }

  await draw(mouse, 4)
  await draw(stylus, 5)
  assert.deepEqual(await rows(), ["1", "2", "3", "4", "5"], "the mouse and the stylus still write")

  await load("Page.reload")
  await click("Record")
  await draw(hand, 6)
  assert.deepEqual(await rows(), ["1", "2", "3", "4", "5", "6"], "a reload lets a finger write again")

  await click("Tidy")
  await hand.down(6)
  await stylus.down(2)
  await stylus.up(2)
  await hand.up()
  assert.deepEqual(await chosenRows(), [2], "in Tidy, a palm that lands just before the stylus chooses nothing")

  await hand.down(5)
  await hand.up()
  assert.deepEqual(await chosenRows(), [2], "a palm adds no stroke to those that will be removed")

  await stylus.down(3)
  await hand.down(5)
  await stylus.up(3)
  await hand.up()
  assert.deepEqual(await chosenRows(), [2, 3], "a palm doesn't take the place of the stylus's choice")
} finally {
  chromium.stdio[3].end(`${JSON.stringify({ id: ++lastId, method: "Browser.close" })}\0`)
  await closed
  server.close()
  rmSync(folder, { recursive: true, force: true, maxRetries: 5 })
}
