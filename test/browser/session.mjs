// Drives the built page through Chromium's DevTools protocol, for input that a page test can't give.
import assert from "node:assert/strict"
import { spawn } from "node:child_process"
import { once } from "node:events"
import { mkdtempSync, readFileSync, rmSync } from "node:fs"
import { createServer } from "node:http"
import { tmpdir } from "node:os"
import { extname, join } from "node:path"
import { setTimeout as sleep } from "node:timers/promises"

const types = { ".html": "text/html", ".js": "text/javascript", ".css": "text/css", ".svg": "image/svg+xml" }
const server = createServer((request, response) => {
  const path = new URL(request.url, "http://site").pathname
  try {
    const body = readFileSync(join(process.env.SITE, path))
    response.writeHead(200, { "content-type": types[extname(path)] ?? "application/octet-stream" }).end(body)
  } catch {
    response.writeHead(404).end()
  }
})
await once(server.listen(0, "127.0.0.1"), "listening")

const folder = mkdtempSync(join(tmpdir(), "chromium-"))
const chromium = spawn(
  process.env.CHROME_PATH ?? process.env.CHROME ?? "chromium",
  ["--headless", "--no-sandbox", "--remote-debugging-pipe", "--window-size=1400,900", `--user-data-dir=${folder}`],
  { stdio: ["ignore", "ignore", "pipe", "pipe", "pipe"], timeout: 300_000 },
)

// Chromium's helpers share its stderr, so this waits until they've stopped writing the profile too.
chromium.stderr.resume()
const closed = once(chromium, "close")

// Each message is JSON, and ends with a zero byte.
const waiting = new Map()
let unread = "", lastId = 0, sessionId
chromium.stdio[4].setEncoding("utf8").on("data", chunk => {
  const messages = (unread + chunk).split("\0")
  unread = messages.pop()
  for (const message of messages.map(text => JSON.parse(text))) waiting.get(message.id ?? message.method)?.(message)
})

export async function send(method, params = {}) {
  const id = ++lastId
  chromium.stdio[3].write(`${JSON.stringify({ id, method, params, sessionId })}\0`)
  const reply = await Promise.race([new Promise(resolve => waiting.set(id, resolve)), closed])
  assert.ok(reply.result, `${method} failed: ${JSON.stringify(reply)}`)
  return reply.result
}

// Code that's sent while a page is being replaced would be lost with it.
export async function load(method, params) {
  const loaded = new Promise(resolve => waiting.set("Page.loadEventFired", resolve))
  await send(method, params)
  await Promise.race([loaded, closed])
}

// Waits until some code in the page has a value, once the page has been drawn.
export async function read(code) {
  for (let tries = 0; tries < 600; tries++, await sleep(100)) {
    const expression = `new Promise(requestAnimationFrame).then(() => ${code})`
    const { result, exceptionDetails } = await send("Runtime.evaluate", { expression, awaitPromise: true, returnByValue: true })
    if (!exceptionDetails && result.value != null) return result.value
  }
  assert.fail(`the page never had ${code}`)
}

// Opens the page, takes the steps, and closes Chromium.
export async function withPage(steps) {
  try {
    const { targetId } = await send("Target.createTarget", { url: "about:blank" })
    sessionId = (await send("Target.attachToTarget", { targetId, flatten: true })).sessionId
    await send("Page.enable")
    await load("Page.navigate", { url: `http://127.0.0.1:${server.address().port}/index.html` })
    await steps()
  } finally {
    chromium.stdio[3].end(`${JSON.stringify({ id: ++lastId, method: "Browser.close" })}\0`)
    await closed
    server.close()
    rmSync(folder, { recursive: true, force: true, maxRetries: 5 })
  }
}
