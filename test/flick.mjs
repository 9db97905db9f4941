#!/usr/bin/env node
// If a finger is still moving as it lifts, Chromium may start a fling that scrolls nothing, and spend
// the next tap on stopping it. This flicks each thing that takes a drag, and then taps a button.
import { boxOf, button, click, find, tap } from "./browser/controls.mjs"
import { read, send, withPage } from "./browser/session.mjs"

// `fingersAt` gives where the fingers are, as the gesture goes from 0 to 1. Each event carries its
// own time, so the gesture is as quick on a slow machine.
async function gesture(steps, fingersAt) {
  const start = Date.now() / 1000
  const touch = (type, step, touchPoints) =>
    send("Input.dispatchTouchEvent", { type, touchPoints, timestamp: start + step / 100 })
  await touch("touchStart", 0, fingersAt(0))
  for (let step = 1; step <= steps; step++) await touch("touchMove", step, fingersAt(step / steps))
  await touch("touchEnd", steps, [])
}

async function flick(selector, from, to) {
  const box = await boxOf(find(selector))
  await gesture(6, part => [{ x: box.x + box.width * (from + (to - from) * part), y: box.y + box.height / 2 }])
}

const has = code => read(`${code} || null`)
const hasStrokes = count => has(`document.querySelectorAll("#board .writing path").length == ${count}`)

await withPage(async () => {
  await send("Emulation.setTouchEmulationEnabled", { enabled: true, maxTouchPoints: 2 })
  await click("New lesson")

  await flick("#board", 0.1, 0.4)
  await flick("#board", 0.6, 0.9)
  await hasStrokes(2)
  await tap("touch", "Eraser")
  await has(`${button("Eraser")}.ariaPressed == "true"`)

  // This one begins on a stroke, which is gone before the finger lifts.
  await flick("#board", 0.2, 0.5)
  await hasStrokes(1)
  await tap("touch", "Tidy")
  await has(find("#board.picking"))

  await flick("#board", 0.5, 0.95)
  await tap("touch", "Share")
  await has(`!${find("#board.picking")}`)

  await flick(".strip", 0.2, 0.6)
  await tap("touch", "Tidy")
  await has(find("#board.picking"))

  // The second begins on the chosen passage, and takes one of its ends past the other.
  await flick(".strip", 0.4, 0.6)
  await has(find(".strip .chosen"))
  await flick(".strip", 0.4, 0.8)
  await tap("touch", "Share")
  await has(`!${find("#board.picking")}`)

  // The browser still gets the gestures that aren't drags.
  await click("Tidy")
  await send("Emulation.setDeviceMetricsOverride", { width: 400, height: 500, deviceScaleFactor: 1, mobile: true })
  await has(`innerWidth == 400`)
  await read(`(${find(".strip")}.scrollIntoView({ block: "center" }), true)`)
  const strip = await boxOf(find(".strip"))
  await read(`(addEventListener("scrollend", () => window.restedAt = scrollY), true)`)
  const before = await read("scrollY")
  await gesture(6, part => [{ x: strip.x + 100 + 30 * part, y: strip.y + 20 - 120 * part }])
  await has(`window.restedAt > ${before}`)

  await click("Share")
  await click("Tidy")
  await read(`(${find("#board")}.scrollIntoView({ block: "center" }), true)`)
  const board = await boxOf(find("#board"))
  await gesture(6, part =>
    [-1, 1].map(side => ({ x: board.x + board.width / 2 + side * (30 + 100 * part), y: board.y + board.height / 2 })))
  await has(`visualViewport.scale > 1`)
})
