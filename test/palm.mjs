#!/usr/bin/env node
// A page test has fingers and a mouse, but no stylus. This gives the built page real pen and touch
// input, and reads back what was recorded.
import assert from "node:assert/strict"
import { click, load, read, send, withPage } from "./browser/session.mjs"

// Each line is drawn across the board, in a row of its own from 1 to 8.
async function place(across, row) {
  const box = await read(`document.querySelector("#board").getBoundingClientRect().toJSON()`)
  return { x: box.x + box.width * across, y: box.y + box.height * row / 9 }
}

const rows = () => read(`[...document.querySelectorAll("#board.recording .writing path")].map(path =>
  [...new Set(path.getAttribute("d").split(/[MLQ]/).slice(1).map(spot => Math.round(spot.split(" ")[1] / 100)))].join())`)

const chosenRows = () => read(`[...document.querySelectorAll("#board .halos path")].map(path =>
  Math.round(path.getAttribute("d").split(/[ L]/)[1] / 100))`)

const pointer = pointerType => {
  const act = (type, across, buttons) => async row =>
    send("Input.dispatchMouseEvent", { type, ...await place(across, row), button: "left", buttons, clickCount: 1, pointerType })
  return { down: act("mousePressed", 0.2, 1), slide: act("mouseMoved", 0.6, 1), up: act("mouseReleased", 0.6, 0) }
}

const touch = (type, across) => async row =>
  send("Input.dispatchTouchEvent", { type, touchPoints: across ? [await place(across, row)] : [] })

const stylus = pointer("pen"), mouse = pointer("mouse")
const hand = { down: touch("touchStart", 0.2), slide: touch("touchMove", 0.6), up: touch("touchEnd") }

async function draw(tool, row) {
  for (const step of [tool.down, tool.slide, tool.up]) await step(row)
}

await withPage(async () => {
  await click("New lesson")

  await draw(hand, 1)
  assert.deepEqual(await rows(), ["1"], "a finger writes until there's a stylus")

  await hand.down(8)
  await hand.slide(8)
  await draw(stylus, 2)
  await hand.up()
  assert.deepEqual(await rows(), ["1", "2"], "a palm that lands just before the stylus leaves no mark")

  await stylus.down(3)
  await draw(hand, 8)
  await stylus.slide(3)
  await stylus.up(3)
  assert.deepEqual(await rows(), ["1", "2", "3"], "a palm doesn't bend or end the stylus's stroke")

  for (const stage of ["Tidy", "Share"]) {
    await click(stage)
    await click("Record")
    await draw(hand, 8)
    assert.deepEqual(await rows(), ["1", "2", "3"], `a palm is still ignored after a visit to ${stage}`)
  }

  await draw(mouse, 4)
  await draw(stylus, 5)
  assert.deepEqual(await rows(), ["1", "2", "3", "4", "5"], "the mouse and the stylus still write")

  await load("Page.reload")
  await click("Record")
  await draw(hand, 6)
  assert.deepEqual(await rows(), ["1", "2", "3", "4", "5", "6"], "a reload lets a finger write again")

  await click("Tidy")
  await hand.down(6)
  await stylus.down(2)
  await stylus.up(2)
  await hand.up()
  assert.deepEqual(await chosenRows(), [2], "in Tidy, a palm that lands just before the stylus chooses nothing")

  await hand.down(5)
  await hand.up()
  assert.deepEqual(await chosenRows(), [2], "a palm adds no stroke to those that will be removed")

  await stylus.down(3)
  await hand.down(5)
  await stylus.up(3)
  await hand.up()
  assert.deepEqual(await chosenRows(), [2, 3], "a palm doesn't take the place of the stylus's choice")
})
