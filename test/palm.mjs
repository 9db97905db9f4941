#!/usr/bin/env node
// A page test has fingers and a mouse, but no stylus. This gives the built page real pen and touch
// input, and reads back what was recorded.
import assert from "node:assert/strict"
import { boxOf, button, click, find, pressKey, tap } from "./browser/controls.mjs"
import { load, read, send, withPage } from "./browser/session.mjs"

// Each line is drawn across the board, in a row of its own from 1 to 8.
async function place(across, row) {
  const box = await boxOf(find("#board"))
  return { x: box.x + box.width * across, y: box.y + box.height * row / 9 }
}

const rows = () => read(`[...document.querySelectorAll("#board.recording .writing path")].map(path =>
  [...new Set(path.getAttribute("d").split(/[MLQ]/).slice(1).map(spot => Math.round(spot.split(" ")[1] / 100)))].join())`)

const chosenRows = () => read(`[...document.querySelectorAll("#board .halos path")].map(path =>
  Math.round(path.getAttribute("d").split(/[ L]/)[1] / 100))`)

const pointer = pointerType => {
  const act = (type, across, buttons) => async row =>
    send("Input.dispatchMouseEvent", { type, ...await place(across, row), button: "left", buttons, clickCount: 1, pointerType })
  return { down: act("mousePressed", 0.2, 1), slide: act("mouseMoved", 0.6, 1), up: act("mouseReleased", 0.6, 0) }
}

const touch = (type, across) => async row =>
  send("Input.dispatchTouchEvent", { type, touchPoints: across ? [await place(across, row)] : [] })

const stylus = pointer("pen"), mouse = pointer("mouse")
const hand = { down: touch("touchStart", 0.2), slide: touch("touchMove", 0.6), up: touch("touchEnd") }

async function draw(tool, row) {
  for (const step of [tool.down, tool.slide, tool.up]) await step(row)
}

const pressSpace = () => pressKey(" ", { code: "Space", windowsVirtualKeyCode: 32, text: " " })

await withPage(async () => {
  await click("New lesson")

  await draw(hand, 1)
  assert.deepEqual(await rows(), ["1"], "a finger writes until there's a stylus")

  await hand.down(8)
  await hand.slide(8)
  await draw(stylus, 2)
  await hand.up()
  assert.deepEqual(await rows(), ["1", "2"], "a palm that lands just before the stylus leaves no mark")

  await stylus.down(3)
  await draw(hand, 8)
  await stylus.slide(3)
  await stylus.up(3)
  assert.deepEqual(await rows(), ["1", "2", "3"], "a palm doesn't bend or end the stylus's stroke")

  for (const stage of ["Tidy", "Share"]) {
    await click(stage)
    await click("Record")
    await draw(hand, 8)
    assert.deepEqual(await rows(), ["1", "2", "3"], `a palm is still ignored after a visit to ${stage}`)
  }

  await draw(mouse, 4)
  await draw(stylus, 5)
  assert.deepEqual(await rows(), ["1", "2", "3", "4", "5"], "the mouse and the stylus still write")

  await load("Page.reload")
  await click("Record")
  await draw(hand, 6)
  assert.deepEqual(await rows(), ["1", "2", "3", "4", "5", "6"], "a reload lets a finger write again")

  await click("Tidy")
  await hand.down(6)
  await stylus.down(2)
  await stylus.up(2)
  await hand.up()
  assert.deepEqual(await chosenRows(), [2], "in Tidy, a palm that lands just before the stylus chooses nothing")

  await hand.down(5)
  await hand.up()
  assert.deepEqual(await chosenRows(), [2], "a palm adds no stroke to those that will be removed")

  await stylus.down(3)
  await hand.down(5)
  await stylus.up(3)
  await hand.up()
  assert.deepEqual(await chosenRows(), [2, 3], "a palm doesn't take the place of the stylus's choice")

  const wipe = "Wipe the board", four = ["1", "2", "3", "4"]
  await click("Record")
  await tap("mouse", wipe)
  assert.deepEqual(await rows(), [], "the mouse still wipes the board")

  // A button that a palm gave the focus to would take the Space with which she pauses.
  for (const row of four) await draw(stylus, row)
  for (const label of await read(`[...document.querySelectorAll(".toolbox button")].map(it => it.ariaLabel ?? it.textContent.trim())`)) {
    await tap("touch", label)
    await pressSpace()
    assert.deepEqual(await rows(), four, `a palm on ${label} loses no writing`)
    if (await read(`!!document.querySelector("dialog[open]")`)) await click("Cancel")
  }

  await tap("touch", wipe)
  assert.deepEqual(await rows(), four, "a palm doesn't wipe the board")

  await tap("touch", "Red pen")
  assert.equal(await read(`${button("Red pen")}.ariaPressed`), "true", "a finger still chooses a pen")

  await tap("pen", wipe)
  assert.deepEqual(await rows(), [], "the stylus wipes the board")

  await draw(stylus, 1)
  await read(`(${button(wipe)}.focus(), true)`)
  await tap("touch", wipe)
  await pressSpace()
  assert.deepEqual(await rows(), [], "the keyboard wipes the board, even just after a palm")

  await load("Page.reload")
  await click("Record")
  await draw(hand, 1)
  assert.deepEqual(await rows(), ["1"])
  await tap("touch", wipe)
  assert.deepEqual(await rows(), [], "a reload lets a finger wipe the board again")

  await click("Tidy")
  await click("Record here")
  await draw(stylus, 2)
  await draw(hand, 8)
  await tap("touch", "Discard")
  await pressSpace()
  assert.deepEqual(await rows(), ["2"], "a palm neither writes in a take nor discards it")

  await tap("pen", "Discard")
  assert.equal(await read(`!!${button("Record here")}`), true, "the stylus discards a take")
})
