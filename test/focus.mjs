#!/usr/bin/env node
// A browser moves the focus for a mouse's press, but not for a finger's or a stylus's drag. This drags
// each of them on each thing that takes a drag, and compares where the keys would go afterward.
import assert from "node:assert/strict"
import { boxOf, click, find, pressKey } from "./browser/controls.mjs"
import { read, send, withPage } from "./browser/session.mjs"

// It goes to the left, since a swipe to the right on Share's board is the browser's Back.
async function drag(pointer, selector) {
  const box = await boxOf(find(selector))
  for (const [across, touchType, mouseType] of [
    [0.3, "touchStart", "mousePressed"], [0.1, "touchMove", "mouseMoved"], [0.1, "touchEnd", "mouseReleased"],
  ]) {
    const place = { x: box.x + box.width * across, y: box.y + box.height / 2 }, isDown = touchType != "touchEnd"
    await (pointer == "touch"
      ? send("Input.dispatchTouchEvent", { type: touchType, touchPoints: isDown ? [place] : [] })
      : send("Input.dispatchMouseEvent", { type: mouseType, ...place, button: "left", buttons: +isDown, clickCount: 1, pointerType: pointer }))
  }
}

const focused = () => read(`(it => it == document.body ? "nothing" : it.ariaLabel ?? it.className)(document.activeElement)`)

// For each control that the focus starts on: what has it after the drag, and where Tab then goes.
async function outcomesOf(pointer) {
  const outcomes = {}, playing = ["#board", ".strip", ".ruler input"]
  for (const [stage, selectors] of [["Record", ["#board"]], ["Share", playing], ["Tidy", playing], ["Record here", ["#board"]]]) {
    await click(stage)
    for (const selector of selectors) {
      for (const start of [".title", ".commands button", "[role=tab]", ".deck button"]) {
        await read(`(${find(start)}.focus(), true)`)
        await drag(pointer, selector)
        const focus = await focused()
        await pressKey("Tab", { windowsVirtualKeyCode: 9 })
        outcomes[`${stage}, from ${start} to ${selector}`] = { focus, next: await focused() }
      }
    }
  }
  await click("Discard")
  return outcomes
}

await withPage(async () => {
  const mouse = await outcomesOf("mouse")
  assert.deepEqual([...new Set(Object.values(mouse).map(outcome => outcome.focus))], ["nothing", "Position in the lesson"])
  assert.deepEqual(await outcomesOf("touch"), mouse)

  // This stylus also acts as a mouse, and one on a tablet doesn't.
  await read(`(addEventListener("mousedown", event => event.preventDefault(), true), true)`)
  assert.deepEqual(await outcomesOf("pen"), mouse)
})
