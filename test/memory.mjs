#!/usr/bin/env node
// Undo keeps 200 steps, so whatever the edit, a step has to cost little more memory than the saved
// lesson does. This repeats each kind of edit on a long lesson, and weighs what the page holds on to.
import assert from "node:assert/strict"
import { click, pressKey } from "./browser/controls.mjs"
import { drag, lessonsFrom, open, savedLesson } from "./browser/long_lesson.mjs"
import { send, withPage } from "./browser/session.mjs"

const [lesson] = lessonsFrom("test/browser/moved_lesson.stet")

async function bytesHeld() {
  await send("HeapProfiler.collectGarbage")
  return (await send("Runtime.getHeapUsage")).usedSize
}

const write = () => drag("#board", 0.1, 0.5)

// A step is a function, or the label of a button to click.
const inTurn = (...steps) => async () => {
  for (const step of steps) await (typeof step == "function" ? step() : click(step))
}

const heavy = []
await withPage(async () => {
  await open(lesson)
  for (const [name, edit] of [
    ["cutting a wait", inTurn(/^Cut the waiting/)],
    ["cutting a passage", inTurn(() => drag(".strip", 0.01, 0.015), () => pressKey("x"))],
    ["removing a stroke", inTurn(() => pressKey("n"), "Remove everywhere")],
    ["adding a question", inTurn(() => pressKey("ArrowRight"), "Add here", "Keep question")],
    ["Record here", inTurn("Record here", write, "Keep")],
    ["Rewrite", inTurn(() => pressKey("p"), "Rewrite", write, "Keep")],
    ["Undo", inTurn("Undo")],
    ["Redo", inTurn("Redo")],
    ["writing in a take", inTurn(() => pressKey("r"), write)],
    ["writing in Record", inTurn("Record", write)],
  ]) {
    // The best of three tries, since any one may pay for compiling, or for what's drawn.
    let bytes = Infinity
    for (let tries = 0; tries < 3; tries++) {
      const [held, saved] = [await bytesHeld(), await savedLesson()]
      await edit()
      assert.ok(await savedLesson() != saved, `${name} changes the lesson`)
      bytes = Math.min(bytes, await bytesHeld() - held)
    }
    if (bytes > 5 * lesson.length) heavy.push(`${name} keeps ${bytes} bytes, and the lesson is saved in ${lesson.length}`)
  }
})

assert.deepEqual(heavy, [])
