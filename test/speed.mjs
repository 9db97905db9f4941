#!/usr/bin/env node
// Times the built page on a lesson of 45 minutes. Each time is the processor's, and is only compared
// with another from the same run, so that a slow or busy machine gives the same verdict.
import assert from "node:assert/strict"
import { click } from "./browser/controls.mjs"
import { drag, lessonsFrom, msFor, open } from "./browser/long_lesson.mjs"
import { read, withPage } from "./browser/session.mjs"

const [wiped, wipedAllOut, neverWiped, neverWipedAllOut] = lessonsFrom("test/speed/lesson.stet")

// The best of three tries, since any one may pay for compiling or for collecting garbage.
async function timeOf(step, { before, after } = {}) {
  let best = Infinity
  for (let tries = 0; tries < 3; tries++) {
    await before?.()
    best = Math.min(best, await msFor(step))
    await after?.()
  }
  return best
}

const slow = []
function limit(name, ms, mostMs) {
  if (ms > mostMs) slow.push(`${name} took ${Math.round(ms)} ms, and may take ${Math.round(mostMs)}`)
}

await withPage(async () => {
  await open(wiped)

  // Deleting a question costs just what every edit has to, which is saving and drawing the lesson.
  const undo = () => click("Undo"), choosePassage = () => drag(".strip", 0.1, 0.2)
  const chooseStrokes = async () => { await choosePassage(); await drag("#board", 0.01, 0.5) }
  const leastEdit = await timeOf(() => click(/^Delete the question/), { after: undo })
  for (const [name, step, before] of [
    ["cutting a wait", () => click(/^Cut the waiting/)],
    ["cutting all the waits", () => click("Cut all 125 waits")],
    ["cutting a passage", () => click(/^Cut 4:/), choosePassage],
    ["removing a slip", () => click(/^Remove the writing/)],
    ["removing boxed strokes", () => click("Remove everywhere"), chooseStrokes],
  ]) limit(name, await timeOf(step, { before, after: undo }), 6 * leastEdit)

  // A drag in Share only moves the playhead.
  await click("Share")
  const leastDrag = await timeOf(choosePassage)
  await click("Tidy")
  for (const [name, step, before] of [
    ["dragging out a passage", choosePassage],
    ["dragging a passage's end", () => drag(".strip", 0.2, 0.3), choosePassage],
    ["boxing strokes", () => drag("#board", 0.01, 0.5), choosePassage],
  ]) limit(name, await timeOf(step, { before, after: () => click("Cancel") }), 4 * leastDrag)

  // A stroke is timed from the press until it has been saved. The takes go near the lesson's start.
  await open(neverWiped)
  const writeStroke = () => drag("#board", 0.1, 0.5)
  await click("Record")
  const inRecord = await timeOf(writeStroke)
  await click("Tidy")
  await drag(".strip", 0.05, 0.05)
  await click("Record here")
  assert.ok(await read(`document.querySelectorAll(".upcoming path").length`) > 2500)
  limit("writing in a take", await timeOf(writeStroke), 1.5 * inRecord)
  await click("Discard")
  await drag("#board", 0.01, 0.5)
  await click("Rewrite")
  limit("rewriting", await timeOf(writeStroke), 1.5 * inRecord)
  await click("Discard")

  // Each edit has to find the pages that are out again. These lessons have 12 and 111 of them.
  for (const lesson of [wipedAllOut, neverWipedAllOut]) {
    await open(lesson)
    await drag(".strip", 0.05, 0.05)
    await click("Record here")
    limit("writing in a take with pages out", await timeOf(writeStroke), 2 * inRecord)
    await click("Record")
    limit("writing in Record with pages out", await timeOf(writeStroke), 2 * inRecord)
  }
})

assert.deepEqual(slow, [])
