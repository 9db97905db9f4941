#!/usr/bin/env node
// Cuts a long lesson's 199 waits one by one, and undoes them all. Each time is the processor's, and is
// only compared with another from the same run.
import assert from "node:assert/strict"
import { click } from "./browser/controls.mjs"
import { lessonsFrom, msFor, open, savedLesson } from "./browser/long_lesson.mjs"
import { read, withPage } from "./browser/session.mjs"

const [lesson] = lessonsFrom("test/browser/moved_lesson.stet")
const waits = () => read(`document.querySelectorAll(".strip .silence").length`)
const sum = numbers => numbers.reduce((a, b) => a + b)

await withPage(async () => {
  await open(lesson)
  assert.equal(await waits(), 199)

  const times = []
  for (let cuts = 0; cuts < 199; cuts++) {
    times.push(await msFor(() => click(/^Cut the waiting/)))
    assert.ok(times.at(-1) < 10 * times[0], `cut ${cuts + 1} took ${times.at(-1)} ms, and the first ${times[0]}`)
  }
  assert.equal(await waits(), 0)
  const [first, last] = [sum(times.slice(0, 20)) / 20, sum(times.slice(-20)) / 20]
  assert.ok(last < 1.5 * first, `the last cuts took ${last} ms each, and the first ${first}`)

  for (let undos = 0; undos < 199; undos++) await click("Undo")
  assert.equal(await waits(), 199)
  assert.ok(await savedLesson() == lesson, "Undo gives back the lesson as it was opened")
})
