// What the scripts that work on a long lesson share.
import { execFileSync } from "node:child_process"
import { boxOf, click, find } from "./controls.mjs"
import { load, read, send } from "./session.mjs"

// The saved lessons that a program prints, one on each line.
export const lessonsFrom = program =>
  execFileSync("stet", ["run", program], { encoding: "utf8", timeout: 300_000, stdio: "pipe" }).split("\n")

// Drags across an element in 20 moves. `from` and `to` are shares of its width.
export async function drag(selector, from, to) {
  const box = await boxOf(find(selector))
  const act = (type, share, buttons) => send("Input.dispatchMouseEvent",
    { type, x: box.x + box.width * share, y: box.y + box.height * share, button: "left", buttons, clickCount: 1 })
  await act("mousePressed", from, 1)
  for (let move = 1; move <= 20; move++) await act("mouseMoved", from + (to - from) * move / 20, 1)
  await act("mouseReleased", to, 0)
}

const key = `Object.keys(localStorage).find(key => key.endsWith("lesson"))`

export const savedLesson = () => read(`localStorage.getItem(${key})`)

export async function open(lesson) {
  // An edit to the sample shows where a lesson is kept.
  if (await read(`!${key}`)) await click(/^Cut all/)
  await read(`(localStorage.setItem(${key}, ${JSON.stringify(lesson)}), true)`)
  await load("Page.reload")
  await send("Performance.enable", { timeDomain: "threadTicks" })
}

const busyMs = async () =>
  1000 * (await send("Performance.getMetrics")).metrics.find(metric => metric.name == "TaskDuration").value

// The processor's time for a step, until the page has been drawn.
export async function msFor(step) {
  await read("true")
  const start = await busyMs()
  await step()
  await read("true")
  return await busyMs() - start
}
