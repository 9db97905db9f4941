// Finding and working the page's controls. `find` and `button` give code to run in the page.
import { read, send } from "./session.mjs"

export const find = selector => `document.querySelector("${selector}")`

// The first button with this label, which is its aria-label or else its text. A string has to be the
// whole label, and a regular expression only has to match it.
export function button(label) {
  const name = "(it.ariaLabel ?? it.textContent).trim()"
  const matches = label instanceof RegExp ? `${label}.test(${name})` : `${name} == "${label}"`
  return `[...document.querySelectorAll("button")].find(it => ${matches})`
}

export const boxOf = element => read(`${element}.getBoundingClientRect().toJSON()`)

// This uses no pointer, so it leaves the focus where it is.
export const click = label => read(`(${button(label)}.click(), true)`)

// Presses a button with a "touch", a "pen" or a "mouse", and waits for the browser to make a click of
// it, which comes a little after a touch ends.
export async function tap(pointerType, label) {
  await read(`(window.clicked = null, addEventListener("click", () => window.clicked = true, { capture: true, once: true }), true)`)
  const box = await boxOf(button(label))
  const middle = { x: box.x + box.width / 2, y: box.y + box.height / 2 }
  if (pointerType == "touch") {
    await send("Input.dispatchTouchEvent", { type: "touchStart", touchPoints: [middle] })
    await send("Input.dispatchTouchEvent", { type: "touchEnd", touchPoints: [] })
  } else {
    for (const type of ["mousePressed", "mouseReleased"]) {
      await send("Input.dispatchMouseEvent", { type, ...middle, button: "left", clickCount: 1, pointerType })
    }
  }
  await read("window.clicked")
}

// `key` is what the layout types. `details` has the event's other fields, such as `code`, which is
// where the key is.
export async function pressKey(key, details = {}) {
  for (const type of ["keyDown", "keyUp"]) await send("Input.dispatchKeyEvent", { type, key, ...details })
}
