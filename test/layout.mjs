#!/usr/bin/env node
// A page test has only an English keyboard. This presses the keys of others in the built page.
import assert from "node:assert/strict"
import { click, read, send, withPage } from "./browser/session.mjs"

// `key` is what the layout types, and `code` is where the key is.
async function press(key, code, modifiers = 0) {
  for (const type of ["keyDown", "keyUp"]) await send("Input.dispatchKeyEvent", { type, key, code, modifiers })
}

const tool = () => read(`document.querySelector(".tool[aria-pressed=true]").ariaLabel`)

await withPage(async () => {
  await click("Record")
  await press("у", "KeyE")
  assert.equal(await tool(), "Eraser", "E chooses the eraser on a Ukrainian keyboard")
})
