#!/usr/bin/env node
// A page test has only an English keyboard. This presses the keys of others in the built page.
import assert from "node:assert/strict"
import { click, pressKey } from "./browser/controls.mjs"
import { read, withPage } from "./browser/session.mjs"

const tool = () => read(`document.querySelector(".tool[aria-pressed=true]").ariaLabel`)

const english = "qwertyuiopasdfghjklzxcvbnm", ukrainian = "йцукенгшщзфівапролдячсмить"

// The shortcuts that the help lists as a letter by itself.
async function listedLetters() {
  await pressKey("?", { code: "Digit7", modifiers: 8 })
  const listed = await read(`[...document.querySelector("dialog[open]").querySelectorAll("dd")].map(keys => keys.innerText.trim())`)
  await click("Close")
  return listed.filter(keys => /^[a-z]$/i.test(keys)).map(letter => letter.toLowerCase())
}

// The page keeps from the browser just the keys that it takes as shortcuts.
async function isShortcut(key, code) {
  await read(`(addEventListener("keydown", event => window.pressed = event, { capture: true, once: true }), true)`)
  await pressKey(key, { code })
  const isTaken = await read("window.pressed.defaultPrevented")
  if (await read(`!!document.querySelector("dialog[open]")`)) await click("Cancel")
  if (await read(`!!document.querySelector(".take")`)) await click("Discard")
  return isTaken
}

await withPage(async () => {
  for (const stage of ["Tidy", "Share", "Record"]) {
    await click(stage)
    const letters = await listedLetters()
    const working = []
    for (const [i, letter] of [...english].entries()) {
      if (await isShortcut(ukrainian[i], `Key${letter.toUpperCase()}`)) working.push(letter)
    }
    assert.ok(letters.includes("q"), "the help lists the keys")
    assert.deepEqual(working.sort(), letters.sort(), `a Ukrainian keyboard has the letter shortcuts of ${stage}`)
  }

  await pressKey("1", { code: "Digit1" })
  await pressKey("у", { code: "KeyE" })
  assert.equal(await tool(), "Eraser", "E chooses the eraser on a Ukrainian keyboard")

  await pressKey("m", { code: "Semicolon" })
  assert.equal(await tool(), "Move", "a French keyboard's M is the key that types it")
})
