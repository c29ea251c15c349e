#!/usr/bin/env node
// Has the browser refuse the clipboard, which a page test can't.
import assert from "node:assert/strict"
import { test } from "node:test"
import { startChromium } from "./support/chromium.mjs"

const chromium = await startChromium("studio.js")

const refusal = `navigator.clipboard.write = navigator.clipboard.writeText =
  () => Promise.reject(new DOMException("It's not allowed.", "NotAllowedError"))`

test("Copy link says when the browser refuses, and isn't a step to undo", async () => {
  const { toast, canUndo } = await chromium.run({ setup: refusal }, async () => {
    await studio.click("Copy link")
    await studio.wait(100)
    return {
      toast: document.querySelector(".toast").textContent,
      canUndo: !document.querySelector("[aria-label=Undo]").disabled,
    }
  })

  // The cross is the toast's own button.
  assert.equal(toast, "This browser wouldn't copy the link.×")
  assert.equal(canUndo, false)
})
