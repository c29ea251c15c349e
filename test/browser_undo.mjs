#!/usr/bin/env node
// A script can run the browser's Undo without the page being asked first. A page test can't.
import assert from "node:assert/strict"
import { test } from "node:test"
import { startChromium } from "./support/chromium.mjs"

const chromium = await startChromium("onlooker.js")

test("an Undo or a Redo that the page can't stop renames nobody", async () => {
  const seen = await chromium.run({}, async () => {
    const { all, settle } = onlooker
    await settle()
    all(".name")[0].focus()
    all(".name")[0].setSelectionRange(3, 3)
    for (const _ of "Ada") document.execCommand("delete")
    await settle()
    document.execCommand("insertText", false, "Mum")
    await settle()
    all("[aria-label='Remove Mum']")[0].click()
    const seen = []
    for (const command of ["undo", "undo", "redo", "redo"]) {
      await settle()
      document.execCommand(command)
      await settle()
      seen.push(all(".name")[0].value, JSON.parse(localStorage.party).tiers[0].guests[0][0])
    }

    return seen
  })

  assert.deepEqual(seen, Array(8).fill("Bo"))
})
