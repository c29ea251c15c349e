#!/usr/bin/env node
// A browser drops a click if the element that was pressed is taken out of the page meanwhile, even
// to be put back. A page test can try a few points, and this tries all of the built page's.
import assert from "node:assert/strict"
import { test } from "node:test"
import { startChromium } from "./support/chromium.mjs"

const chromium = await startChromium("studio.js", "onlooker.js")

// Plays into the second round, and returns the kinds of control that would have lost a click.
async function lostClicks() {
  const { all, pointsIn } = onlooker
  const controlAt = ({ x, y }) => {
    const element = document.elementFromPoint(x, y)
    return { element, control: element?.closest("button, input, select, .step, .tier") }
  }

  const removed = []
  new MutationObserver(changes => removed.push(...changes.flatMap(it => [...it.removedNodes])))
    .observe(document, { childList: true, subtree: true })

  await studio.click("Play")
  const position = () => document.querySelector(".position").textContent
  const lost = new Set()
  for (let bar = 0; bar < 4; bar++) {
    const presses = all("main *").flatMap(element => {
      const { width, height } = element.getBoundingClientRect()
      const apart = Math.max(width, height, 3) / 3
      return pointsIn(element, { inset: Math.min(width / 2, height / 2, apart / 2) - 0.1, apart })
    }).map(point => ({ point, ...controlAt(point) })).filter(press => press.control)
    if (presses.length < 100) throw new Error("There's too little to press.")

    removed.length = 0
    for (const was = position(); position() === was;) await studio.wait(50)
    for (const { point, element, control } of presses) {
      if (removed.some(node => node.contains(element)) && controlAt(point).control) {
        lost.add(control.getAttribute("class"))
      }
    }
  }

  return { lost: [...lost], position: position() }
}

// Guests come and go on both tiers, and the second round lies differently from the first.
const guests = [["Ada", 7], ["Bo", 6], ["Cleo", 6], ["Dev", 4]]
const tiers = [
  { flavor: "lemon", steps: 16, pin: null, guests, drum: "marimba" },
  { flavor: "chocolate", steps: 8, pin: 0, guests, drum: "kick" },
]

test("no click is lost when a bar or a round goes by, wherever it was pressed", async () => {
  const tab = await chromium.open({ party: { tiers, bars: 3, tempo: 180 } })
  await tab.resize(1280, 1000)
  assert.deepEqual(await tab.run(lostClicks), { lost: [], position: "Bar 2 of 3 Round 2" })
})
