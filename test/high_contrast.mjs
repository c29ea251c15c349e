#!/usr/bin/env node
// Takes pictures of the built page with forced colors, which a page test can't turn on.
import assert from "node:assert/strict"
import { test } from "node:test"
import { startChromium } from "./support/chromium.mjs"

const chromium = await startChromium("onlooker.js")

async function openWithTheme(scheme) {
  const tab = await chromium.open()
  await tab.resize(1280, 1000)
  await tab.call("Emulation.setEmulatedMedia", {
    features: [{ name: "forced-colors", value: "active" }, { name: "prefers-color-scheme", value: scheme }],
  })
  return tab
}

async function picture(tab) {
  await tab.run(() => onlooker.settle())
  return (await tab.call("Page.captureScreenshot")).data
}

for (const scheme of ["light", "dark"]) {
  test(`in a ${scheme} theme, the guest list shows who comes when`, async () => {
    const tab = await openWithTheme(scheme)
    const rows = await tab.run(async png => {
      const at = await onlooker.luminances(png)
      const paper = at({ x: 2, y: 2 })
      const look = box => {
        const inside = onlooker.pointsIn(box, { inset: 5 })
        const inked = inside.filter(point => onlooker.standsOut(at(point), paper)).length
        return inked === 0 ? "." : inked > inside.length / 2 ? "x" : "?"
      }

      return onlooker.all(".guest-list tbody tr")
        .map(row => [...row.querySelectorAll(".attendance")].map(look).join(""))
    }, await picture(tab))
    await tab.close()

    const count = mark => [...rows.join("")].filter(it => it === mark).length
    assert.deepEqual([count("x"), count("."), rows[0], rows[7]], [55, 17, "xxxxxxxx", ".....xx."])
  })
}

// Finds the first control of each kind that's off, on the page or in the dialog for saving.
async function findControls(place) {
  await onlooker.settle()
  if (place === "dialog") onlooker.all("button").find(it => it.textContent === "Save sound").click()
  await onlooker.settle()
  const off = onlooker.all(`${place} :is([type=checkbox], [type=radio]):not(:checked):enabled,
    ${place} :is([aria-pressed=false], [aria-selected=false], [aria-checked=false])`)
  const kindOf = it => `${it.role ?? it.type} "${it.className}" in "${it.parentElement.className}"`
  window.controls = new Map(off.toReversed().map(it => [kindOf(it), it]))
  return [...controls.keys()]
}

// How many of a control's pixels change plainly when it's turned on.
async function pixelsChanged(scheme, place, kind) {
  const tab = await openWithTheme(scheme)
  await tab.run(findControls, place)
  const off = await picture(tab)
  await tab.run(kind => controls.get(kind).click(), kind)
  const on = await picture(tab)
  return tab.run(async (kind, ...pngs) => {
    const [off, on] = await Promise.all(pngs.map(onlooker.luminances))
    return onlooker.pointsIn(controls.get(kind)).filter(at => onlooker.standsOut(off(at), on(at))).length
  }, kind, off, on).finally(tab.close)
}

for (const scheme of ["light", "dark"]) {
  test(`in a ${scheme} theme, whatever can be on or off shows which it is`, async () => {
    const hardToTell = []
    for (const place of ["main", "dialog"]) {
      const tab = await openWithTheme(scheme)
      const kinds = await tab.run(findControls, place).finally(tab.close)
      assert.notEqual(kinds.length, 0)
      for (const kind of kinds) {
        // That's about a radio button's dot.
        if (await pixelsChanged(scheme, place, kind) < 25) hardToTell.push(kind)
      }
    }

    assert.deepEqual(hardToTell, [])
  })
}
