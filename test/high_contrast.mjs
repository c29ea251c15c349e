#!/usr/bin/env node
// Takes pictures of the built page with forced colors, which a page test can't turn on.
import assert from "node:assert/strict"
import { readFileSync } from "node:fs"
import { after, test } from "node:test"
import { startChromium } from "./support/chromium.mjs"

const onlookerScript = readFileSync(new URL("support/onlooker.js", import.meta.url), "utf8")
const chromium = await startChromium(process.env.SITE)
after(() => chromium.close())

async function openWithTheme(scheme) {
  const tab = await chromium.open(`localStorage.clear();\n${onlookerScript}`)
  await tab.call("Emulation.setDeviceMetricsOverride", {
    width: 1280, height: 1000, deviceScaleFactor: 1, mobile: false,
  })
  await tab.call("Emulation.setEmulatedMedia", {
    features: [{ name: "forced-colors", value: "active" }, { name: "prefers-color-scheme", value: scheme }],
  })
  return tab
}

async function picture(tab) {
  await tab.run(() => onlooker.settle())
  return (await tab.call("Page.captureScreenshot")).data
}

for (const scheme of ["light", "dark"]) {
  test(`in a ${scheme} theme, the guest list shows who comes when`, async () => {
    const tab = await openWithTheme(scheme)
    const rows = await tab.run(async png => {
      const at = await onlooker.luminances(png)
      const paper = at({ x: 2, y: 2 })
      const look = box => {
        const inside = onlooker.pointsIn(box, { inset: 5 })
        const inked = inside.filter(point => onlooker.standsOut(at(point), paper)).length
        return inked === 0 ? "." : inked > inside.length / 2 ? "x" : "?"
      }

      return onlooker.all(".guest-list tbody tr")
        .map(row => [...row.querySelectorAll(".attendance")].map(look).join(""))
    }, await picture(tab))
    await tab.close()

    const count = mark => [...rows.join("")].filter(it => it === mark).length
    assert.deepEqual([count("x"), count("."), rows[0], rows[7]], [55, 17, "xxxxxxxx", ".....xx."])
  })
}
