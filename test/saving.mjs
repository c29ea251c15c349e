#!/usr/bin/env node
// Saves files from the built page, with its real workers. A page test has only simulated ones.
import assert from "node:assert/strict"
import { test } from "node:test"
import { startChromium } from "./support/chromium.mjs"

const chromium = await startChromium("studio.js", "saver.js")

// A tier of the glass, which rings longest. The last headcount goes on to the sixteenth bar.
function tier(flavor, steps, headcounts) {
  const barsOf = place => Array.from({ length: 16 }, (_, bar) => headcounts[bar] ?? headcounts.at(-1))
    .reduce((bits, guests, bar) => bits | (place < guests) << bar, 0)
  const guests = Array.from({ length: Math.max(...headcounts) }, (_, i) => [`Guest ${i}`, barsOf(i)])
  return { flavor, steps, pin: null, guests, drum: "glass" }
}

// The bottom tier repeats every four rounds, which makes 64 bars at the slowest tempo.
const full = ["chocolate", "strawberry", "pistachio", "blueberry"].map(it => tier(it, 32, [32]))
const largest = { tiers: [tier("lemon", 16, [1, 3, 4]), ...full], bars: 16, tempo: 50 }

test("the largest files are made while the page is free to go on playing", async () => {
  const [sound, loop, midi] = await chromium.run({ party: largest }, async () => {
    await studio.click("Play")
    const files = []
    for (const form of ["Sound", "Sound that loops", "MIDI"]) {
      files.push(await saver.save("The repeating rounds", form))
    }

    return files
  })

  assert.deepEqual([sound.name, sound.size], ["cake-50bpm-64bars.wav", 44 + 2 * 13_600_440])
  assert.deepEqual([loop.name, loop.size], ["cake-50bpm-64bars-loop.wav", 44 + 2 * 13_547_520])
  assert.equal(midi.name, "cake-50bpm-64bars.mid")

  // It's a share of the time, so that it holds on a slow machine. With no worker it would be all.
  for (const { took, longestStall } of [sound, loop]) {
    assert.ok(longestStall < took / 2, `The page stalled for ${longestStall} ms of ${took}.`)
  }
})

test("the worker follows the favorites, on a cake that has nearly all it can", async () => {
  const favorites = Array.from({ length: 32 }, (_, place) => [place + 1, 0])
  const tiers = [largest.tiers[0], ...full.map(it => ({ ...it, favorites }))]
  const file = await chromium.run({ party: { ...largest, tiers } }, async () => {
    await studio.click("3") // This is the third bar, which has four guests.
    await studio.click("Play")
    document.querySelector(".turn").click()
    return saver.save("The repeating rounds", "MIDI")
  })

  // The bottom tier now ends every round on the same cuts.
  assert.equal(file.name, "cake-50bpm-16bars.mid")
})

const noWorker = `window.Worker = class extends Worker {
  constructor(_, options) { super("gone.js", options) }
}`

test("with no worker, a file is still made, unless that would hold up the music", async () => {
  const party = { tiers: [tier("lemon", 16, [1, 3, 4])], bars: 3, tempo: 120 }
  const { paused, playing } = await chromium.run({ party, setup: noWorker }, async () => {
    const paused = await saver.save("The repeating rounds", "MIDI")
    await studio.click("Play")
    return { paused, playing: await saver.save("This bar", "MIDI") }
  })

  assert.equal(paused.name, "cake-120bpm-12bars.mid")
  assert.match(playing.toast, /Pause it, and try again/)
})

test("with no worker, the repeating rounds are found only while the music is paused", async () => {
  const { playing, paused } = await chromium.run({ setup: noWorker }, async () => {
    await studio.click("Play")
    const playing = await saver.lookAt("The repeating rounds")
    await studio.click("Pause")
    return { playing, paused: await saver.lookAt("The repeating rounds") }
  })

  const advice = "They couldn't be found while the music plays. Pause it, and try again."
  assert.deepEqual(playing, { isOn: false, hint: advice })
  assert.deepEqual(paused, { isOn: true, hint: "Round 2 alone" })
})
