#!/usr/bin/env node
// Plays the built page through Web Audio, and measures what comes out. A page test can't hear that.
import assert from "node:assert/strict"
import { test } from "node:test"
import { startChromium } from "./support/chromium.mjs"

const chromium = await startChromium("studio.js")

const flavors = ["lemon", "chocolate", "strawberry", "pistachio", "blueberry"]

// Runs `steps` in the page, with the numbers `args`, on a cake whose one bar lasts two seconds.
function perform({ drums, steps: tierSteps, names }, steps, ...args) {
  const guests = names.map(name => [name, 1])
  const tiers = drums.map((drum, i) => ({ flavor: flavors[i], steps: tierSteps, pin: 0, guests, drum }))
  return chromium.run({ party: { tiers, bars: 1, tempo: 120 } }, steps, ...args)
}

const tresillo = { drums: ["clave"], steps: 8, names: ["Ada", "Bo", "Cleo"] }

// The player leads in for 80 ms, and Web Audio's limiter delays everything by 6.
const firstBeat = 86

// The sounds came at just these times after the first beat was due, to the millisecond.
function assertTimes(sounds, expected) {
  const times = sounds.map(sound => sound.at - firstBeat)
  const isRight = times.length === expected.length
    && times.every((time, i) => Math.abs(time - expected[i]) <= 1)
  assert.ok(isRight, `They came at ${times}, and not at ${expected}.`)
}

test("each cut is heard once and on time, though the audio clock moves in jumps", async () => {
  const sounds = await perform(tresillo, async () => {
    await studio.click("Play")
    await studio.wait(3900)
    return studio.sounds()
  })
  assertTimes(sounds, [0, 750, 1500, 2000, 2750, 3500])

  const [pinned, big, small] = sounds.map(sound => sound.peak)
  assert.ok(pinned > big * 1.1 && big > small * 1.1 && small > 0.1, `${[pinned, big, small]}`)
})

test("each guest's own note is heard, in tune", async () => {
  const sounds = await perform({ drums: ["marimba"], steps: 2, names: ["Ada", "Bo"] }, async () => {
    await studio.click("Play")
    await studio.wait(3900)
    return studio.sounds()
  })
  const semitonesFromA = sounds.map(sound => Math.round(12 * Math.log2(sound.hertz / 440)))
  assert.deepEqual(semitonesFromA, [-5, -2, -5, -2])
})

test("on slow headphones, the knife waits for the sound, which isn't delayed twice", async () => {
  const { sounds, knife } = await perform(tresillo, async () => {
    studio.device.latency = 250
    await studio.click("Play")
    await studio.wait(1100)
    const knife = parseFloat(document.querySelector(".knife").style.rotate)
    await studio.wait(1400)
    return { sounds: await studio.sounds(), knife }
  })
  assertTimes(sounds, [250, 1000, 1750, 2250])

  // It passed the second cut, which is at 135 degrees, 20 ms before.
  assert.equal(Math.round(knife), 139)
})

test("a browser that doesn't give its latency plays on time", async () => {
  const sounds = await perform(tresillo, async () => {
    studio.device.latency = null
    await studio.click("Play")
    await studio.wait(1900)
    return studio.sounds()
  })
  assertTimes(sounds, [0, 750, 1500])
})

test("Pause silences a hit that's booked, and Play is heard again", async () => {
  const sounds = await perform(tresillo, async () => {
    await studio.click("Play")
    await studio.wait(700)
    await studio.click("Pause")
    await studio.wait(300)
    await studio.click("Play")
    await studio.wait(1000)
    return studio.sounds()
  })
  assertTimes(sounds, [0, 1000, 1750])
})

test("after a phone call, the hits that it covered are skipped, and the rest are on the beat", async () => {
  const sounds = await perform(tresillo, async () => {
    await studio.click("Play")
    await studio.wait(400)
    studio.device.isInterrupted = true
    await studio.wait(2010)
    studio.device.isInterrupted = false
    await studio.wait(1500)
    return studio.sounds()
  })
  assertTimes(sounds, [0, 2750, 3500])
})

const eighths = { drums: ["clave"], steps: 8, names: Array(8).fill("Ada") }

const gapsBetween = sounds => sounds.slice(1).map((sound, i) => sound.at - sounds[i].at)

test("on slow headphones, the hits that a stall held up don't come in a rush", async () => {
  const gaps = gapsBetween(await perform(eighths, async () => {
    studio.device.latency = 250
    await studio.click("Play")
    await studio.wait(600)
    studio.stall(500)
    await studio.wait(1000)
    return studio.sounds()
  }))
  assert.deepEqual(gaps, [250, 250, 551, 250, 250, 250])
})

test("a stall only ever makes one gap longer, and by no more than it lasted", async () => {
  for (const latency of [0, 120, 250, 400]) {
    for (const stall of [100, 300, 450, 2500]) {
      const gaps = gapsBetween(await perform(eighths, async (latency, stall) => {
        studio.device.latency = latency
        await studio.click("Play")
        await studio.wait(600)
        studio.stall(stall)
        await studio.wait(1500)
        return studio.sounds()
      }, latency, stall))
      const uneven = gaps.filter(gap => Math.abs(gap - 250) > 1)
      const isRight = gaps.length >= 6 && uneven.length <= 1
        && uneven.every(gap => 250 < gap && gap <= 250 + stall)
      assert.ok(isRight, `With ${latency} ms of latency and a stall of ${stall}, they were ${gaps}.`)
    }
  }
})

test("a speaker that's more than a bar late doesn't stop the music", async () => {
  const sounds = await perform(eighths, async () => {
    studio.device.latency = 2500
    await studio.click("Play")
    await studio.wait(6000)
    return studio.sounds()
  })
  assert.ok(sounds.length >= 20, `${sounds.map(sound => sound.at)}`)
})

test("the beat is even, however large the device's buffer is", async () => {
  for (const buffer of [3, 10, 23, 43, 46, 64, 85, 93, 128, 171]) {
    const gaps = gapsBetween(await perform(eighths, async buffer => {
      studio.device.buffer = buffer
      await studio.click("Play")
      await studio.wait(3900)
      return studio.sounds()
    }, buffer))
    assert.deepEqual(gaps, Array(15).fill(250), `With a buffer of ${buffer} ms, they were ${gaps}.`)
  }
})

test("the fullest cake doesn't clip", async () => {
  for (const drum of ["kick", "snare", "bass", "marimba"]) {
    const cake = { drums: Array(5).fill(drum), steps: 32, names: Array(32).fill("Ada") }
    const sounds = await perform(cake, async () => {
      await studio.click("Play")
      await studio.wait(2300)
      return studio.sounds()
    })
    const peak = Math.max(...sounds.map(sound => sound.peak))
    assert.ok(0.5 < peak && peak <= 1, `The ${drum} peaks at ${peak}.`)
  }
})

test("a browser that has no Web Audio, or won't start it, says so", async () => {
  const missing = await perform(tresillo, async () => {
    delete window.AudioContext
    await studio.click("Play")
    await studio.wait(100)
    return document.querySelector(".toast").textContent
  })
  const refused = await perform(tresillo, async () => {
    studio.device.refuses = true
    await studio.click("Play")
    await studio.wait(100)
    return document.querySelector(".toast").textContent
  })
  for (const toast of [missing, refused]) assert.match(toast, /won't make any sound/)
})
