// This runs in the page, before the page's own script. The sound goes through Chromium's real Web
// Audio, but it's rendered afterward, and both clocks move only when a test waits. So a slow
// machine hears just what a fast one does. Times are in milliseconds.
window.studio = (() => {
  // This isn't the synth's rate, so a buffer with the wrong one is out of tune.
  const samplesPerMs = 48
  const realTimeout = setTimeout.bind(window)

  // The audio clock moves a buffer at a time.
  const device = { buffer: 20, latency: 0, isInterrupted: false, refuses: false }

  let now = 0, lastTimer = 0, context = null
  const timers = new Map()
  performance.now = () => 60_000 + now
  window.setTimeout = (run, delay = 0, ...args) => {
    timers.set(++lastTimer, { at: now + delay, run: () => run(...args) })
    return lastTimer
  }
  window.requestAnimationFrame = run => setTimeout(() => run(performance.now()), 33)
  window.clearTimeout = window.cancelAnimationFrame = id => timers.delete(id)

  // The page's time at each millisecond of the audio clock, which stops while it's interrupted.
  const pageTimes = []

  window.AudioContext = class extends OfflineAudioContext {
    #isResumed = false

    constructor() {
      super(1, 8000 * samplesPerMs, 1000 * samplesPerMs)
      if (context) throw new Error("The page made a second AudioContext.")
      if (device.latency !== null) this.outputLatency = device.latency / 1000
      context = this
    }

    get state() { return this.#isResumed && !device.isInterrupted ? "running" : "suspended" }
    get currentTime() { return (pageTimes.length - pageTimes.length % device.buffer) / 1000 }
    get baseLatency() { return device.buffer / 1000 }

    async resume() {
      if (device.refuses) throw new DOMException("There's no device.", "InvalidStateError")
      this.#isResumed = true
    }
  }

  // Rendering afterward mustn't let a sound be played in the past.
  const start = AudioBufferSourceNode.prototype.start
  AudioBufferSourceNode.prototype.start = function (at = 0) {
    start.call(this, at < 0 ? at : Math.max(at, pageTimes.length / 1000))
  }

  const settle = () => scheduler.postTask(() => {}, { priority: "background" })

  // Lets time pass while the page is too busy to run its timers.
  function stall(time) {
    for (const end = now + time; now < end; now++) {
      if (context?.state === "running") pageTimes.push(now)
    }
  }

  async function wait(time) {
    for (const end = now + time; now < end;) {
      stall(1)
      for (const [id, timer] of [...timers]) {
        if (timer.at > now || !timers.delete(id)) continue
        timer.run()
        await settle()
      }
    }
  }

  async function click(label) {
    const find = () => [...document.querySelectorAll("button")].find(it => it.textContent === label)
    for (let tries = 0; !find(); tries++) {
      if (tries === 3000) throw new Error(`There's no ${label} button.`)
      await new Promise(resolve => realTimeout(resolve, 10))
    }

    find().click()
    await settle()
  }

  // Each sound that broke a silence, with when it reached the ear, its peak and its pitch.
  async function sounds() {
    const samples = (await context.startRendering()).getChannelData(0)
    const found = []
    let lastLoud = -Infinity
    for (let i = 0; i < pageTimes.length * samplesPerMs; i++) {
      const level = Math.abs(samples[i])
      if (level < 0.002) continue
      if (i - lastLoud > 30 * samplesPerMs) {
        const at = pageTimes[Math.floor(i / samplesPerMs)] + device.latency
        found.push({ at, peak: 0, hertz: pitchFrom(samples, i + 200 * samplesPerMs) })
      }

      lastLoud = i
      found.at(-1).peak = Math.max(found.at(-1).peak, level)
    }

    return found
  }

  function pitchFrom(samples, from) {
    const halfSecond = samples.subarray(from, from + 500 * samplesPerMs)
    return 2 * halfSecond.filter((sample, i) => sample < 0 && halfSecond[i + 1] >= 0).length
  }

  return { device, stall, wait, click, sounds }
})()
