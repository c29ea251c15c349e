// This runs in the page, after studio.js, and works the Save sound dialog. Workers take real time,
// so it waits by the real clock.
window.saver = (() => {
  // A download is a click on a link to a blob.
  let blob = null, file = null
  const createObjectURL = URL.createObjectURL
  URL.createObjectURL = made => createObjectURL(blob = made)
  HTMLAnchorElement.prototype.click = function () { file = { name: this.download, size: blob.size } }

  // Returns how long it took for `isDone` to be true, and the longest that the page was busy.
  async function until(isDone) {
    const start = Date.now()
    let longestStall = 0
    for (let last = start; !isDone(); last = Date.now()) {
      if (last - start > 120_000) throw new Error(`It never came true that ${isDone}.`)
      await scheduler.postTask(() => {}, { delay: 10 })
      longestStall = Math.max(longestStall, Date.now() - last)
    }

    return { took: Date.now() - start, longestStall }
  }

  const choice = label => document.querySelector(`input[aria-label="${label}"]`)

  // Opens the dialog, and waits until it has looked for the repeating rounds.
  async function open() {
    await studio.click("Save sound")
    await until(() => document.querySelector("dialog")?.textContent.includes("Finding") === false)
  }

  // Returns whether a choice is on, and what it says. Nothing is saved.
  async function lookAt(label) {
    await open()
    const { disabled, labels } = choice(label)
    const seen = { isOn: !disabled, hint: labels[0].querySelector("small").textContent }
    await studio.click("Cancel")
    return seen
  }

  // Returns the file's name and size, or else the toast that says why there's none.
  async function save(...choices) {
    file = null
    await open()
    for (const label of choices) choice(label).click()

    const toast = () => document.querySelector(".toast")?.textContent
    const saving = until(() => file || toast())
    await studio.click("Save")
    const times = await saving
    await studio.wait(600)
    return { ...file, toast: toast(), ...times }
  }

  return { lookAt, save }
})()
