// This runs in the page, before the page's own script, and reads what a person would see there.
window.onlooker = (() => {
  const frame = () => new Promise(requestAnimationFrame)
  const all = selector => [...document.querySelectorAll(selector)]

  // Waits until the page has started, and has drawn whatever it was going to.
  async function settle() {
    do await frame(); while (!document.querySelector(".attendance"))
    await frame()
    await Promise.allSettled(document.getAnimations().map(animation => animation.finished))
  }

  // The luminance of each pixel of a PNG file, which is given in base 64.
  async function luminances(png) {
    const bitmap = await createImageBitmap(new Blob([Uint8Array.from(atob(png), it => it.charCodeAt(0))]))
    const pen = new OffscreenCanvas(bitmap.width, bitmap.height).getContext("2d")
    pen.drawImage(bitmap, 0, 0)
    const { data } = pen.getImageData(0, 0, bitmap.width, bitmap.height)
    const light = at => (data[at] / 255) ** 2.2
    return ({ x, y }) => {
      const at = 4 * (Math.floor(y) * bitmap.width + Math.floor(x))
      return 0.2126 * light(at) + 0.7152 * light(at + 1) + 0.0722 * light(at + 2)
    }
  }

  // It's the contrast that WCAG asks of a control's state.
  const standsOut = (a, b) => (Math.max(a, b) + 0.05) / (Math.min(a, b) + 0.05) >= 3

  // Points in an element's box, `apart` pixels from each other, and `inset` from its edges.
  function pointsIn(element, { inset = 0, apart = 1 } = {}) {
    const { left, right, top, bottom } = element.getBoundingClientRect()
    const points = []
    for (let y = top + inset; y < bottom - inset; y += apart) {
      for (let x = left + inset; x < right - inset; x += apart) points.push({ x, y })
    }

    return points
  }

  return { all, settle, luminances, standsOut, pointsIn }
})()
