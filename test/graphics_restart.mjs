#!/usr/bin/env node
// When the browser's graphics restart, everything that was on the canvases comes back by itself.
import assert from "node:assert/strict"
import { setTimeout as sleep } from "node:timers/promises"
import { withPage } from "./support/chromium.mjs"

// These put the canvases on a GPU that's drawn in software, and let it be restarted repeatedly.
const flags = [
  "--enable-gpu", "--use-angle=swiftshader", "--enable-unsafe-swiftshader",
  "--ignore-gpu-blocklist", "--enable-gpu-rasterization", "--disable-gpu-process-crash-limit",
]

// Each canvas's number of pixels that aren't blank, and the sum of all their colors. It's read from
// a copy, since reading a canvas itself may take it off the GPU.
const measureCanvases = () => Object.fromEntries([...document.querySelectorAll("canvas")].map(it => {
  const pen = new OffscreenCanvas(it.width, it.height).getContext("2d")
  pen.drawImage(it, 0, 0)
  const { data } = pen.getImageData(0, 0, it.width, it.height)
  let painted = 0, sum = 0
  for (let i = 0; i < data.length; i += 4) {
    if (data[i + 3] > 0) painted++
    sum += data[i] + data[i + 1] + data[i + 2] + data[i + 3]
  }
  return [it.id, { painted, sum }]
}))

// Returns two frames after the browser has recovered. That's well within the second that's allowed,
// and doesn't depend on the speed of this machine.
async function restartGraphics(page, browser) {
  await page.ask(() => {
    window.lost = new Set(document.querySelectorAll("canvas"))
    for (const it of lost) it.addEventListener("contextrestored", () => lost.delete(it))
  })

  await browser("Browser.crashGpuProcess")
  await page.until(() => lost.size === 0)
  await page.ask(() => new Promise(done => requestAnimationFrame(() => requestAnimationFrame(done))))
}

const trialAndGaps = page => Promise.all([page.text("section h2"), page.text("#gaps")])

await withPage({ width: 1366, height: 768, trials: 3, flags }, async (page, browser) => {
  await page.send("Input.dispatchMouseEvent", { type: "mouseMoved", x: 500, y: 384 })

  // This is the last thing that the observer has to say of a nap.
  await page.until(() => /Rest does not|Even asleep/.test(document.querySelector("[role=log]").textContent))
  let before = await page.ask(measureCanvases)
  for (let earlier; earlier?.notes.sum !== before.notes.sum; ) {
    await sleep(1500)
    ;[earlier, before] = [before, await page.ask(measureCanvases)]
  }

  const trial = await trialAndGaps(page)
  await restartGraphics(page, browser)
  const after = await page.ask(measureCanvases)
  assert.deepEqual([after.paper, after.notes], [before.paper, before.notes])
  assert.ok(Object.values(after).every(canvas => canvas.painted > 1000))

  // The sleeping buses breathe, and their smudges fade.
  assert.ok(after.field.painted > 0.8 * before.field.painted)
  assert.deepEqual(await trialAndGaps(page), trial)

  // Behind the results nothing moves, so every canvas has to be just as it was, however often.
  await page.tap("Results")
  const paused = await page.ask(measureCanvases)
  for (const time of ["second", "third"]) {
    await restartGraphics(page, browser)
    assert.deepEqual(await page.ask(measureCanvases), paused, `after the ${time} restart`)
  }
})
