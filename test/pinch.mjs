#!/usr/bin/env node
// A pinch brings the whole page back. A page test can't keep a zoom once the fingers have lifted.
import assert from "node:assert/strict"
import { withPage } from "./support/chromium.mjs"

const view = page => page.ask(() => {
  const { scale, pageLeft, pageTop, width, height } = visualViewport
  return [scale, pageLeft, pageTop, width, height]
})

const wholePage = [1, 0, 0, 390, 800]

// The sign's red disc is 39 pixels above its foot.
const isSignAt = (x, y) => {
  const { data } = document.querySelector("#field").getContext("2d").getImageData(x, y - 39, 1, 1)
  return data.join() === "191,59,47,255"
}

await withPage({ width: 390, height: 800, trials: 20, isPhone: true }, async page => {
  await page.until(() => document.querySelector("#gaps").textContent !== "4, 4, 4, 4, 4")
  await page.tap("Results")
  await page.slide([[270, 130], [340, 60]], [[190, 210], [385, 15]])
  assert.ok(await page.zoom() > 1.5, "the sheet can be enlarged")
  await page.tap("Close")
  assert.equal(await page.text("dialog"), undefined)

  await page.slide([[60, 150], [330, 450]], [[170, 270], [220, 330]])
  assert.deepEqual(await view(page), wholePage)
  assert.match(await page.text("section h2"), /^Trial 21,/)

  await page.slide([[100, 200]], [[250, 400]])
  await page.until(isSignAt, 250, 400)
  assert.deepEqual(await view(page), wholePage)
})

// Any one element that refuses a pinch could fill the screen, once the page is enlarged.
const refusingPinch = () => [...document.querySelectorAll("*")]
  .filter(element => !/auto|manipulation|pinch-zoom/.test(getComputedStyle(element).touchAction))
  .map(element => element.id || element.tagName)

await withPage({ width: 390, height: 800, trials: 20, isPhone: true }, async page => {
  for (const label of [null, "Results", "New notebook"]) {
    if (label) await page.tap(label)
    assert.deepEqual(await page.ask(refusingPinch), [])
    for (const y of [15, 250, 450, 650, 770]) {
      const [together, apart] = [[[150, y], [240, y]], [[70, y], [320, y]]]
      await page.slide(together, apart)
      assert.ok(await page.zoom() > 1.2, `it's enlarged at ${y}, after ${label}`)
      await page.slide([[10, y], [380, y]], together)
      assert.deepEqual(await view(page), wholePage, `it's whole again at ${y}, after ${label}`)
    }
  }

  assert.match(await page.text("section h2"), /^Trial 21, Weekday/)
})
