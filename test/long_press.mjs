#!/usr/bin/env node
// A finger that rests on a button, and then slides off, doesn't leave it for Space to press.
import assert from "node:assert/strict"
import { setTimeout as sleep } from "node:timers/promises"
import { withPage } from "./support/chromium.mjs"

await withPage({ width: 390, height: 800, trials: 3, isPhone: true }, async page => {
  await page.tap("Results")
  await page.tap("New notebook")
  assert.equal(await page.text(":focus"), "Keep this one")

  // Only a finger that's emulated from the mouse makes a long press. These steps aren't answered.
  await page.ask(() => addEventListener("contextmenu", () => { window.wasLongPressed = true }))
  await page.send("Emulation.setEmitTouchEventsForMouse", { enabled: true })
  const [x, y] = await page.middleOf("Erase and begin again")
  const finger = (type, y) => page.send("Input.dispatchMouseEvent", { type, x, y, button: "left" })
  finger("mousePressed", y)
  await page.until(() => window.wasLongPressed)
  finger("mouseMoved", y + 80)
  finger("mouseReleased", y + 80)
  await sleep(500)
  assert.equal(await page.text(":focus"), "Keep this one")
})
