#!/usr/bin/env node
// The picture after Chromium has lost and restored its canvases. A crash of its graphics process
// stands in for a reset of the driver.
import assert from "node:assert/strict"
import { test } from "node:test"
import { setTimeout as sleep } from "node:timers/promises"
import { launch } from "./support/chromium.mjs"

const canvasesOnTheGpu = [
  "--enable-gpu", "--ignore-gpu-blocklist", "--use-angle=swiftshader", "--enable-gpu-rasterization",
  "--disable-gpu-process-crash-limit",
]

function watchTheCanvas() {
  window.restorings = 0
  addEventListener("contextrestored", () => restorings++, { capture: true })

  // The canvas's colors, on a grid that's too coarse to show a streak.
  window.picture = () => {
    const pen = new OffscreenCanvas(24, 24).getContext("2d", { willReadFrequently: true })
    pen.imageSmoothingQuality = "high"
    pen.fillRect(0, 0, 24, 24)
    pen.drawImage(document.querySelector("canvas"), 0, 0, 24, 24)
    return [...pen.getImageData(0, 0, 24, 24).data]
  }
}

async function openGame(test) {
  const browser = launch(test, { flags: canvasesOnTheGpu })
  const tab = await browser.open({ width: 640, height: 360, spy: watchTheCanvas })

  // The game's clock stands still, so the picture and the panel should come back as they were.
  async function survivesReset({ isHidden = false } = {}) {
    await tab.pass(0)
    const [before, count] = await tab.run(() => [picture(), restorings])
    const words = await tab.text(".panel")
    if (isHidden) {
      await browser.send("Target.createTarget", { url: "about:blank" })
      await tab.until(() => document.hidden)
    }

    await browser.send("Browser.crashGpuProcess")
    if (isHidden) {
      await sleep(2000)
      await tab.send("Page.bringToFront")
    }

    await tab.until(count => restorings > count, count)
    await tab.until(before => picture().every((it, at) => Math.abs(it - before[at]) < 16), before)
    assert.equal(await tab.text(".panel"), words)
  }

  return { tab, survivesReset }
}

test("a night's tin and crust come back in a pause, and the night counts", async test => {
  const { tab, survivesReset } = await openGame(test)
  await tab.press("The Twelve Nights")
  await tab.press("Into the oven")

  // A bean that's left to drift may be baked in by then, and there'd be no pausing.
  await tab.mouseOnCake("mousePressed")
  await tab.pass(30_000)
  await tab.mouseOnCake("mouseReleased")
  await tab.press("Pause")
  assert.equal(await tab.text("[role=timer]"), "30 s")
  await survivesReset()

  await tab.press("Keep baking")
  await tab.hurryThrough()
  await tab.press("Serve the cake")
  await tab.press("Skip to the end")
  assert.equal(await tab.text(".standing"), "7 guests to crown, and 11 nights left.")
  await survivesReset()
})

test("a Roscón comes back in the kitchen, in the oven and at the table", async test => {
  const { tab, survivesReset } = await openGame(test)
  await tab.press("Roscón")
  await survivesReset()
  await tab.press("Into the oven")
  await tab.pass(5000)
  await survivesReset()
  await tab.hurryThrough()
  await survivesReset()

  // The crumb isn't shown until the slices are opened, some time after that last reset.
  await tab.press("Serve the cake")
  await tab.press("Skip to the end")
  await survivesReset()
})

test("a night's eve and the holiday's end come back, even if the tab was hidden", async test => {
  const { tab, survivesReset } = await openGame(test)
  await tab.press("The Twelve Nights")
  await survivesReset()
  await survivesReset({ isHidden: true })
  for (let night = 1; night <= 5; night++) {
    await tab.press("Into the oven")
    await tab.press("Pause")
    await tab.press("Leave this cake")
  }

  assert.equal(await tab.text("h1"), "The holiday is lost")
  await survivesReset()
})
