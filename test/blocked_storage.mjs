#!/usr/bin/env node
// A night in a browser that blocks sites from saving data, which a page test can't set up.
import assert from "node:assert/strict"
import { test } from "node:test"
import { launch } from "./support/chromium.mjs"

const blocked = { profile: { default_content_setting_values: { cookies: 2 } } }
const notice = /couldn't be saved on this device/

// Those that are out of the window, or have something else over them. The canvas is round.
function outOfSight(selector) {
  const rim = [[0.5, 0.03], [0.97, 0.5], [0.5, 0.97], [0.03, 0.5]]
  const parts = [...document.querySelectorAll(selector)]
  return parts.map(part => {
    const box = part.getBoundingClientRect()
    const isInSight = rim.every(([x, y]) => {
      return part.contains(document.elementFromPoint(box.x + x * box.width, box.y + y * box.height))
    })

    return isInSight ? "" : part.innerText || part.tagName
  }).join("")
}

function scrolls() {
  return [document.documentElement, document.querySelector(".panel")].some(box => {
    return box.scrollHeight > box.clientHeight || box.scrollWidth > box.clientWidth
  })
}

for (const [width, height] of [[375, 667], [667, 375]]) {
  test(`at ${width}x${height}, the page says that it can't save, and hides nothing`, async test => {
    const tab = await launch(test, { preferences: blocked }).open({ width, height })
    await tab.press("The Twelve Nights")
    await tab.press("Into the oven")

    async function expectBakeInSight() {
      assert.equal(await tab.run(outOfSight, "canvas, .glimpses li, .answer, .whereabouts"), "")
      assert.equal(await tab.run(scrolls), false)
    }

    await tab.pass(1000)
    await tab.press("Pause")
    await expectBakeInSight()
    await tab.press("Keep baking")
    for (let seconds = 1; seconds < 60; seconds += 5) {
      await expectBakeInSight()
      await tab.pass(5000)
    }

    await tab.press("Serve the cake")
    await tab.press("Skip to the end")
    assert.match(await tab.text("body"), notice)
    assert.equal(await tab.run(outOfSight, "canvas, hgroup, .stars, .answer, .choices button"), "")
    await tab.press("Next night")
    assert.equal(await tab.text("h1"), "Night 2 of 12")
  })
}
