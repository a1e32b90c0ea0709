#!/usr/bin/env node
// What stops and starts the oven, where a page test can't cause it: the middle mouse button, a
// window that loses the focus but stays in view, and a device that stalls.
import assert from "node:assert/strict"
import { test } from "node:test"
import { launch } from "./support/chromium.mjs"

async function startSponge(test) {
  const tab = await launch(test).open()
  await tab.press("Into the oven")
  await tab.pass(2000)
  return tab
}

const isPaused = tab => tab.run(() => button("Keep baking") !== undefined)

// The oven's clock, in whole tenths of a second.
const tenths = tab => tab.run(() => document.querySelector("progress").value)

async function clickCake(tab, button) {
  await tab.mouseOnCake("mousePressed", button)
  await tab.mouseOnCake("mouseReleased", button)
}

test("only the main mouse button ends a pause from the cake", async test => {
  const tab = await startSponge(test)
  await tab.press("Pause")
  await clickCake(tab, "middle")
  await tab.pass(1000)
  assert.deepEqual([await isPaused(tab), await tenths(tab)], [true, 20])
  await clickCake(tab, "left")
  await tab.pass(1000)
  assert.deepEqual([await isPaused(tab), await tenths(tab)], [false, 30])
})

test("the oven pauses when the window loses the focus, though it stays in view", async test => {
  const tab = await startSponge(test)
  assert.equal(await isPaused(tab), false)

  // A frame has a window of its own, which takes the focus from the page's.
  await tab.run(() => {
    const frame = document.body.appendChild(document.createElement("iframe"))
    frame.contentWindow.focus()
  })

  await tab.pass(1000)
  assert.equal(await tab.run(() => document.hidden), false)
  assert.deepEqual([await isPaused(tab), await tenths(tab)], [true, 20])
})

test("a frame that comes five seconds late moves the oven on by a quarter of a second", async test => {
  const tab = await startSponge(test)
  await tab.run(() => stall(5000))

  // The clock shows only tenths, so it's read on each side of the next one.
  await tab.pass(49)
  assert.equal(await tenths(tab), 22)
  await tab.pass(1)
  assert.equal(await tenths(tab), 23)
})
