#!/usr/bin/env node
// What comes out of the speakers, which a page test can't hear.
import assert from "node:assert/strict"
import { test } from "node:test"
import { launch } from "./support/chromium.mjs"

// Puts a meter between the page and the speakers.
function listen() {
  const meters = new Map()
  const speakers = Object.getOwnPropertyDescriptor(BaseAudioContext.prototype, "destination").get
  Object.defineProperty(BaseAudioContext.prototype, "destination", {
    get() {
      if (!meters.has(this)) {
        meters.set(this, new AnalyserNode(this))
        meters.get(this).connect(speakers.call(this))
      }

      return meters.get(this)
    },
  })

  // Each reading covers the last twentieth of a second.
  window.loudness = () => Math.max(0, ...[...meters.values()].flatMap(meter => {
    const samples = new Float32Array(meter.fftSize)
    meter.getFloatTimeDomainData(samples)
    return [...samples].map(Math.abs)
  }))

  // It goes by the sound's own clock, which may fall behind on a busy machine.
  window.peakBetween = async (from, to) => {
    const [context] = meters.keys(), start = context.currentTime
    let peak = 0
    while (context.currentTime < start + to) {
      if (context.currentTime >= start + from) peak = Math.max(peak, loudness())
      await new Promise(resolve => setTimeout(resolve, 10))
    }

    return peak
  }
}

const peakBetween = (tab, from, to) => tab.run((from, to) => peakBetween(from, to), from, to)
const untilHeard = tab => tab.until(() => loudness() > 0.01)

async function openEndedHoliday(tab, nights) {
  await tab.run(text => { localStorage["bean-in-the-batter-holiday"] = text }, JSON.stringify({ nights }))
  await tab.press("The Twelve Nights")
}

const won = ["pip", "nana", "grandpa", "mama", "papa", "odile", "bruno", "juno"].map(guest => {
  return { served: { guest, stars: 1 } }
})

test("Sound cuts the fanfare off for good, and the carol plays later", async test => {
  const tab = await launch(test).open({ spy: listen })
  await openEndedHoliday(tab, won)
  await untilHeard(tab)
  assert.ok(await peakBetween(tab, 0, 0.4) > 0.01)
  await tab.press("Sound")
  assert.equal(await peakBetween(tab, 0.25, 1.25), 0)
  await tab.press("Sound")
  assert.equal(await peakBetween(tab, 0, 2), 0)

  await tab.press("Back to the kitchen")
  await tab.press("Into the oven")
  await untilHeard(tab)
})

const sounds = {
  "the fanfare": tab => openEndedHoliday(tab, won),
  "a lost holiday's tune": tab => openEndedHoliday(tab, Array(5).fill("left")),
  "the carol": tab => tab.press("Into the oven"),

  async "a wriggle and a double back"(tab) {
    await tab.press("Into the oven")
    await tab.type(" ", "Space")
    await tab.type("b", "KeyB")
  },

  async "the crowning"(tab) {
    await tab.press("Into the oven")
    await tab.hurryThrough()
    await tab.press("Serve the cake")
    await tab.press("Skip to the end")
  },
}

for (const [name, begin] of Object.entries(sounds)) {
  for (const place of ["this tab", "another tab"]) {
    test(`${name} stops when the sound is turned off in ${place}`, async test => {
      const browser = launch(test)
      const other = await browser.open()
      const tab = await browser.open({ spy: listen })
      await begin(tab)
      await untilHeard(tab)
      await (place === "this tab" ? tab : other).run(() => button("Sound").click())
      await tab.until(() => button("Sound").ariaPressed === "false")
      assert.equal(await peakBetween(tab, 0.25, 0.75), 0)
    })
  }
}
