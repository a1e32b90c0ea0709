#!/usr/bin/env node
// B and P in other keyboard layouts, which a page test can't type in.
import assert from "node:assert/strict"
import { test } from "node:test"
import { launch } from "./support/chromium.mjs"

const ctrl = 2

async function startSponge(test) {
  const tab = await launch(test).open()
  await tab.press("Into the oven")
  await tab.pass(4000)
  return tab
}

function stateOf(tab) {
  return tab.run(() => {
    if (button("Keep baking")) return "paused"
    return button("Double back").disabled ? "doubled back" : "swimming"
  })
}

async function stateAfter(tab, key, code, more) {
  await tab.type(key, code, more)
  await tab.pass(0)
  return stateOf(tab)
}

test("with Dvorak, p and b go by the letter, and swimming goes by the place", async test => {
  const tab = await startSponge(test)
  assert.equal(await stateAfter(tab, "x", "KeyB"), "swimming")
  assert.equal(await stateAfter(tab, "l", "KeyP"), "swimming")
  assert.equal(await stateAfter(tab, "p", "KeyR"), "paused")
  assert.equal(await stateAfter(tab, "p", "KeyR"), "swimming")
  assert.equal(await stateAfter(tab, "b", "KeyN"), "doubled back")

  await tab.send("Input.dispatchKeyEvent", { type: "keyDown", key: ",", code: "KeyW" })
  await tab.pass(20_000)
  assert.match(await tab.text(".whereabouts"), /baked into the Star slice/)
})

for (const [layout, p, b] of [["Caps Lock", "P", "B"], ["Russian", "з", "и"]]) {
  test(`with ${layout}, ${p} pauses and ${b} doubles back, but not with Ctrl`, async test => {
    const tab = await startSponge(test)
    assert.equal(await stateAfter(tab, p, "KeyP", { modifiers: ctrl }), "swimming")
    assert.equal(await stateAfter(tab, b, "KeyB", { modifiers: ctrl }), "swimming")
    assert.equal(await stateAfter(tab, p, "KeyP"), "paused")
    assert.equal(await stateAfter(tab, p, "KeyP"), "swimming")
    assert.equal(await stateAfter(tab, b, "KeyB"), "doubled back")
  })
}

const places = [
  ..."QWERTYUIOP", "BracketLeft", ..."ASDFGHJKL", "Semicolon", ..."ZXCVBNM", "Comma", "Period",
].map(place => place.length === 1 ? `Key${place}` : place)

// What each of those places types, and then the places that should pause and double back.
const layouts = {
  "QWERTY": ["qwertyuiop[asdfghjkl;zxcvbnm,.", "KeyP", "KeyB"],
  "Dvorak": ["',.pyfgcrl/aoeuidhtns;qjkxbmwv", "KeyR", "KeyN"],
  "Dvorak's capitals": ["\"<>PYFGCRL?AOEUIDHTNS:QJKXBMWV", "KeyR", "KeyN"],
  "Colemak, with a semicolon in P's place": ["qwfpgjluy;[arstdhneiozxcvbkm,.", "KeyR", "KeyB"],
  "Turkish F, with ç in B's place": ["fgğıodrnhpquieaütkmlyjövcçzsb.", "KeyP", "Comma"],
  "MTGAP, whose p is a steering key": ["ypoujkdlcw[inea,mhtsrqz/.;bfgv", undefined, "KeyN"],
  "Russian": ["йцукенгшщзхфывапролджячсмитьбю", "KeyP", "KeyB"],
  "Greek": [";ςερτυθιοπ[ασδφγηξκλ΄ζχψωβνμ,.", "KeyP", "KeyB"],
  "Thai, with a vowel sign in B's place": ["ๆไำพะัีรนยบฟหกดเ้่าสวผปแอิืทมใ", "KeyP", "KeyB"],
  "one that has only dead keys": [places.map(() => "Dead"), undefined, undefined],
}

for (const [name, [keys, pause, doubleBack]] of Object.entries(layouts)) {
  test(`with ${name}, no key but the right one pauses or doubles back`, async test => {
    const tab = await startSponge(test)
    assert.equal(keys.length, places.length)
    for (const [index, code] of places.entries()) {
      const expected = { [pause]: "paused", [doubleBack]: "doubled back" }[code] ?? "swimming"
      assert.equal(await stateAfter(tab, keys[index], code), expected, `${keys[index]} at ${code}`)
      if (expected === "swimming") continue
      if (expected !== "paused") await tab.press("Pause")
      await tab.press("Leave this cake")
      await tab.press("Into the oven")
    }
  })
}
