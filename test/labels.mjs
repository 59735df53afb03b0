#!/usr/bin/env node
// The labels of some long misses on a phone. A test in Stet can't choose which call is dealt, and
// here a seed does. labels.tests tries many others.
import assert from "node:assert/strict"
import { withTab } from "./support/chromium.mjs"
import { withDue } from "./support/saves.mjs"

const misses = [
  { seed: 16_368, right: "057 383", sent: "57 383", width: 667, height: 375 },
  { seed: 34_607, right: "004 091", sent: "04 91", width: 667, height: 375 },
  { seed: 29_091, right: "066 132", sent: "66 132", width: 390, height: 800 },
  { seed: 321_547, right: "068 250", sent: "68 250", width: 320, height: 568 },
]

// This runs in the page, and lists each label that shows, with whatever is wrong with it.
async function labels() {
  await new Promise(resolve => setTimeout(resolve, 300))
  const box = element => element.getBoundingClientRect()
  const meet = (a, b) => a.left < b.right && b.left < a.right && a.top < b.bottom && b.top < a.bottom
  const [map, dot] = ["#map", ".corner i"].map(it => box(document.querySelector(it)))
  const shown = [...document.querySelectorAll(".label")]
    .filter(label => label.checkVisibility({ visibilityProperty: true }))

  return shown.map(label => {
    const at = box(label)
    return [
      label.firstChild.textContent.trim(),
      (at.left < map.left || at.right > map.right || at.top < map.top || at.bottom > map.bottom) && "is cut off",
      shown.some(other => other !== label && meet(at, box(other))) && "overlaps another",
      meet(at, dot) && "covers the dot",
    ].filter(Boolean).join(" ")
  })
}

await withTab(process.env.SITE, async tab => {
  for (const { seed, right, sent, width, height } of misses) {
    await tab.resize(width, height, 16)
    await tab.visit(withDue("dropped_zeros", "read"), seed)
    for (const label of ["Six", "Start a call-out"]) await tab.click(label)
    await tab.waitFor("#figures:focus")
    await tab.type(sent)
    await tab.click("Send the team")
    await tab.waitFor("#outcome")
    const dealt = await tab.run(() => document.querySelector(".for-casualty b").textContent)
    assert.equal(dealt, right, "Calls are dealt differently now, so this one needs a new seed.")

    const found = (await tab.run(labels)).sort().join(", ")
    if (found !== "Casualty, Dropped zeros, Team") {
      console.log(`${sent} for ${right}, at ${width} by ${height}: ${found}`)
      process.exitCode = 1
    }
  }
})
