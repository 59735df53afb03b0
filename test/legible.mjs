#!/usr/bin/env node
// Every figure of a call can be read before the team is sent, with larger text as with the usual.
import assert from "node:assert/strict"
import { withTab } from "./support/chromium.mjs"
import { withDue } from "./support/saves.mjs"

const smallWindows = [[360, 640, 20], [390, 800, 24], [288, 512, 16]]
const usualWindows = [[1024, 768, 16], [320, 568, 16], [568, 320, 16], [667, 375, 16], [360, 700, 16]]

// The style sheets change at so many rems, so each width is tried with each font, short and tall.
const widths = [288, 300, 320, 340, 360, 375, 390, 430, 500, 568, 667, 720, 844, 1024, 1030, 1300, 1560]
const everyWindow = [16, 18, 20, 22, 24].flatMap(font => widths
  .filter(width => font === 16 || width >= 360)
  .flatMap(width => [320, 512, 768, 1100].map(height => [width, height, font])))

// The first call is a retest, so it's in this task.
async function startCall(tab, task, choices) {
  await tab.visit(withDue("rounded_up", task))
  for (const label of [...choices, "Against the clock", "Start a call-out"]) await tab.click(label)
  await tab.waitFor(".answer")

  // Painting the hills afresh in each window would take most of the time.
  await tab.run(() => { document.querySelector("#map").style.visibility = "hidden" })
}

async function retype(tab, figures) {
  await tab.run(() => document.querySelector("#figures").select())
  await tab.type(figures)
  assert.equal(await tab.run(() => document.querySelector("#figures").value), figures)
}

// This runs in the page, and lists what can't be read or pressed.
function faults() {
  const [figures, button] = [".answer :is(h2, input)", ".answer button"].map(it => document.querySelector(it))
  const isInSight = (element, { left, right, top, bottom }) =>
    [left + 1, (left + right) / 2, right - 1].every(x => document.elementFromPoint(x, (top + bottom) / 2) === element)

  // With larger text in a short window, it may take scrolling down, but never sideways.
  figures.closest(".answer").scrollIntoView({ block: "center" })
  const page = document.documentElement
  const isUsualCall = figures.matches(".figures") && getComputedStyle(page).fontSize === "16px"
  const ink = document.createRange()
  if (figures.matches("input")) ink.selectNode(figures)
  else ink.selectNodeContents(figures)
  return [
    !isInSight(figures, ink.getBoundingClientRect()) && "figures are covered, or out of the window",
    (figures.scrollLeft > 0 || figures.scrollWidth > figures.clientWidth) && "figures are scrolled out of sight",
    !isInSight(button, button.getBoundingClientRect()) && "the button can't be pressed",
    (button.scrollWidth > button.clientWidth || button.scrollHeight > button.clientHeight) && "the button's words spill out",
    isUsualCall && button.getBoundingClientRect().top > ink.getBoundingClientRect().bottom && "the button has pushed the map down",
    page.scrollWidth > page.clientWidth && "the page scrolls sideways",
  ].filter(Boolean)
}

async function check(tab, call, windows) {
  for (const [width, height, font] of windows) {
    await tab.resize(width, height, font)
    for (const fault of await tab.run(faults)) {
      console.log(`${call}, at ${width} by ${height} with a ${font} px font: ${fault}`)
      process.exitCode = 1
    }
  }
}

await withTab(process.env.SITE, async tab => {
  for (const choices of [["Eight"], ["Paper map", "Six"]]) {
    await startCall(tab, "plot", choices)
    await check(tab, `Plotting (${choices})`, [...smallWindows, ...everyWindow])
  }

  // The field scrolls as keys are pressed, so they're pressed afresh in each window.
  for (const [level, figures] of [["Eight", "0361 0743"], ["Six", "079 405"]]) {
    await startCall(tab, "read", [level])
    for (const [width, height, font] of [...usualWindows, ...smallWindows]) {
      await tab.resize(width, height, font)
      await retype(tab, figures)
      await check(tab, `Typing ${figures}`, [[width, height, font]])
    }
  }

  // A gap may be several keys long. The last of these is as much as the field will take.
  await startCall(tab, "read", ["Eight"])
  for (const figures of ["0361 0743", "0361, 0743", " 0 3 6 1 / 0 7 4 3 ."]) {
    await retype(tab, figures)
    await check(tab, `Typing ${figures}`, everyWindow)
  }

  // An outcome's distance has the same place beside the button.
  await retype(tab, "9999 9999")
  await tab.click("Send the team")
  await tab.waitFor("#outcome")
  await check(tab, "A far miss", everyWindow)
})
