#!/usr/bin/env node
// From 320 px up, with the browser's font at 16 to 24 px, the notebook can be read and the page
// doesn't scroll sideways.
import assert from "node:assert/strict"
import { firstSecret, withTab } from "./chromium.mjs"

// A scroll bar may take 15 px of each width.
const widths = [320, 335, 360, 375, 390, 414, 480, 540, 672, 768, 1056, 1280, 1600, 1920]
const fonts = [16, 18, 20, 24]

// This runs in the page, and lists what's wrong with it.
function flaws(font) {
  const all = selector => [...document.querySelectorAll(selector)]
  const overflows = element => element.scrollWidth > element.clientWidth
  const faces = all(".minute-book .cameo").map(face => face.getBoundingClientRect().width)
  const fields = all(".guesses input")

  // Where the words above each field are drawn, even if they spill out of their button.
  const labels = all(".guesses button").map(button => {
    const words = document.createRange()
    words.selectNodeContents(button)
    words.setStartAfter(button.querySelector("svg"))
    const { left, right, height } = words.getBoundingClientRect()
    return { left, right, height, text: button.innerText.trim() }
  })

  const surnames = ["Ashby", "Bloom", "Crumb", "Dunn", "Eze", "Finch", "Gupta"]
  return Object.entries({
    "the font wasn't set": getComputedStyle(document.documentElement).fontSize != `${font}px`,
    "the page scrolls sideways": overflows(document.documentElement),
    "the minutes scroll at 16 px": font == 16 && all(".minute-book").some(overflows),
    "the faces differ": Math.max(...faces) - Math.min(...faces) > 0.1,
    "a face is too small": faces.some(face => face < 20),
    "a weight is cut off": fields.some(overflows),
    "a name on the bench is cut off": all(".nameplate").some(overflows),
    "a label isn't a name or its initial":
      surnames.some((name, seat) => ![name, name[0]].includes(labels[seat].text)),
    "a label is too small": labels.some(label => label.height < 0.8 * font),
    "labels are crowded": labels.slice(1).some((label, at) => label.left - labels[at].right < 5),
  }).filter(([, isSo]) => isSo).map(([flaw]) => flaw)
}

await withTab(async tab => {
  const found = []
  async function measure(moment) {
    for (const font of fonts) {
      await tab.send("Page.setFontSizes", { fontSizes: { standard: font } })
      for (const width of widths) {
        const screen = { width, height: 800, deviceScaleFactor: 1, mobile: false }
        await tab.send("Emulation.setDeviceMetricsOverride", screen)
        await tab.until(width => innerWidth == width, width)
        const where = `${moment}, at ${width} px with a font of ${font}`
        for (const flaw of await tab.run(flaws, font)) found.push(`${where}: ${flaw}`)
      }
    }
  }

  async function vote(initials) {
    await tab.pick(initials)
    await tab.click("Call the vote")
  }

  await tab.send("Page.enable")
  await measure("at the start")
  await vote("DEFG")
  await vote("ABDG")
  await tab.writeWeights(firstSecret)
  await measure("with Crumb in no motion")
  await vote("BCEFG")
  await tab.writeWeights([999, 1, 1, 1, 1, 1, 1])
  await measure("with clashes and a long weight")
  for (const leaf of ["Findings", "Grid"]) {
    await tab.click(leaf)
    await measure(`at the leaf ${leaf}`)
  }

  await tab.click("Minutes")
  await tab.finish(firstSecret, "ABDG")
  await tab.click("Back to the chamber")
  await measure("after the bill")
  assert(found.length == 0, found.join("\n"))
})
