#!/usr/bin/env node
// The time turns red for the last three motions. A page test can't read the color of text.
import assert from "node:assert/strict"
import { withTab } from "./chromium.mjs"

const [usual, red] = ["rgb(246, 236, 212)", "rgb(255, 157, 138)"]
const moments = [[10, "11:20 pm", usual], [1, "11:30 pm", red], [3, "Midnight", red]]

await withTab(async tab => {
  await tab.visit("/?level=old_hand&charter=7")
  await tab.shows("Old Hand · Charter 7")
  for (const [motions, time, color] of moments) {
    for (let count = 0; count < motions; count++) {
      for (const type of ["keyDown", "keyUp"]) {
        await tab.send("Input.dispatchKeyEvent", { type, key: "n" })
      }

      await tab.click("Call the vote")
    }

    await tab.shows(time)
    const shown = await tab.run(() => getComputedStyle(document.querySelector(".clock strong")).color)
    assert.equal(shown, color, time)
  }
})
