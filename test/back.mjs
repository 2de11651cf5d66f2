#!/usr/bin/env node
// Back wakes the old page as it was left, though another charter has been begun since.
import assert from "node:assert/strict"
import { firstSecret, withTab } from "./chromium.mjs"

const oldHandSecret = [16, 11, 17, 20, 9, 10, 12]
const oldHandLink = "/?level=old_hand&charter=7"

// Where the browser refuses to copy, the link is offered as text.
async function takeLink(tab, mayCopy) {
  const offered = () => document.querySelector(".gazette input")?.value
  if (!await tab.run(offered)) await tab.click("Copy a link to this charter")
  if (!mayCopy) return tab.until(offered)
  await tab.shows("Copied")
  return tab.run(() => navigator.clipboard.readText())
}

for (const mayCopy of [false, true]) {
  await withTab(async tab => {
    const permissions = mayCopy ? ["clipboardReadWrite", "clipboardSanitizedWrite"] : []
    await tab.send("Browser.grantPermissions", { permissions })
    await tab.finish(firstSecret, "ABDG")
    assert.equal(await takeLink(tab, mayCopy), `${tab.origin}/?level=newcomer&charter=1`)
    await tab.visit(oldHandLink)
    await tab.shows("Old Hand · Charter 7")
    await tab.finish(oldHandSecret, "ABCDEFG")
    await tab.back()
    await tab.shows("Old Hand · Charter 7")
    assert.doesNotMatch(await tab.run(() => document.body.innerText), /Copied/)
    assert.equal(await takeLink(tab, mayCopy), tab.origin + oldHandLink)
  })
}

await withTab(async tab => {
  await tab.writeWeights(firstSecret)
  await tab.click("Swear to these")
  await tab.visit(oldHandLink)
  await tab.click("Open it")
  await tab.shows("Old Hand · Charter 7")
  await tab.back()
  await tab.shows("Old Hand · Charter 7")
  await tab.click("I so swear")
  await tab.shows("No oath was taken")
  await tab.shows("14 motions left")
})
