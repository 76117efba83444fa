#!/usr/bin/env node
// A page test has no middle button, so this clicks the built site with each button.
import assert from "node:assert/strict"
import { withPage } from "./support/browser.mjs"

// In foam 1, wall 4 is between the 3 and the bottom blank cell, and this is its middle.
const wall = 4, middle = [-0.032, 0.354]
const shift = 8

await withPage(process.env.SITE, async page => {
  const marksAfter = async (tool, button, modifiers = 0) => {
    await page.click(tool)
    for (const type of ["mousePressed", "mouseReleased"]) {
      await page.send("Input.dispatchMouseEvent", { type, ...await page.onFoam(...middle), button, modifiers })
    }

    const marks = await page.marks()
    await page.click("Start over")
    return marks
  }

  await page.visit("?foam=1")
  for (const [tool, chosen, other] of [["Pop", "popped", "kept"], ["Keep", "kept", "popped"]]) {
    assert.deepEqual(await marksAfter(tool, "middle"), [])
    assert.deepEqual(await marksAfter(tool, "left"), [[wall, chosen]])
    assert.deepEqual(await marksAfter(tool, "right"), [[wall, other]])
    assert.deepEqual(await marksAfter(tool, "right", shift), [[wall, other]])
  }
})
