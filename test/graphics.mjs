#!/usr/bin/env node
// A page test can't take a canvas away, so this restarts the graphics of a real browser.
import assert from "node:assert/strict"
import { withPage } from "./support/browser.mjs"
import { pause, pictures } from "./support/screen.mjs"

async function restartGraphics(page) {
  await page.run(`void (window.givenBack = Promise.all([...document.querySelectorAll("canvas")]
    .map(canvas => new Promise(done => canvas.addEventListener("contextrestored", done)))))`)
  await page.endGraphicsProcess()
  await page.run(`Promise.race([givenBack, new Promise((_, fail) =>
    setTimeout(() => fail(Error("The browser didn't give the canvases back")), 30_000))])`)
  await pause(page, 2000)
}

async function expectToComeBack(page, count) {
  await pause(page, 2000)
  const before = await pictures(page)
  assert.equal(before.filter(picture => picture != "blank").length, count)
  await restartGraphics(page)
  assert.deepEqual(await pictures(page), before)
}

// Chromium gives up on its graphics after a few crashes, so each part has a browser of its own.
await withPage(process.env.SITE, async page => {
  await page.visit("?foam=13")
  for (const step of ["Hint", "Do it"]) await page.click(step)
  assert.equal(await page.status(), "13 cells still need a number.")
  await page.click("Hint")
  await expectToComeBack(page, 2)
  await page.click("Undo")
  assert.equal(await page.status(), "14 cells still need a number.")
})

await withPage(process.env.SITE, async page => {
  await page.visit("?foam=13")
  await page.click("Foams")
  await expectToComeBack(page, 2 + 36)
})

// A finale that holds still, and then a gallery that has a solved foam and a fresh one.
await withPage(process.env.SITE, async page => {
  await page.setMedia({ "prefers-reduced-motion": "reduce" })
  await page.visit("?fresh=suds-1")
  await page.untilStatus(/still need/)
  for (const step of ["Hint", "Do it", "Foams", "Foam 1"]) await page.click(step)
  await page.solveByHints()
  await page.untilStatus(/^All 4 bubbles/)
  await expectToComeBack(page, 2)
  await page.click("Foams")
  await expectToComeBack(page, 2 + 36 + 1)
})

// A finale that drifts is never the same twice.
await withPage(process.env.SITE, async page => {
  await page.visit("?foam=1")
  await page.solveByHints()
  await pause(page, 500)
  await restartGraphics(page)
  assert.ok(!(await pictures(page)).includes("blank"))
})
