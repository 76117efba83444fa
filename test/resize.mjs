#!/usr/bin/env node
// A page test reads a canvas a pixel at a time, so this compares whole pictures in the built site.
import assert from "node:assert/strict"
import { withPage } from "./support/browser.mjs"
import { pause, pictures } from "./support/screen.mjs"

// With reduced motion, nothing but the change of size has the finale drawn again.
await withPage(process.env.SITE, async page => {
  const lookAt = async (width, height) => {
    await page.resize(width, height)
    await pause(page, 1000)
    const sizes = await page.run(`[...document.querySelectorAll("canvas")]
      .map(canvas => [canvas.width, canvas.height, canvas.clientWidth, canvas.clientHeight])`)
    for (const size of sizes) assert.equal(new Set(size).size, 1, `${size}`)
    const [finale, network] = await pictures(page)
    assert.ok(finale != "blank" && network != "blank")
    return { finale, network }
  }

  await page.setMedia({ "prefers-reduced-motion": "reduce" })
  await page.resize(1280, 800)
  await page.visit("?foam=1")
  await page.solveByHints()
  const wide = await lookAt(1280, 800), narrow = await lookAt(390, 780)
  assert.ok(narrow.finale != wide.finale && narrow.network != wide.network)
  assert.deepEqual(await lookAt(1280, 800), wide)
})
