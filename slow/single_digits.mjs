#!/usr/bin/env node
// Presses the Fresh buttons 20 times each in the built site. Run `stet build` first.
import assert from "node:assert/strict"
import { withPage } from "../test/support/browser.mjs"

await withPage("site/tmp/site", async page => {
  await page.visit("?foam=1")
  await page.toggleSingleDigits()
  for (const [size, cells, mostNumbers] of [["Spindrift", 52, 24], ["Froth", 36, 15]]) {
    const addresses = new Set()
    for (let press = 0; press < 20; press++) {
      await page.openFresh(size)
      const numbers = await page.numbers()
      assert.equal(parseInt(await page.status()) + numbers.length, cells)
      assert.ok(numbers.length <= mostNumbers && Math.max(...numbers) <= 9, `${numbers}`)
      addresses.add(await page.run("location.search"))
      await page.solveByHints()
    }

    assert.equal(addresses.size, 20)
  }

  // Some six Spindrifts in ten have a number above 9, so 20 without one would be a bug.
  await page.toggleSingleDigits()
  const numbers = []
  for (let press = 0; press < 20; press++) {
    await page.openFresh("Spindrift")
    numbers.push(...await page.numbers())
  }

  assert.ok(Math.max(...numbers) > 9)
})
