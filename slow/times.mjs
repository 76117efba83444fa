#!/usr/bin/env node
// Measures the times that README.md gives. Run `stet build` first, on a machine that's idle.
import { withPage } from "../test/support/browser.mjs"

const count = 100
const sizes = ["Suds", "Lather", "Froth", "Spindrift"]

// Prints how long `open` takes, and fails if nine in ten aren't within the limit.
async function measure(label, limit, open) {
  const times = []
  for (let i = 1; i <= count; i++) {
    const start = performance.now()
    await open(i)
    times.push((performance.now() - start) / 1000)
  }

  times.sort((a, b) => a - b)
  const [half, most, all] = [0.5, 0.9, 1].map(share => times[share * count - 1].toFixed(1))
  console.log(`${label}: half within ${half} s, nine in ten within ${most} s, all within ${all} s`)
  if (times[0.9 * count - 1] > limit) process.exitCode = 1
}

await withPage("site/tmp/site", async page => {
  for (const size of sizes) {
    await measure(size, 5, async i => {
      await page.visit(`?fresh=${size.toLowerCase()}-${i * 9973}`)
      await page.untilStatus(/still need/)
    })
  }

  await page.toggleSingleDigits()
  for (const size of sizes) await measure(`${size}, single digits`, 10, () => page.openFresh(size))
})
