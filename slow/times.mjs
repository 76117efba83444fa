#!/usr/bin/env node
// Measures the times that README.md gives. Run `stet build` first, on a machine that's idle.
import { withPage } from "../test/support/browser.mjs"

const count = 100

await withPage("site/tmp/site", async page => {
  for (const size of ["suds", "lather", "froth", "spindrift"]) {
    const times = []
    for (let i = 1; i <= count; i++) {
      const start = performance.now()
      await page.visit(`?fresh=${size}-${i * 9973}`)
      await page.untilStatus(/still need/)
      times.push((performance.now() - start) / 1000)
    }

    times.sort((a, b) => a - b)
    const [half, most, all] = [0.5, 0.9, 1].map(share => times[share * count - 1].toFixed(1))
    console.log(`${size}: half within ${half} s, nine in ten within ${most} s, all within ${all} s`)
    if (size == "spindrift" && times[0.9 * count - 1] > 5) process.exitCode = 1
  }
})
