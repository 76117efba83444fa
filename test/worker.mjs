#!/usr/bin/env node
// A page test has no real worker, so this makes the largest foams in the built site.
import assert from "node:assert/strict"
import { setTimeout as sleep } from "node:timers/promises"
import { withPage } from "./support/browser.mjs"

const blowing = "Blowing a fresh foam…"

await withPage(process.env.SITE, async page => {
  // If the worker or its Wasm can't be fetched, the page says so, and goes on once it can be.
  for (const isMissing of [path => path.includes("worker"), path => path.endsWith(".wasm")]) {
    page.refuses = isMissing
    await page.visit("?fresh=suds-1")
    await page.untilStatus(/until there’s a connection/)
    page.refuses = _path => false
    await page.untilStatus(/^9 cells/)
  }

  // The worker makes the foam that samples.tests has.
  await page.visit("?fresh=spindrift-999999")
  await page.untilStatus(/^28 cells/)
  for (const step of ["Hint", "Do it"]) await page.click(step)
  const saved = await page.run(`localStorage["fresh-progress"]`)
  assert.ok(saved.includes(`{"seed":1999999,"numbers":".5..b..261..5..454...2.4....3..2...2..7424.23..5324."}`), saved)

  // A search for single digits passes over that foam's 11, and goes round to Spindrift 1 and on.
  await page.visit("?single-digits-from=spindrift-999999")
  await page.untilStatus(/still need/)
  assert.equal(await page.run("location.search"), "?fresh=spindrift-3")

  // The button also gives the worker the names that have been played.
  await page.toggleSingleDigits()
  await page.openFresh("Spindrift")
  assert.ok(Math.max(...await page.numbers()) <= 9)

  // This one takes seconds. Meanwhile the gallery opens, and choosing a foam abandons it.
  await page.visit("?fresh=froth-1")
  await page.click("Foams")
  assert.equal(await page.status(), blowing)
  await page.click("Foam 1")
  await sleep(8000)
  assert.equal(await page.status(), "3 cells still need a number.")
  assert.equal(await page.run("location.search"), "?foam=1")
})
