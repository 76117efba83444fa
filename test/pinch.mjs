#!/usr/bin/env node
// A page test can't tell that the page has zoomed, or stay zoomed in, so this pinches the built site.
import assert from "node:assert/strict"
import { setTimeout as sleep } from "node:timers/promises"
import { withPage } from "./support/browser.mjs"

await withPage(process.env.SITE, async page => {
  const touch = async (type, ...fingers) => {
    await page.send("Input.dispatchTouchEvent", { type, touchPoints: fingers.map((finger, id) => ({ id, ...finger })) })
    await sleep(20)
  }
  const zoom = () => page.run("visualViewport.scale")

  await page.resize(390, 780, { isPhone: true })
  await page.visit("?foam=36")
  await sleep(500)
  const { x, y } = await page.onFoam(0, 0)
  const apart = gap => [{ x: x - gap / 2, y }, { x: x + gap / 2, y }]
  await touch("touchStart", ...apart(40))
  for (let gap = 60; gap <= 200; gap += 20) await touch("touchMove", ...apart(gap))
  await touch("touchEnd")
  await sleep(500)
  assert.equal(await page.status(), "30 cells still need a number.")
  assert.ok(await page.run(`document.querySelector("[aria-label=Undo]").disabled`))
  assert.equal(await page.run("localStorage.progress"), undefined)
  const zoomed = await zoom()
  assert.ok(zoomed > 1.5, `The zoom is ${zoomed}`)

  // Still zoomed in, one finger taps and drags. Wall 23 is between two blank cells.
  const wall = await page.onFoam(-0.115, -0.116)
  await touch("touchStart", wall)
  await touch("touchEnd")
  assert.deepEqual(await page.marks(), [[23, "popped"]])

  const middle = await page.onFoam(0, 0)
  await touch("touchStart", wall)
  for (let step = 1; step <= 8; step++) await touch("touchMove", { x: wall.x, y: wall.y + 8 * step })
  await touch("touchEnd")
  assert.ok((await page.marks()).length > 1)
  assert.deepEqual([await zoom(), await page.onFoam(0, 0)], [zoomed, middle])
})
