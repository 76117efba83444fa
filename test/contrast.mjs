#!/usr/bin/env node
// A page test can't force a theme's colors, or see what's behind a canvas, so this uses the built site.
import assert from "node:assert/strict"
import { setTimeout as sleep } from "node:timers/promises"
import { withPage } from "./support/browser.mjs"
import { contrast, pixelsIn, screenshot } from "./support/screen.mjs"

// The middles of four of foam 13's walls, and of its numbered cells.
const walls = [[0.755, -0.079], [0.004, 0.794], [-0.592, -0.115], [-0.104, -0.648]]
const numbers = [
  [-0.717, -0.425], [0.215, -0.742], [0.552, -0.588], [0.652, 0.379], [0.406, 0.049],
  [-0.757, 0.341], [-0.099, 0.493], [0.506, 0.66], [-0.48, 0.215], [0.103, 0.219],
]

const around = ({ x, y }, reach) => pixelsIn({ x: x - reach, y: y - reach, width: 2 * reach, height: 2 * reach })

function expectToShow(what, luminances) {
  assert.ok(contrast(luminances) >= 3, `${what} has a contrast of ${contrast(luminances).toFixed(1)}`)
}

async function checkFoam13(page, theme) {
  const pixelsOf = async selector =>
    pixelsIn(await page.run(`document.querySelector("${selector}").getBoundingClientRect().toJSON()`))
  const look = async () => {
    await sleep(1000)
    return screenshot(page)
  }

  for (const wall of walls) {
    for (const type of ["mousePressed", "mouseReleased"]) {
      await page.send("Input.dispatchMouseEvent", { type, ...await page.onFoam(...wall), button: "right" })
    }
  }

  await page.send("Input.dispatchMouseEvent", { type: "mouseMoved", x: 1, y: 1 })
  const soundOn = await look()
  for (const wall of walls) {
    const middle = await page.onFoam(...wall)
    expectToShow(`A kept wall in a ${theme} theme`, around(middle, 7).map(soundOn))
    assert.equal(soundOn(middle).toFixed(2), "1.00")
  }

  for (const number of numbers) {
    // A number is white, and takes up less than half of this square.
    const shades = around(await page.onFoam(...number), 16).map(soundOn).sort((a, b) => a - b)
    expectToShow(`A number in a ${theme} theme`, [shades[shades.length >> 1], shades.at(-1)])
  }

  await page.click("Sound")
  const soundOff = await look()
  await page.click("Sound")
  for (const button of [1, 2, 3, 4]) {
    const icon = await pixelsOf(`header button:nth-of-type(${button}) svg`)
    for (const shot of [soundOn, soundOff]) expectToShow(`Button ${button} in a ${theme} theme`, icon.map(shot))
  }

  const sound = await pixelsOf("[aria-label=Sound]")
  assert.notDeepEqual(sound.map(soundOn), sound.map(soundOff))

  await page.click("Foams")
  const gallery = await look()
  expectToShow(`"13" in a ${theme} theme`, (await pixelsOf("[aria-label='Foam 13'] span")).map(gallery))
  await page.click("Close")
}

await withPage(process.env.SITE, async page => {
  await page.resize(1280, 800)
  for (const theme of ["light", "dark"]) {
    await page.setMedia({ "forced-colors": "active", "prefers-color-scheme": theme })
    await page.visit("?foam=13")
    await checkFoam13(page, theme)
    await page.run("localStorage.clear()")
  }
})
