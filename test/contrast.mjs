#!/usr/bin/env node
// A page test can't force a theme's colors, or see what's behind a canvas, so this uses the built site.
import assert from "node:assert/strict"
import { setTimeout as sleep } from "node:timers/promises"
import { withPage } from "./support/browser.mjs"
import { contrast, pixelsIn, screenshot } from "./support/screen.mjs"

// The middles of four of foam 13's walls, and of its numbered cells.
const walls = [[0.755, -0.079], [0.004, 0.794], [-0.592, -0.115], [-0.104, -0.648]]
const numbers = [
  [-0.717, -0.425], [0.215, -0.742], [0.552, -0.588], [0.652, 0.379], [0.406, 0.049],
  [-0.757, 0.341], [-0.099, 0.493], [0.506, 0.66], [-0.48, 0.215], [0.103, 0.219],
]

const around = ({ x, y }, reach) => pixelsIn({ x: x - reach, y: y - reach, width: 2 * reach, height: 2 * reach })

function expectToShow(what, luminances) {
  assert.ok(contrast(luminances) >= 3, `${what} has a contrast of ${contrast(luminances).toFixed(1)}`)
}

async function checkFoam13(page, theme) {
  const pixelsOf = async selector =>
    pixelsIn(await page.run(`document.querySelector("${selector}").getBoundingClientRect().toJSON()`))
  const look = async () => {
    await sleep(1000)
    return screenshot(page)
  }

  for (const wall of walls) {
    for (const type of ["mousePressed", "mouseReleased"]) {
      await page.send("Input.dispatchMouseEvent", { type, ...await page.onFoam(...wall), button: "right" })
    }
  }

  await page.send("Input.dispatchMouseEvent", { type: "mouseMoved", x: 1, y: 1 })
  const soundOn = await look()
  for (const wall of walls) {
    const middle = await page.onFoam(...wall)
    expectToShow(`A kept wall in a ${theme} theme`, around(middle, 7).map(soundOn))
    assert.equal(soundOn(middle).toFixed(2), "1.00")
  }

  for (const number of numbers) {
    // A number is white, and takes up less than half of this square.
    const shades = around(await page.onFoam(...number), 16).map(soundOn).sort((a, b) => a - b)
    expectToShow(`A number in a ${theme} theme`, [shades[shades.length >> 1], shades.at(-1)])
  }

  await page.click("Sound")
  const soundOff = await look()
  await page.click("Sound")
  for (const button of [1, 2, 3, 4]) {
    const icon = await pixelsOf(`header button:nth-of-type(${button}) svg`)
    for (const shot of [soundOn, soundOff]) expectToShow(`Button ${button} in a ${theme} theme`, icon.map(shot))
  }

  const sound = await pixelsOf("[aria-label=Sound]")
  assert.notDeepEqual(sound.map(soundOn), sound.map(soundOff))

  await page.click("Foams")
  const gallery = await look()
  expectToShow(`"13" in a ${theme} theme`, (await pixelsOf("[aria-label='Foam 13'] span")).map(gallery))
  await page.click("Close")
}

// This runs in the page, and finds all that's in view: words and icons, the chosen buttons with one
// that isn't chosen, and the places where a picture lets its background through.
function survey() {
  const top = document.querySelector("dialog") ?? document.body
  const isInView = (element, box) => box.width > 2 && !element.closest(".sr-only, :disabled")
    && [box.top + 1, box.bottom - 1].every(y =>
      element.parentElement.contains(document.elementFromPoint(box.x + box.width / 2, y)))
  const all = selector => [...top.querySelectorAll(selector)].filter(it => isInView(it, it.getBoundingClientRect()))

  const inks = all("svg").map(icon => [`The icon in ${icon.parentElement.outerHTML}`, icon.getBoundingClientRect()])
  for (const texts = document.createTreeWalker(top, NodeFilter.SHOW_TEXT); texts.nextNode();) {
    const text = texts.currentNode, range = new Range()
    range.selectNode(text)
    const box = range.getClientRects()[0]
    if (/\w/.test(text.data) && box && isInView(text.parentElement, box)) inks.push([`"${text.data}"`, box])
  }

  const edge = button => {
    const box = button.getBoundingClientRect()
    return { x: box.x + 4, y: box.y + box.height / 2 }
  }
  const choices = all("[aria-pressed=true], [aria-current=true]")
    .map(it => [it.ariaLabel ?? it.textContent, [it, it.previousElementSibling ?? it.nextElementSibling].map(edge)])

  const backgrounds = all("canvas:not(.blowing)").map(canvas => {
    const box = canvas.getBoundingClientRect(), pen = new OffscreenCanvas(20, 20).getContext("2d")
    pen.drawImage(canvas, 0, 0, 20, 20)
    const { data } = pen.getImageData(0, 0, 20, 20)
    return Array.from({ length: 400 }, (_, i) => [i % 20, Math.floor(i / 20)])
      .filter(([x, y], i) => data[4 * i + 3] == 0 && x > 1 && x < 18 && y > 1 && y < 18)
      .map(([x, y]) => ({ x: box.x + box.width * (x + 0.5) / 20, y: box.y + box.height * (y + 0.5) / 20 }))
  })

  return { inks: inks.map(([what, box]) => [what, box.toJSON()]), choices, backgrounds }
}

async function checkEverything(page, where) {
  await sleep(1000)
  const shot = await screenshot(page)
  const { inks, choices, backgrounds } = await page.run(`(${survey})()`)
  assert.ok(inks.length > 10)
  for (const [what, box] of inks) expectToShow(`${what} ${where}`, pixelsIn(box).map(shot))
  for (const [what, pair] of choices) expectToShow(`That ${what} is chosen, ${where}`, pair.map(shot))

  // Every picture is drawn for a dark background, and then shows all that it does without a theme.
  for (const places of backgrounds) {
    const shades = places.map(shot).sort((a, b) => a - b)
    assert.ok(shades[shades.length >> 1] < 0.03, `A picture's background isn't dark ${where}`)
  }
}

async function checkEveryScreen(page, theme) {
  const check = screen => checkEverything(page, `${screen} in a ${theme} theme`)
  const hover = async selector => {
    const box = await page.run(`document.querySelector("${selector}").getBoundingClientRect().toJSON()`)
    await page.send("Input.dispatchMouseEvent", { type: "mouseMoved", x: box.x + 15, y: box.y + 15 })
  }

  await page.visit("?foam=1")
  for (const step of ["Hint", "Do it", "Hint", "Keep"]) await page.click(step)
  await hover("[aria-label=Sound]")
  await check("with a hint")
  for (const step of ["Do it", "Hint", "Do it", "Pop"]) await page.click(step)
  await hover(".toolbar [aria-pressed=true]")
  await check("in the finale")
  await page.click("How to play")
  await check("in the rules")
  for (const step of ["Close", "Foams"]) await page.click(step)
  await check("in the gallery")
  await hover("[aria-current=true]")
  await check("under the pointer in the gallery")

  page.refuses = path => path.includes("worker")
  await page.visit("?fresh=suds-1")
  await check("while a foam is being made")
  const bubble = around(await page.onFoam(0.28, 0), 12)
  expectToShow(`The waiting bubble in a ${theme} theme`, bubble.map(await screenshot(page)))
}

await withPage(process.env.SITE, async page => {
  await page.resize(1280, 800)
  for (const theme of ["light", "dark"]) {
    await page.setMedia({ "forced-colors": "active", "prefers-color-scheme": theme, "prefers-reduced-motion": "reduce" })
    await page.visit("?foam=13")
    await checkFoam13(page, theme)
    await checkEveryScreen(page, theme)
    await page.run("localStorage.clear()")
  }
})
