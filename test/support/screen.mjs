// Reads what's on the screen, with the page's backgrounds and the browser's theme.
import { createHash } from "node:crypto"

// This goes by the page's own timers and frames, so a busy machine delays it as much as the page.
export const pause = (page, ms) => page.run(`new Promise(done =>
  setTimeout(() => requestAnimationFrame(() => requestAnimationFrame(done)), ${ms}))`)

// A hash of each canvas on the page, or "blank".
export async function pictures(page) {
  const all = await page.run(`[...document.querySelectorAll("canvas")].map(canvas =>
    canvas.toDataURL() == canvas.cloneNode().toDataURL() ? null : canvas.toDataURL())`)
  return all.map(picture => picture ? createHash("sha256").update(picture).digest("hex").slice(0, 8) : "blank")
}

// Gives a function from a pixel to its relative luminance, from 0 to 1.
export async function screenshot(page) {
  await page.run("new Promise(drawn => requestAnimationFrame(() => requestAnimationFrame(drawn)))")
  const { data } = await page.send("Page.captureScreenshot")
  const { width, rgba } = await page.run(`(async () => {
    const picture = await createImageBitmap(new Blob([Uint8Array.fromBase64("${data}")]))
    const { width, height } = picture, pen = new OffscreenCanvas(width, height).getContext("2d")
    pen.drawImage(picture, 0, 0)
    return { width, rgba: new Uint8Array(pen.getImageData(0, 0, width, height).data).toBase64() }
  })()`)
  const bytes = Buffer.from(rgba, "base64")
  const linear = byte => byte <= 10 ? byte / 255 / 12.92 : ((byte / 255 + 0.055) / 1.055) ** 2.4
  return ({ x, y }) => {
    const at = 4 * (Math.floor(y) * width + Math.floor(x))
    return 0.2126 * linear(bytes[at]) + 0.7152 * linear(bytes[at + 1]) + 0.0722 * linear(bytes[at + 2])
  }
}

// The ratio between the lightest and the darkest of these luminances, as WCAG defines it.
export function contrast(luminances) {
  const sorted = luminances.toSorted((a, b) => a - b)
  return (sorted.at(-1) + 0.05) / (sorted[0] + 0.05)
}

export function pixelsIn({ x, y, width, height }) {
  const range = (from, length) => Array.from({ length: Math.floor(length) - 1 }, (_, i) => Math.ceil(from) + i)
  return range(y, height).flatMap(y => range(x, width).map(x => ({ x, y })))
}
