// Serves the built site on the loopback address, and drives it in a real Chromium.
import { spawn } from "node:child_process"
import { mkdtempSync, readFileSync, rmSync } from "node:fs"
import { createServer } from "node:http"
import { tmpdir } from "node:os"
import { extname, join } from "node:path"
import { setTimeout as sleep } from "node:timers/promises"

const types = { ".html": "text/html", ".js": "text/javascript", ".wasm": "application/wasm" }

// A picture shows the foam's square, from -1 to 1, and a thin margin round it, as in paint.stet.
const halfView = 1.04

// Calls `use` with a page, and then stops the browser and the server.
export async function withPage(site, use) {
  const page = { refuses: _path => false }
  const policy = readFileSync(join(site, "policy.txt"), "utf8").trim()
  const server = createServer((request, response) => {
    const path = new URL(request.url, "http://site").pathname.replace(/^\/$/, "/index.html")
    if (page.refuses(path)) return response.destroy()
    try {
      const body = readFileSync(join(site, path))
      const type = types[extname(path)] ?? "application/octet-stream"
      response.writeHead(200, { "content-type": type, "content-security-policy": policy }).end(body)
    } catch {
      response.writeHead(404).end()
    }
  })
  await new Promise(listening => server.listen(0, "127.0.0.1", listening))

  const profile = mkdtempSync(join(tmpdir(), "foam-"))
  const flags = ["--headless", "--no-sandbox", "--remote-debugging-pipe", "--window-size=1280,800"]
  const chromium = spawn(process.env.CHROME_PATH ?? "chromium", [...flags, `--user-data-dir=${profile}`], {
    stdio: ["ignore", "ignore", "ignore", "pipe", "pipe"],
  })
  const exited = new Promise(done => chromium.on("exit", done))
  const waiting = new Map()
  let unread = "", lastId = 0
  chromium.stdio[4].setEncoding("utf8").on("data", text => {
    const messages = (unread + text).split("\0")
    unread = messages.pop()
    for (const reply of messages.map(message => JSON.parse(message))) waiting.get(reply.id)?.(reply)
  })
  const send = (method, params, sessionId) => new Promise((resolve, reject) => {
    waiting.set(++lastId, reply => reply.error ? reject(Error(reply.error.message)) : resolve(reply.result))
    chromium.stdio[3].write(JSON.stringify({ id: lastId, method, params, sessionId }) + "\0")
  })

  try {
    const { targetId } = await send("Target.createTarget", { url: "about:blank" })
    const { sessionId } = await send("Target.attachToTarget", { targetId, flatten: true })
    page.send = (method, params) => send(method, params, sessionId)
    page.endGraphicsProcess = () => send("Browser.crashGpuProcess")
    page.run = async expression => {
      const options = { expression, awaitPromise: true, returnByValue: true }
      const { result, exceptionDetails } = await send("Runtime.evaluate", options, sessionId)
      if (exceptionDetails) throw Error(result.description)
      return result.value
    }
    page.status = () => page.run(`document.querySelector("#status")?.textContent ?? ""`)
    page.click = label => page.run(`[...document.querySelectorAll("button")]
      .find(button => (button.ariaLabel ?? button.textContent) == "${label}").click()`)
    page.untilStatus = async pattern => {
      const deadline = Date.now() + 60_000
      while (!pattern.test(await page.status())) {
        if (Date.now() > deadline) throw Error(`The status stayed at "${await page.status()}"`)
        await sleep(10)
      }
    }
    // Asks for a hint and takes it, once for each cell that still needs a number.
    page.solveByHints = async () => {
      for (let loose = parseInt(await page.status()); loose > 0; loose--) {
        for (const step of ["Hint", "Do it"]) await page.click(step)
      }

      await page.untilStatus(/^All /)
    }
    page.visit = async query => {
      await send("Page.navigate", { url: `http://127.0.0.1:${server.address().port}/${query}` }, sessionId)
      await page.untilStatus(/./)
    }
    page.resize = async (width, height, { isPhone = false } = {}) => {
      await page.send("Emulation.setDeviceMetricsOverride", { width, height, deviceScaleFactor: 1, mobile: isPhone })
      await page.send("Emulation.setTouchEmulationEnabled", { enabled: isPhone, maxTouchPoints: 5 })
    }
    // Where a place in the foam's own units is, in CSS pixels from the corner of what's in view.
    page.onFoam = (x, y) => page.run(`{
      const box = document.querySelector("#foam").getBoundingClientRect(), view = visualViewport;
      ({
        x: box.x + box.width * (0.5 + ${x / (2 * halfView)}) - view.offsetLeft,
        y: box.y + box.height * (0.5 + ${y / (2 * halfView)}) - view.offsetTop,
      })
    }`)
    page.setMedia = features => page.send("Emulation.setEmulatedMedia", {
      features: Object.entries(features).map(([name, value]) => ({ name, value })),
    })
    page.numbers = () => page.run(`[...document.querySelectorAll(".network li")]
      .map(line => Number(line.textContent.split(" ")[1]))`)
    // Each wall that isn't faint, with its mark, in the first foam that was saved.
    page.marks = () => page.run(`(JSON.parse(localStorage.progress ?? null)?.marks[0][1] ?? [])
      .flatMap((mark, wall) => mark == "faint" ? [] : [[wall, mark]])`)
    page.toggleSingleDigits = async () => {
      await page.click("Foams")
      await page.run(`document.querySelector(".fresh label").click()`)
      await page.click("Close")
    }
    page.openFresh = async size => {
      const heading = () => page.run(`document.querySelector(".place").textContent`)
      const before = await heading()
      for (const step of ["Foams", `Fresh ${size}`]) await page.click(step)
      if (await heading() == before) throw Error(`The heading stayed at "${before}"`)
      await page.untilStatus(/still need/)
    }
    await use(page)
  } finally {
    send("Browser.close").catch(() => {})
    await exited
    server.closeAllConnections()
    server.close()
    rmSync(profile, { recursive: true, force: true, maxRetries: 5 })
  }
}
