#!/usr/bin/env node
// Looks at the built page with forced colors on. A page test can neither turn those on nor see a
// pixel, so this drives Chromium itself.
import assert from "node:assert/strict"
import { spawn } from "node:child_process"
import { once } from "node:events"
import { existsSync, mkdtempSync, readFileSync, rmSync } from "node:fs"
import { createServer } from "node:http"
import { tmpdir } from "node:os"
import { extname, join } from "node:path"
import { setTimeout as sleep } from "node:timers/promises"

const types = { ".html": "text/html", ".js": "text/javascript", ".svg": "image/svg+xml" }

const server = createServer((request, response) => {
  const { pathname } = new URL(request.url, "http://localhost")
  const file = join(process.env.SITE, pathname == "/" ? "index.html" : pathname)
  if (!existsSync(file)) return response.writeHead(404).end()
  response.writeHead(200, { "content-type": types[extname(file)] }).end(readFileSync(file))
}).listen(0, "127.0.0.1")
await once(server, "listening")

const profile = mkdtempSync(join(tmpdir(), "high-contrast-"))
const chromium = spawn(
  process.env.CHROME || process.env.CHROME_PATH || "chromium",
  [
    "--headless", "--hide-scrollbars", "--remote-debugging-pipe", `--user-data-dir=${profile}`,
    ...process.env.STET_NO_BROWSER_SANDBOX == "1" ? ["--no-sandbox"] : [],
  ],
  { stdio: ["ignore", "ignore", "ignore", "pipe", "pipe"], timeout: 300_000 },
)
const closed = once(chromium, "close")

// Chromium's protocol is JSON, with a zero byte after each message.
const awaited = new Map()
let unread = "", sent = 0, sessionId
chromium.stdio[4].setEncoding("utf8").on("data", chunk => {
  const messages = (unread + chunk).split("\0")
  unread = messages.pop()
  for (const message of messages.map(text => JSON.parse(text))) awaited.get(message.id ?? message.method)?.(message)
})

// The answer that has this id, or the next event of this name.
function next(key) {
  return Promise.race([new Promise(resolve => awaited.set(key, resolve)), closed.then(() => ({ error: "closed" }))])
}

async function send(method, params = {}) {
  const id = ++sent
  chromium.stdio[3].write(JSON.stringify({ id, method, params, sessionId }) + "\0")
  const { result, error } = await next(id)
  assert.equal(error ?? result.exceptionDetails, undefined)
  return result
}

async function inPage(code, ...args) {
  const expression = `(${code})(...${JSON.stringify(args)})`
  return (await send("Runtime.evaluate", { expression, awaitPromise: true, returnByValue: true })).result.value
}

async function open(address, width, height) {
  await send("Emulation.setDeviceMetricsOverride", { width, height, deviceScaleFactor: 1, mobile: false })
  const loaded = next("Page.loadEventFired")
  await send("Page.navigate", { url: `http://127.0.0.1:${server.address().port}${address}` })
  await loaded
  while (!await inPage(() => document.querySelector(".knot") != null)) await sleep(50)
}

function press(label) {
  return inPage(label => {
    [...document.querySelectorAll("button")].find(it => (it.ariaLabel ?? it.textContent) == label).click()
  }, label)
}

function setColors(forced, scheme) {
  const features = { "forced-colors": forced, "prefers-color-scheme": scheme, "prefers-reduced-motion": "reduce" }
  return send("Emulation.setEmulatedMedia", {
    features: Object.entries(features).map(([name, value]) => ({ name, value })),
  })
}

// A picture of the window, with this rule added to the page's styles. It leaves out the baskets, which
// cover some knots, and aren't drawn the same way twice.
async function picture(rule) {
  const styles = `.basket { visibility: hidden } ${rule}`
  await inPage(styles => { document.head.appendChild(document.createElement("style")).textContent = styles }, styles)
  const { data } = await send("Page.captureScreenshot", { optimizeForSpeed: true })
  await inPage(() => document.head.lastChild.remove())
  return data
}

// Each kind of mark: what has one, and a rule that rubs it out.
const kinds = {
  thread: [".cord", ".cord::before { visibility: hidden }"],
  knot: [".knot", ".knot::before { visibility: hidden }"],
  ring: [".knot", ".destination::before { box-shadow: none !important; outline: none !important }"],
  flag: [".flag", ".flag { visibility: hidden }"],
}

// Runs in the page. For each mark, it counts the pixels that rubbing it out changes by more than this contrast.
async function countInk(kind, selector, pictures, contrast) {
  const [drawn, rubbed] = await Promise.all(pictures.map(async png => {
    const bitmap = await createImageBitmap(new Blob([Uint8Array.from(atob(png), it => it.charCodeAt(0))]))
    const canvas = new OffscreenCanvas(bitmap.width, bitmap.height).getContext("2d")
    canvas.drawImage(bitmap, 0, 0)
    return canvas
  }))

  // WCAG's relative luminance, plus the 0.05 that its ratio adds.
  const linear = byte => byte <= 10 ? byte / 3294.6 : ((byte / 255 + .055) / 1.055) ** 2.4
  const light = (data, at) => .2126 * linear(data[at]) + .7152 * linear(data[at + 1]) + .0722 * linear(data[at + 2]) + .05

  return [...document.querySelectorAll(selector)].map(element => {
    // A thread and its knots are drawn around a line that has no width.
    const box = element.getBoundingClientRect(), margin = kind == "flag" ? 0 : 12
    const area = [box.x - margin, box.y, box.width + 2 * margin, box.height].map(Math.round)
    const [a, b] = [drawn, rubbed].map(canvas => canvas.getImageData(...area).data)
    let ink = 0
    for (let at = 0; at < a.length; at += 4) {
      if (Math.max(light(a, at) / light(b, at), light(b, at) / light(a, at)) > contrast) ink += 1
    }

    const place = element.closest(".tally, .thread, .hand, .host, dialog")
    const knot = element.closest(".knot"), knots = [...knot?.parentNode.children ?? []].reverse()
    const shape = kind != "flag" ? kind : element.closest(".you, .anansi")?.matches(".you") ? "star" : "diamond"
    return { name: `${place.id || place.ariaLabel} ${shape}`, height: knots.indexOf(knot), isInDialog: place.matches("dialog"), ink }
  })
}

async function marks(contrast) {
  const drawn = await picture(""), found = []
  for (const [kind, [selector, rubber]] of Object.entries(kinds)) {
    found.push(...await inPage(countInk, kind, selector, [drawn, await picture(rubber)], contrast))
  }

  return found
}

// WCAG asks this contrast of a graphic. Fewer pixels than these are only a speck.
const clearContrast = 3, speck = 12

async function checkWhatYouCountBy(scheme) {
  await setColors("active", scheme)
  await open("/?deal=v2.172.end&moves=0a5a0b1c", 1280, 800)
  await press("Hint")
  const seen = (await marks(clearContrast)).filter(mark => mark.ink >= speck)
  const heights = name => seen.filter(mark => mark.name == name).map(mark => mark.height)
  const count = name => heights(name).length

  for (const [place, knots, ring] of [[0, 18, 3], [1, 16, 6], [2, 15, 6]]) {
    const thread = `thread-${place}`
    assert.equal(count(`${thread} thread`), 1, `${thread} shows in ${scheme}`)
    assert.equal(count(`${thread} knot`), knots)
    assert.deepEqual(heights(`${thread} star`), [8, 7, 5, 4])
    assert.deepEqual(heights(`${thread} diamond`), [8, 5, 3])
    assert.deepEqual(heights(`${thread} ring`), [ring])
  }

  assert.deepEqual(
    ["tally-0 diamond", "Your hand star", "Anansi's hand diamond", "host star", "host diamond"].map(count),
    [1, 4, 4, 1, 1],
  )
}

// Wherever a mark is drawn, and whatever is behind it, it shows about as much as in full color.
async function checkEveryMark(address, presses, width, height) {
  await setColors("none", "light")
  await open(address, width, height)
  for (const label of presses) await press(label)

  // What's behind a dialog is dimmed on purpose.
  const hasDialog = await inPage(() => document.querySelector("dialog") != null)
  const usual = await marks(1.1)
  assert(usual.some(mark => mark.ink >= speck && mark.isInDialog == hasDialog))
  for (const scheme of ["light", "dark"]) {
    await setColors("active", scheme)
    const faint = (await marks(clearContrast))
      .filter((mark, i) => mark.isInDialog == hasDialog && usual[i].ink >= speck && mark.ink < usual[i].ink / 2)
    assert.deepEqual(faint, [], `${faint.length} marks are faint in ${scheme}, after ${presses} at ${width}x${height}`)
  }
}

try {
  const { targetId } = await send("Target.createTarget", { url: "about:blank" })
  sessionId = (await send("Target.attachToTarget", { targetId, flatten: true })).sessionId
  await send("Page.enable")
  await checkWhatYouCountBy("light")
  await checkWhatYouCountBy("dark")

  // These have a ring up in the sky, a held ending with its ring on the ground, and the rules.
  await checkEveryMark("/?deal=2", ["Auntie Python"], 1024, 600)
  await checkEveryMark("/?deal=2", ["Auntie Python"], 375, 667)
  await checkEveryMark("/?deal=v2.21633.end&moves=0a4a1a0b", ["laughed and ran away"], 375, 667)
  await checkEveryMark("/?deal=2", ["Rules"], 375, 667)
} finally {
  sessionId = undefined
  await send("Browser.close").catch(() => chromium.kill())
  await closed
  server.close()
  rmSync(profile, { recursive: true, force: true, maxRetries: 5 })
}
