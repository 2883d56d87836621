// Drives the built site in Chromium, for the scripts here and in slow/.
import { spawn } from "node:child_process"
import { mkdtempSync, readFileSync, rmSync } from "node:fs"
import { createServer } from "node:http"
import { tmpdir } from "node:os"
import { extname, join } from "node:path"
import { setTimeout as sleep } from "node:timers/promises"

const site = process.env.SITE ?? "site/tmp/site"
const types = { ".html": "text/html", ".js": "text/javascript", ".svg": "image/svg+xml" }
let withholdsWorker = false
export const withholdWorker = () => withholdsWorker = true
const server = createServer((request, response) => {
  const path = request.url === "/" ? "/index.html" : request.url
  try {
    if (withholdsWorker && path.includes("worker")) throw new Error("withheld")
    const body = readFileSync(join(site, path))
    response.writeHead(200, { "content-type": types[extname(path)], "cache-control": "no-store" }).end(body)
  } catch {
    response.writeHead(404).end()
  }
}).listen(0, "127.0.0.1")

const profile = mkdtempSync(join(tmpdir(), "curfew-"))
const browser = spawn(
  process.env.CHROME_PATH ?? "chromium",
  ["--headless", "--no-sandbox", "--remote-debugging-pipe", `--user-data-dir=${profile}`, "--window-size=1280,900"],
  { stdio: ["ignore", "ignore", "ignore", "pipe", "pipe"], timeout: 30 * 60_000 },
)

const waiting = new Map()
let received = "", sent = 0, sessionId
browser.stdio[4].setEncoding("utf8").on("data", text => {
  const messages = (received + text).split("\0")
  received = messages.pop()
  for (const message of messages.map(it => JSON.parse(it))) waiting.get(message.id)?.(message.result)
})

export function send(method, params = {}) {
  browser.stdio[3].write(JSON.stringify({ id: ++sent, method, params, sessionId }) + "\0")
  return new Promise(resolve => waiting.set(sent, resolve))
}

export async function inPage(f, ...values) {
  const expression = `(${f})(...${JSON.stringify(values)})`
  const answer = await send("Runtime.evaluate", { expression, awaitPromise: true, returnByValue: true })
  if (answer.exceptionDetails) throw new Error(answer.result.description)
  return answer.result.value
}

export const click = label =>
  inPage(label => [...document.querySelectorAll("button")].find(it => (it.ariaLabel ?? it.textContent).includes(label)).click(), label)
export const texts = selector => inPage(selector => [...document.querySelectorAll(selector)].map(it => it.textContent), selector)

export async function secondsUntil(isDone) {
  const start = performance.now()
  do await sleep(50); while (!await isDone())
  return (performance.now() - start) / 1000
}

const catchingUp = () => secondsUntil(async () => (await texts(".over-dates .lines span")).length === 4)

export async function open(farm) {
  await inPage(text => localStorage.setItem("farm", text), JSON.stringify(farm))
  await send("Page.reload")
  await sleep(1000)
  await catchingUp()
}

// Opens the site, gives `run` the example farm as it's saved, and then closes the browser.
export async function withSite(run) {
  try {
    await sleep(500)
    const { targetId } = await send("Target.createTarget", { url: `http://127.0.0.1:${server.address().port}/` })
    sessionId = (await send("Target.attachToTarget", { targetId, flatten: true })).sessionId
    await catchingUp()

    // The example is only saved once it has been edited.
    await click("Add a stop to T2")
    await click("Clear unlocked")
    await run(JSON.parse(await inPage(() => localStorage.getItem("farm"))))
  } finally {
    browser.kill()
    server.close()
    await sleep(500)
    rmSync(profile, { recursive: true, force: true, maxRetries: 10 })
  }
}

// Times a proposal, which `button` starts. It's canceled after `patience` seconds. `check` is how much
// longer the warning took to catch up, and `freeze` the longest that the page's own thread was held up.
export async function timeProposal(button, patience = Infinity) {
  await inPage(() => {
    let last = performance.now()
    window.freeze = 0
    clearInterval(window.heartbeat)
    window.heartbeat = setInterval(() => {
      window.freeze = Math.max(window.freeze, -last + (last = performance.now()))
    }, 10)
  })
  const deadline = performance.now() + patience * 1000
  const isWorking = async () => (await texts(".summary [aria-busy=true]")).length > 0
  await click(button)
  const seconds = await secondsUntil(async () => !await isWorking() || performance.now() > deadline)
  const ended = performance.now()
  const progress = await inPage(() => {
    const shown = document.querySelector("progress")?.value
    ;[...document.querySelectorAll(".summary button")].find(it => it.textContent === "Cancel")?.click()
    return shown
  })
  await sleep(100)
  if (await isWorking()) throw new Error(`${button} couldn't be canceled`)
  await catchingUp()
  const check = (performance.now() - ended) / 1000
  return { seconds, progress, check, freeze: await inPage(() => window.freeze / 1000) }
}
