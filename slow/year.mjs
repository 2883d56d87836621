// Times Propose the year, and editing a planned year, on the built site in Chromium. It fails if a
// proposal leaves anything over, or misses its target. Run `stet build && node slow/year.mjs`.
import { spawn } from "node:child_process"
import { mkdtempSync, readFileSync, rmSync } from "node:fs"
import { createServer } from "node:http"
import { tmpdir } from "node:os"
import { extname, join } from "node:path"
import { setTimeout as sleep } from "node:timers/promises"

const site = "site/tmp/site"
const types = { ".html": "text/html", ".js": "text/javascript", ".svg": "image/svg+xml" }
let withholdsWorker = false
const server = createServer((request, response) => {
  const path = request.url === "/" ? "/index.html" : request.url
  try {
    if (withholdsWorker && path.includes("worker")) throw new Error("withheld")
    const body = readFileSync(join(site, path))
    response.writeHead(200, { "content-type": types[extname(path)], "cache-control": "no-store" }).end(body)
  } catch {
    response.writeHead(404).end()
  }
}).listen(0, "127.0.0.1")

const profile = mkdtempSync(join(tmpdir(), "year-"))
const browser = spawn(
  process.env.CHROME_PATH ?? "chromium",
  ["--headless", "--no-sandbox", "--remote-debugging-pipe", `--user-data-dir=${profile}`, "--window-size=1280,900"],
  { stdio: ["ignore", "ignore", "ignore", "pipe", "pipe"], timeout: 20 * 60_000 },
)

const waiting = new Map()
let received = "", sent = 0, sessionId
browser.stdio[4].setEncoding("utf8").on("data", text => {
  const messages = (received + text).split("\0")
  received = messages.pop()
  for (const message of messages.map(it => JSON.parse(it))) waiting.get(message.id)?.(message.result)
})

function send(method, params = {}) {
  browser.stdio[3].write(JSON.stringify({ id: ++sent, method, params, sessionId }) + "\0")
  return new Promise(resolve => waiting.set(sent, resolve))
}

async function inPage(f, ...values) {
  const expression = `(${f})(...${JSON.stringify(values)})`
  const answer = await send("Runtime.evaluate", { expression, awaitPromise: true, returnByValue: true })
  if (answer.exceptionDetails) throw new Error(answer.result.description)
  return answer.result.value
}

const click = label =>
  inPage(label => [...document.querySelectorAll("button")].find(it => it.textContent.includes(label)).click(), label)
const texts = selector => inPage(selector => [...document.querySelectorAll(selector)].map(it => it.textContent), selector)

async function secondsUntil(isDone) {
  const start = performance.now()
  do await sleep(50); while (!await isDone())
  return (performance.now() - start) / 1000
}

const catchingUp = () => secondsUntil(async () => (await texts(".over-dates .lines span")).length === 4)

async function open(farm) {
  await inPage(text => localStorage.setItem("farm", text), JSON.stringify(farm))
  await send("Page.reload")
  await sleep(1000)
  await catchingUp()
}

async function proposeYear(name, farm, target) {
  await open(farm)
  await click("The year 2027")
  await click("Propose the year")
  const seconds = await secondsUntil(async () => (await texts("progress")).length === 0)
  const check = await catchingUp()
  const [energy] = await texts(".year-figures dd")
  console.log(`${name}: ${seconds.toFixed(1)} s, for ${energy}. The check took ${check.toFixed(1)} s.`)
  if (seconds > target || (await texts(".over-dates .over")).length > 0) throw new Error(`${name} failed`)
}

// The median time from an input until the frame after it has been drawn.
async function milliseconds(input) {
  const times = []
  for (let count = 0; count < 41; count++) {
    const start = performance.now()
    await input(count)
    await inPage(() => new Promise(resolve => requestAnimationFrame(() => setTimeout(resolve))))
    times.push(performance.now() - start)
    await sleep(count % 2 ? 40 : 300)
  }
  return times.sort((a, b) => a - b)[20].toFixed(0)
}

async function timeEdits(name) {
  const { x, y } = await inPage(() => {
    const house = document.querySelectorAll(".house")[2]
    house.focus()
    const box = house.getBoundingClientRect()
    return { x: box.x + box.width / 2, y: box.y + box.height / 2 }
  })
  const key = await milliseconds(count =>
    send("Input.dispatchKeyEvent", { type: "keyDown", key: count % 2 ? "ArrowLeft" : "ArrowRight" }))
  const mouse = (type, dx) => send("Input.dispatchMouseEvent", { type, x: x + dx, y, button: "left", buttons: 1 })
  await mouse("mousePressed", 0)
  const move = await milliseconds(count => mouse("mouseMoved", 5 + count))
  await mouse("mouseReleased", 45)
  console.log(`${name}: a key takes ${key} ms, and a drag's move ${move} ms.`)
  const table = await secondsUntil(async () => !(await texts(".flicker-sources")).join().includes("…"))
  console.log(`The house's table then catches up in ${table.toFixed(1)} s.`)
}

function withHours(farm, yearly_hours) {
  return { ...farm, houses: farm.houses.map(([id, house]) => [id, { ...house, yearly_hours }]) }
}

// The example, grown to 20 turbines and 40 homes, which stand among the turbines.
function grown(example) {
  const farm = structuredClone(example)
  for (let i = 0; i < 16; i++) {
    const place = { east: i % 4 * 500 - 750, north: -400 - Math.floor(i / 4) * 300 }
    farm.turbines.push([i + 5, { name: `T${i + 5}`, place, model: "medium", run_down: 2 }])
  }
  for (let i = 0; i < 35; i++) {
    const place = { east: i * 1153 % 3000 - 1500, north: i * 617 % 1400 - 900 }
    farm.houses.push([i + 6, { name: `House ${i + 6}`, place, allowance: 30 }])
  }
  return farm
}

// The same, with the largest turbines 300 m apart, which gives three times the shadow.
function crowded(example) {
  const farm = grown(example)
  farm.turbines.forEach(([, turbine], i) => {
    Object.assign(turbine, { model: "large", run_down: 4, place: { east: i % 5 * 300 - 600, north: Math.floor(i / 5) * -300 } })
  })
  farm.houses.forEach(([, house], i) => house.place = { east: i * 1153 % 2200 - 1100, north: i * 617 % 1400 - 700 })
  return farm
}

try {
  await sleep(500)
  const { targetId } = await send("Target.createTarget", { url: `http://127.0.0.1:${server.address().port}/` })
  sessionId = (await send("Target.attachToTarget", { targetId, flatten: true })).sessionId
  await sleep(1500)

  // The example is only saved once it has been edited.
  await click("Propose stops")
  await sleep(500)
  await click("Clear unlocked")
  const example = JSON.parse(await inPage(() => localStorage.getItem("farm")))

  await proposeYear("The example", example, 20)
  await proposeYear("The example, 30 hours each", withHours(example, 30), 20)
  await proposeYear("20 turbines and 40 homes", grown(example), 180)
  await proposeYear("20 turbines and 40 homes, 30 hours each", withHours(grown(example), 30), 180)
  await timeEdits("With the year's tab open")
  await click("This date")
  await timeEdits("With the date's tab open")
  await proposeYear("Crowded together, 30 hours each", withHours(crowded(example), 30), 180)
  await timeEdits("Crowded together")
  withholdsWorker = true
  await proposeYear("The example, 30 hours each, with no worker", withHours(example, 30), 20)
  await timeEdits("The example, with no worker")
} finally {
  browser.kill()
  server.close()
  await sleep(500)
  rmSync(profile, { recursive: true, force: true })
}
