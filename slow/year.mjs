// Times Propose the year, and editing a planned year, on the built site in Chromium. It fails if a
// proposal leaves anything over, or misses its target. Run `stet build && node slow/year.mjs`.
import { setTimeout as sleep } from "node:timers/promises"
import { click, inPage, open, secondsUntil, send, texts, timeProposal, withSite, withholdWorker } from "../test/browser.mjs"
import { withHours } from "../test/farms.mjs"

async function checkYear(name, farm, target) {
  await open(farm)
  await click("The year 2027")
  const { seconds, check } = await timeProposal("Propose the year", target)
  const [energy] = await texts(".year-figures dd")
  console.log(`${name}: ${seconds.toFixed(1)} s, for ${energy}. The check took ${check.toFixed(1)} s.`)
  if (seconds > target || (await texts(".over-dates .over")).length > 0) throw new Error(`${name} failed`)
}

// The median time from an input until the frame after it has been drawn.
async function milliseconds(input) {
  const times = []
  for (let count = 0; count < 41; count++) {
    const start = performance.now()
    await input(count)
    await inPage(() => new Promise(resolve => requestAnimationFrame(() => setTimeout(resolve))))
    times.push(performance.now() - start)
    await sleep(count % 2 ? 40 : 300)
  }
  return times.sort((a, b) => a - b)[20].toFixed(0)
}

async function timeEdits(name) {
  const { x, y } = await inPage(() => {
    const house = document.querySelectorAll(".house")[2]
    house.focus()
    const box = house.getBoundingClientRect()
    return { x: box.x + box.width / 2, y: box.y + box.height / 2 }
  })
  const key = await milliseconds(count =>
    send("Input.dispatchKeyEvent", { type: "keyDown", key: count % 2 ? "ArrowLeft" : "ArrowRight" }))
  const mouse = (type, dx) => send("Input.dispatchMouseEvent", { type, x: x + dx, y, button: "left", buttons: 1 })
  await mouse("mousePressed", 0)
  const move = await milliseconds(count => mouse("mouseMoved", 5 + count))
  await mouse("mouseReleased", 45)
  console.log(`${name}: a key takes ${key} ms, and a drag's move ${move} ms.`)
  const table = await secondsUntil(async () => !(await texts(".flicker-sources")).join().includes("…"))
  console.log(`The house's table then catches up in ${table.toFixed(1)} s.`)
}

// The example, grown to 20 turbines and 40 homes, which stand among the turbines.
function grown(example) {
  const farm = structuredClone(example)
  for (let i = 0; i < 16; i++) {
    const place = { east: i % 4 * 500 - 750, north: -400 - Math.floor(i / 4) * 300 }
    farm.turbines.push([i + 5, { name: `T${i + 5}`, place, model: "medium", run_down: 2 }])
  }
  for (let i = 0; i < 35; i++) {
    const place = { east: i * 1153 % 3000 - 1500, north: i * 617 % 1400 - 900 }
    farm.houses.push([i + 6, { name: `House ${i + 6}`, place, allowance: 30 }])
  }
  return farm
}

// The same, with the largest turbines 300 m apart, which gives three times the shadow.
function packed(example) {
  const farm = grown(example)
  farm.turbines.forEach(([, turbine], i) => {
    Object.assign(turbine, { model: "large", run_down: 4, place: { east: i % 5 * 300 - 600, north: Math.floor(i / 5) * -300 } })
  })
  farm.houses.forEach(([, house], i) => house.place = { east: i * 1153 % 2200 - 1100, north: i * 617 % 1400 - 700 })
  return farm
}

await withSite(async example => {
  await checkYear("The example", example, 20)
  await checkYear("The example, 30 hours each", withHours(example, 30), 20)
  await checkYear("20 turbines and 40 homes", grown(example), 180)
  await checkYear("20 turbines and 40 homes, 30 hours each", withHours(grown(example), 30), 180)
  await timeEdits("With the year's tab open")
  await click("This date")
  await timeEdits("With the date's tab open")
  await checkYear("Packed together, 30 hours each", withHours(packed(example), 30), 180)
  await timeEdits("Packed together")
  withholdWorker()
  await checkYear("The example, 30 hours each, with no worker", withHours(example, 30), 20)
  await timeEdits("The example, with no worker")
})
