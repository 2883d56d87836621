#!/usr/bin/env node
// However 20 turbines and 40 homes stand, a proposal never holds up the page for more than three
// seconds. One that's still going by then shows its progress, and Cancel leaves the farm as it was.
import { inPage, open, timeProposal, withSite, withholdWorker } from "./browser.mjs"
import { farmOf, listOf, withHours } from "./farms.mjs"

let seed = 1
const between = (low, high) => low + (seed = seed * 48271 % 2147483647) % (high - low + 1)
const within = reach => ({ east: between(-reach, reach), north: between(-reach, reach) })

// The closer they stand, and the lower the sun stays, the more shadows the homes share.
function drawFarm(example, reach, latitude) {
  const farm = farmOf(example, listOf(20, () => within(reach)), listOf(40, () => within(reach / 4)), {
    run_down: between(0, 10),
    allowance: between(0, 120),
  })
  const date = latitude > 66 ? `2027-04-${between(10, 30)}` : `2027-02-${between(10, 28)}`
  return withHours({ ...farm, date, location: { ...farm.location, latitude } }, between(0, 1) ? 30 : null)
}

async function check(name, farm, button) {
  await open(farm)
  const { seconds, progress, freeze } = await timeProposal(button, 3)
  console.log(`${name}, ${button}: ${progress ?? 100}% after ${seconds.toFixed(1)} s. It froze for ${freeze.toFixed(1)} s.`)
  if (freeze > 3) throw new Error("The page froze")
  const saved = JSON.parse(await inPage(() => localStorage.getItem("farm")))
  if (progress !== undefined && Object.keys(saved.stops).length > 0) throw new Error("Cancel kept stops")
}

await withSite(async example => {
  const farms = [[1000, 55], [400, 55], [400, 85]].map(([reach, latitude]) =>
    [`Within ${reach} m, at ${latitude}°`, drawFarm(example, reach, latitude)])
  for (const [name, farm] of farms) {
    await check(name, farm, "Propose stops")
    await check(name, farm, "Propose the year")
  }

  // The page does a small farm's search itself, in steps, and any other's if it can't load a worker.
  const [name, farm] = farms[2]
  const fewer = { ...farm, turbines: farm.turbines.slice(0, 4), houses: farm.houses.slice(0, 25) }
  await check(`${name}, with fewer pieces`, fewer, "Propose stops")
  withholdWorker()
  await check(`${name}, with no worker`, withHours(farm, null), "Propose stops")
})
