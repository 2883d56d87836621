// Times both proposals for three villages, on the built site in Chromium. It fails if one is too
// slow, costs too much, leaves anything over or freezes the page. Run
// `stet build && node slow/villages.mjs`.
import { click, inPage, open, texts, timeProposal, withSite } from "../test/browser.mjs"
import { village, withHours } from "../test/farms.mjs"

async function check(name, button, mostSeconds, mostEnergy) {
  const { seconds, progress, freeze } = await timeProposal(button, mostSeconds)
  const isYear = button === "Propose the year"
  if (isYear) await click("The year 2027")
  const [energy] = await texts(isYear ? ".year-figures dd" : ".summary dd")
  const over = await texts(isYear ? ".over-dates .over" : ".verdict.over")
  const passes = seconds <= mostSeconds && freeze <= 3 && over.length === 0
    && Number(energy.replace(/\D/g, "")) <= mostEnergy
  const outcome = progress === undefined ? `for ${energy}` : `and had got to ${progress}%`
  console.log(`${name}, ${button}: ${seconds.toFixed(1)} s, ${outcome}. It froze for ${freeze.toFixed(1)} s.${passes ? "" : " FAILED"}`)
  if (!passes) process.exitCode = 1
  return inPage(() => localStorage.getItem("farm"))
}

await withSite(async example => {
  const row = village(example, { rows: 1, spacing: 500, north: 500 })
  const grid = village(example, { rows: 4, spacing: 500, north: 500 })
  const crowded = village(example, { rows: 4, spacing: 300, north: 350 })

  for (const [name, farm, ...limits] of [["Row", row, 3, 9380], ["Grid", grid, 3, 12_887], ["Crowded", crowded, 20, 43_133]]) {
    await open(farm)
    const first = await check(name, "Propose stops", ...limits)
    await click("Undo")
    if (await check(`${name} again`, "Propose stops", ...limits) !== first) throw new Error("The stops differ")
  }

  for (const [name, farm, ...limits] of [
    ["Row", row, 180, 1_141_130],
    ["Grid", grid, 180, 1_390_414],
    ["Row with 30 hours each", withHours(row, 30), 180, 1_487_025],
    ["Crowded", crowded, 900, Infinity],
  ]) {
    await open(farm)
    await check(name, "Propose the year", ...limits)
  }
})
