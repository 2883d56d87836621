#!/usr/bin/env node
// Details never put the rest of the panel out of reach, and nothing in them is cut off. This is a
// script because scroll bars take up no room in `stet test`.
import { inPage, open, secondsUntil, send, texts, withSite } from "./browser.mjs"
import { listOf, villageUnder } from "./farms.mjs"

const resize = (width, height) =>
  send("Emulation.setDeviceMetricsOverride", { width, height, deviceScaleFactor: 1, mobile: false })

async function select(selector) {
  await inPage(selector => document.querySelector(selector).focus(), selector)
  await secondsUntil(async () => !(await texts("#details")).join().includes("…"))
}

// The words and controls of the details that reach beyond the side of something that clips them.
function cutOff() {
  const found = [], walker = document.createTreeWalker(document.querySelector("#details"))
  while (walker.nextNode()) {
    const node = walker.currentNode, range = document.createRange()
    if (node.nodeType !== Node.TEXT_NODE && !node.matches?.("button, input, select")) continue
    range.selectNode(node)
    const box = range.getBoundingClientRect()
    if (box.width === 0 || node.parentElement.closest(".sr-only")) continue
    for (let around = node.parentElement; around; around = around.parentElement) {
      if (getComputedStyle(around).overflowX === "visible" && around !== document.documentElement) continue
      const left = around.getBoundingClientRect().left + around.clientLeft
      if (box.left < left - 1 || box.right > left + around.clientWidth + 1) {
        found.push(node.ariaLabel || node.textContent || node.value)
        break
      }
    }
  }
  return found
}

// The parts of the panel, details and all, that no scrolling brings wholly into sight.
function outOfReach() {
  const panel = document.querySelector(".panel")
  const shows = part => {
    const { x, y, width, height } = part.getBoundingClientRect()
    return [y + 2, y + height - 2].every(at => part.contains(document.elementFromPoint(x + width / 2, at)))
  }
  const canReach = part => ["start", "center", "end"].some(block => [0, 50].some(back => {
    part.scrollIntoView({ block })
    panel.scrollTop -= back
    return shows(part)
  }))
  return [...panel.querySelectorAll(".verdict, dd, button:enabled, input, select, li, .note, .flicker-sources td")]
    .filter(part => part.checkVisibility() && !canReach(part))
    .map(part => part.ariaLabel || part.textContent || part.value)
}

// Forty homes, and turbines that each have a stop that spares most of them.
function withNames(example, turbineCount, nameOf) {
  const farm = villageUnder(example, listOf(turbineCount, i => ({ east: i * 40, north: 0 })), 500)
  for (const [id, piece] of [...farm.turbines, ...farm.houses]) piece.name = nameOf(id)
  farm.stops = { [farm.date]: farm.turbines.map(([id]) => [id, { clips: [{ start: 600, end: 860 }] }]) }
  return farm
}

function report(where, faults) {
  if (faults.length === 0) return
  console.log(`${where}: ${faults.slice(0, 6).join(" | ")}`)
  process.exitCode = 1
}

await withSite(async example => {
  await send("Emulation.setFocusEmulationEnabled", { enabled: true })
  await open(example)
  for (const size of [[1280, 720], [1366, 768], [1440, 900]]) {
    await resize(...size)
    await select("[aria-label='Curlew Farm']")
    const cells = await texts(".flicker-sources :is(th, td)")
    report("Missing", ["In 2027", "77 h 2 min", "179 h 11 min"].filter(text => !cells.includes(text)))
    report(`Curlew Farm at ${size.join(" by ")}, cut off`, await inPage(cutOff))
  }

  for (const [name, farm] of [
    ["The example", example],
    ["A village", withNames(example, 1, id => `North Ridge Community Turbine ${id}`)],
    ["Very long names", withNames(example, 6, id => `${"Blackmoor_Edge_".repeat(6)}${id}`)],
  ]) {
    for (const hidden of [false, true]) {
      await send("Emulation.setScrollbarsHidden", { hidden })
      await open(farm)
      for (const piece of [".clip", ".movable:has(.turbine)", ".movable:has(.house)"]) {
        await select(piece)
        for (const size of [[1920, 1080], [1280, 720], [900, 400], [360, 740]]) {
          await resize(...size)
          const where = `${name}, ${piece} at ${size.join(" by ")}, ${hidden ? "without" : "with"} scroll bars`
          report(`${where}, cut off`, await inPage(cutOff))
          report(`${where}, out of reach`, await inPage(outOfReach))
        }
      }
    }
  }
})
