#!/usr/bin/env node
// Checks the details' layout where scroll bars take up room. In `stet test` they take none.
import { inPage, open, secondsUntil, send, texts, withSite } from "./browser.mjs"

const resize = (width, height) =>
  send("Emulation.setDeviceMetricsOverride", { width, height, deviceScaleFactor: 1, mobile: false })

async function select(selector) {
  await inPage(selector => document.querySelector(selector).focus(), selector)
  await secondsUntil(async () => !(await texts("#details")).join().includes("…"))
}

// The words and controls of the details that reach beyond the side of something that clips them.
function cutOff() {
  const found = [], walker = document.createTreeWalker(document.querySelector("#details"))
  while (walker.nextNode()) {
    const node = walker.currentNode, range = document.createRange()
    if (node.nodeType !== Node.TEXT_NODE && !node.matches?.("button, input, select")) continue
    range.selectNode(node)
    const box = range.getBoundingClientRect()
    if (box.width === 0 || node.parentElement.closest(".sr-only")) continue
    for (let around = node.parentElement; around; around = around.parentElement) {
      if (getComputedStyle(around).overflowX === "visible" && around !== document.documentElement) continue
      const left = around.getBoundingClientRect().left + around.clientLeft
      if (box.left < left - 1 || box.right > left + around.clientWidth + 1) {
        found.push(node.ariaLabel || node.textContent || node.value)
        break
      }
    }
  }
  return found
}

function report(where, faults) {
  if (faults.length === 0) return
  console.log(`${where}: ${faults.slice(0, 6).join(" | ")}`)
  process.exitCode = 1
}

await withSite(async example => {
  await send("Emulation.setFocusEmulationEnabled", { enabled: true })
  await open(example)
  for (const size of [[1280, 720], [1366, 768], [1440, 900]]) {
    await resize(...size)
    await select("[aria-label='Curlew Farm']")
    const cells = await texts(".flicker-sources :is(th, td)")
    report("Missing", ["In 2027", "77 h 2 min", "179 h 11 min"].filter(text => !cells.includes(text)))
    report(`Curlew Farm at ${size.join(" by ")}, cut off`, await inPage(cutOff))
  }
})
