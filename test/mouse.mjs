#!/usr/bin/env node
// A drag ends when the window loses the focus, and the right button drags nothing. This is a script
// because `stet test` can do neither of those.
import assert from "node:assert/strict"
import { inPage, open, send, texts, withSite } from "./browser.mjs"

const nextFrame = () => inPage(() => new Promise(resolve => requestAnimationFrame(() => setTimeout(resolve))))

const middleOf = selector => inPage(selector => {
  const { x, y, width, height } = document.querySelector(selector).getBoundingClientRect()
  return { x: x + width / 2, y: y + height / 2 }
}, selector)

// A mouse that starts at `spot`. Each step gives its distance to the right of that.
function mouseAt(spot, button) {
  let buttons = 0
  const step = async (type, right, more) => {
    await send("Input.dispatchMouseEvent", { type, x: spot.x + right, y: spot.y, button: buttons ? button : "none", buttons, ...more })
    await nextFrame()
  }
  return {
    press: () => (buttons = button === "left" ? 1 : 2, step("mousePressed", 0)),
    move: right => step("mouseMoved", right),
    wheel: right => step("mouseWheel", right, { deltaX: 0, deltaY: -120 }),
    release: right => (buttons = 0, step("mouseReleased", right, { button })),
  }
}

const house = "[aria-label='Curlew Farm'] .glow"
const zoom = () => inPage(() => document.querySelector(".layer.top > g").getAttribute("transform"))
const place = () => inPage(() => [...document.querySelectorAll("#details .fields input")].map(it => it.value))
const minutes = async () => (await texts(".homes .minutes"))[2]

await withSite(async example => {
  await open(example)
  const [home, firstZoom] = [await middleOf(house), await zoom()]
  async function expectNoChange() {
    assert.equal(await minutes(), "76 min")
    assert.equal((await texts(".clip")).length, 1)
    assert.deepEqual(JSON.parse(await inPage(() => localStorage.getItem("farm"))), example)
    assert(await inPage(() => document.querySelector("[aria-label='Undo']").disabled))
  }

  const left = mouseAt(home, "left")
  await left.press()
  await left.move(60)
  assert.notEqual(await minutes(), "76 min")
  await left.wheel(60)
  assert.equal(await zoom(), firstZoom)

  await inPage(() => window.dispatchEvent(new Event("blur")))
  await nextFrame()
  assert.deepEqual([await place(), await minutes()], [["330", "330"], "76 min"])
  await left.move(90)
  await left.release(90)
  assert.deepEqual([await place(), await middleOf(house)], [["330", "330"], home])
  await expectNoChange()
  await left.wheel(90)
  assert.notEqual(await zoom(), firstZoom)

  for (const target of [house, "[aria-label='Track of T3']"]) {
    const right = mouseAt(await middleOf(target), "right")
    await right.press()
    await right.move(60)
    await expectNoChange()
    await right.release(60)
    await expectNoChange()
  }
})
