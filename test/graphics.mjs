#!/usr/bin/env node
// Every picture comes back whole when the browser's graphics restart. A page test can't restart them.
import { setTimeout as sleep } from "node:timers/promises"
import { inChromium } from "./lib/chromium.mjs"

// With these, the GPU process draws the canvases, so they're lost with it.
const flags = [
  "--use-gl=angle", "--use-angle=swiftshader", "--enable-unsafe-swiftshader", "--enable-gpu-rasterization",
  "--ignore-gpu-blocklist", "--disable-gpu-process-crash-limit",
]

// Each canvas's name, and a checksum of its picture.
function pictures(tab) {
  return tab.run(() => [...document.querySelectorAll("canvas")].map(canvas => {
    const sum = [...canvas.toDataURL()].reduce((sum, it) => (sum * 31 + it.charCodeAt(0)) | 0, 0)
    return `${canvas.id || "canvas"} ${sum}`
  }).join(", "))
}

async function settledPictures(tab) {
  for (let last, found; ; last = found) {
    await sleep(500)
    found = await pictures(tab)
    if (found == last) return found
  }
}

async function restartGraphics(tab, browser) {
  await tab.run(() => {
    window.wasLost = false
    addEventListener("contextlost", () => window.wasLost = true, true)
  })
  await browser("Browser.crashGpuProcess")
  await tab.expect(() => tab.run(() => window.wasLost), true)
}

async function expectAllToComeBack(tab, browser) {
  const before = await settledPictures(tab)
  await restartGraphics(tab, browser)
  await tab.expect(() => pictures(tab), before)
}

await inChromium(flags, async (tab, browser) => {
  // This try is plotted on the packet's back, and these pennies lie in sight of the desk.
  const tries = [{ number: 1, coins: ["shilling", "sixpence"], leans: [], ticks: 4800, outcome: "abandoned" }]
  const floor = [5, 5, 7].map(depth => ({ coin: "penny", depth, across: 2 }))
  await tab.run(text => localStorage.daybook = text, JSON.stringify({ pages: { ribbon: { tries, floor } } }))
  await tab.visit(`${tab.game}?again`)
  await tab.shows("#floor", "On the floor for good: 3d (3 pennies).")
  const atTheDesk = await settledPictures(tab)

  console.log("the shop, its floor and the map")
  await expectAllToComeBack(tab, browser)

  console.log("the packet's back")
  await tab.click("Turn over")
  await expectAllToComeBack(tab, browser)

  console.log("the queue, with a customer who has gone")
  await tab.click("Open for the day")
  await tab.loseCustomer()
  await expectAllToComeBack(tab, browser)

  console.log("the ledger, and then a floor that was out of sight")
  for (let left = 5; left > 0; left--) await tab.loseCustomer()
  await tab.shows("#ledger h2", "Cashing up")
  await expectAllToComeBack(tab, browser)
  await tab.click("Early Ribbon")
  await tab.expect(() => pictures(tab), atTheDesk)
})
