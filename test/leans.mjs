#!/usr/bin/env node
// A lean ends when the mouse's main button is let go, though another is still down. The browser
// sends no pointerup for that, and a page test has only the one button.
import { inChromium } from "./lib/chromium.mjs"

await inChromium([], async tab => {
  await tab.click("Make up in silver")
  await tab.click("Let fly")
  await tab.shows(".recall kbd", "Esc")
  const { x, y } = await tab.run(() => document.querySelector("#shop").getBoundingClientRect().toJSON())
  for (const [type, button, buttons] of [
    ["mousePressed", "left", 1],
    ["mousePressed", "right", 3],
    ["mouseReleased", "left", 2],
  ]) {
    await tab.send("Input.dispatchMouseEvent", { type, button, buttons, x: x + 100, y: y + 200 })
  }

  await tab.shows("#prompt", "Stopped at the fork! Lean to choose a branch.")
})
