#!/usr/bin/env node
// However a tab leaves the game and returns, its day is the latest. A visit to another site puts the
// game's pages in separate processes, which a page test can't do.
import { setTimeout as sleep } from "node:timers/promises"
import { inChromium } from "./lib/chromium.mjs"

const counter = "#clock b, .patience b"

// The browser doesn't keep a page that's left while it's still opening its storage.
async function leaveFor(tab, address) {
  await sleep(1000)
  await tab.visit(address)
}

const routes = {
  "another site": tab => [tab.anotherSite],
  "a page of the same site, and then another site": tab => [`${tab.game}about`, tab.anotherSite],
  "the game again, and then another site": tab => [`${tab.game}?again`, tab.anotherSite],
}

for (const [name, route] of Object.entries(routes)) {
  console.log(`by way of ${name}`)
  await inChromium([], async tab => {
    await tab.click("Open for the day")
    const addresses = [...route(tab), tab.game]
    for (const address of addresses) await leaveFor(tab, address)
    await tab.loseCustomer()

    for (const _ of addresses) await tab.go(-1)
    await tab.shows(counter, "48.00 sec | Miss Lavender")
    await tab.loseCustomer()

    await tab.go(addresses.length)
    await tab.shows(counter, "106.00 sec | Nanny Oakes")
    await tab.loseCustomer()

    // This is a page that's loaded afresh in the first one's process.
    await tab.go(-addresses.length)
    await tab.visit(`${tab.game}?afresh`)
    await tab.shows(counter, "144.00 sec | Lady Thrupp")
  })
}
