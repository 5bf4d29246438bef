#!/usr/bin/env node
// Kills Chromium just after an evening ends, which a page test can't do, and looks for the result.
import { setTimeout as sleep } from "node:timers/promises"
import { withSite } from "./support/chromium.mjs"
import { click, eventually, holdTheIsland, playToTheReport } from "./support/playing.mjs"

// Chromium keeps a page's plain storage in memory for at least five seconds.
const crashAfterMs = 3000

await withSite(process.env.SITE, async (open, crash) => {
  const page = await open(holdTheIsland)
  await click(page, "Play by ear")
  await playToTheReport(page)
  await sleep(crashAfterMs)
  await crash()

  const reopened = await open()
  await eventually("Monday's result is back", () => reopened.run(() =>
    document.querySelector(".best")?.textContent === "☆☆☆ 25% in tune, by ear"))
  console.log("ok: a result outlasts a crash")
})
