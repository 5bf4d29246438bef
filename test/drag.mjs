#!/usr/bin/env node
// Plays an evening with far more moves than a hand could make, and then drags through its report.
// Each moment's pictures have to be the very ones that were drawn in play, and to come promptly.
import { withSite } from "./support/chromium.mjs"
import { click, holdTheIsland, placeOf, waitOutTheReport } from "./support/playing.mjs"

const movesPerFrame = 30

// It takes a few milliseconds. This leaves room for a busy machine.
const slowestUsualMs = 100

// This runs in the page. It notes the pictures at each ten seconds, before that second's moves.
// It returns how many streets it put back.
async function playBusily(movesPerFrame) {
  window.pictures = () => document.querySelector(".stage").innerHTML
  window.played = []
  const slider = document.querySelector("[aria-label='Water gate']")
  let putBack = 0
  await passFrames(0)
  for (let frame = 0; frame < 720; frame++) {
    if (frame % 2 === 0) played.push(pictures())
    for (let move = 0; move < movesPerFrame; move++) {
      slider.value = (frame * 7 + move * 13) % 70 + (frame % 200 < 100 ? 0 : 30)
      slider.dispatchEvent(new Event("input", { bubbles: true }))
    }

    document.querySelector(".heaters .lever").click()
    if (frame % 90 === 0) document.querySelector(".diesel .lever").click()
    const button = document.querySelector(".posted button:enabled")
    button?.click()
    await Promise.resolve()
    if (button?.isConnected === false) putBack++
    await passFrames(1)
  }

  played.push(pictures())
  return putBack
}

// This runs in the page. It times each move of the pointer, up to when the page has been laid out.
function timeTheDrag() {
  window.tookMs = []
  addEventListener("pointermove", () => {
    const start = performance.now()
    setTimeout(() => {
      document.body.getBoundingClientRect()
      tookMs.push(performance.now() - start)
    })
  }, { capture: true })
}

// This runs in the page. A class that has come and gone may have moved among a tag's attributes.
async function firstDifference(step) {
  await new Promise(requestAnimationFrame)
  const tags = html => html.split(/(?=<)/).map(tag => tag.split(/[ ">]+/).sort().join(" "))
  const [then, now] = [tags(played[step]), tags(pictures())]
  const at = then.findIndex((tag, i) => tag !== now[i])
  return at < 0 ? null : `it was ${then[at]}, and is now ${now[at]}`
}

await withSite(process.env.SITE, async open => {
  const page = await open(holdTheIsland)
  await click(page, "Play with the meters")
  const putBack = await page.run(playBusily, movesPerFrame)
  if (putBack === 0) throw new Error("No street was put back")
  await waitOutTheReport()
  await page.run(timeTheDrag)
  await page.mouse("mousePressed", await placeOf(page, 1800))
  for (let step = 360; step >= 0; step -= 2) {
    await page.mouse("mouseMoved", await placeOf(page, step * 10))
    const difference = await page.run(firstDifference, step)
    if (difference) throw new Error(`At ${step * 10} s past seven, ${difference}`)
  }

  const tookMs = (await page.run(() => tookMs)).sort((a, b) => a - b)
  const usualMs = tookMs[tookMs.length >> 1]
  if (!(usualMs < slowestUsualMs)) throw new Error(`A move of the drag usually took ${usualMs} ms`)
  console.log(`ok: after ${720 * movesPerFrame} moves, a drag takes ${usualMs.toFixed(1)} ms a step`)
  console.log(`ok: ${putBack} streets were put back along the way`)
})
