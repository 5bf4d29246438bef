#!/usr/bin/env node
// Plays pairs of evenings by ear, one flat and one sharp, and expects the same page from both. It
// compares all of the markup, which a page test can't read, so it covers views that are added later.
import { withSite } from "./support/chromium.mjs"
import {
  click, eventually, holdTheIsland, lookAt, playToTheReport, setGate, waitOutTheReport,
} from "./support/playing.mjs"

// The two of a pair differ in one control, so the parts that show that control are left out.
const gate = ".gate, .water, .penstock, .sluice"
const heaters = ".heaters"

// Both make the same `moves`, and at the minute `fork` each makes its own, if it has one. A move is
// a setting of the gate, or a key. The same streets are dark in both, up to the minute `end`. With
// `takeOver`, the evening is played out, and what's compared is a practice from that minute.
const pairs = [
  { what: "nearly in tune", control: gate, flat: 54, sharp: 58, end: 3 },
  { what: "48 and 60 Hz, on both sides of 7:10", control: gate, sharp: 100, end: 11 },
  { what: "a practice, at 48 and 60 Hz", control: gate, sharp: 100, takeOver: 9, end: 11 },
  { what: "the same water", control: heaters, moves: { 0: 47 }, sharp: "h", end: 4 },
  { what: "only the hall lit", control: gate, moves: { 0: 0 }, fork: 3, flat: 10, sharp: 100, end: 6 },
  { what: "every street dark", control: gate, moves: { 0: 0 }, fork: 6, sharp: 100, end: 9 },
  {
    what: "saws and the diesel, after a cut",
    day: "Saturday",
    control: heaters,
    moves: { 0: "d", 5: 30 },
    fork: 11,
    sharp: "h",
    end: 14,
  },
]

// This runs in the page. It returns the markup, less what's allowed to tell flat from sharp.
function look(control) {
  const page = document.documentElement.cloneNode(true)
  for (const part of page.querySelectorAll(control)) part.remove()
  for (const part of page.querySelectorAll(".hour-hand, .minute-hand, .wheel")) {
    part.removeAttribute("transform")
  }

  const caption = page.querySelector(".island figcaption")
  if (/^At 7:[1-5]0 /.test(caption.textContent)) caption.querySelector("b").textContent = ""
  return {
    time: page.querySelector("time").textContent,
    isGlaring: page.querySelector(".pianist ellipse") !== null,
    tags: page.outerHTML.split(/(?=<)/),
  }
}

async function make(page, move) {
  if (typeof move === "number") await setGate(page, move)
  if (typeof move === "string") await page.press(move)
}

async function pressAndSee(page, key, selector) {
  await page.press(key)
  await eventually(`${key} has brought up ${selector}`, () =>
    page.run(it => document.querySelector(it) !== null, selector))
}

// Returns the page at each quarter of a minute that's compared, and three ways at the end.
async function play(open, { day = "Monday", control, moves = {}, fork = 0, takeOver, end }, ownMove) {
  const page = await open(holdTheIsland)
  await eventually(`there's a card for ${day}`, () => page.run(wanted => {
    const card = [...document.querySelectorAll(".evening b")].find(it => it.textContent === wanted)
    card?.click()
    return card !== undefined
  }, day))
  await click(page, "Play by ear")
  await page.run(() => passFrames(0))
  for (let minute = 0; minute < fork; minute++) {
    await make(page, moves[minute])
    await page.run(() => passFrames(12))
  }

  await make(page, moves[fork])
  await make(page, ownMove)
  if (takeOver) {
    await playToTheReport(page)
    await waitOutTheReport()
    await lookAt(page, takeOver * 60)
    await click(page, "Take over by ear")
    await page.run(() => passFrames(0))
  }

  const along = []
  while (along.length < (end - (takeOver ?? fork)) * 4) {
    await page.run(() => passFrames(3))
    along.push(await page.run(look, control))
  }

  await pressAndSee(page, "p", "dialog[open]")
  const paused = await page.run(look, control)
  await pressAndSee(page, "p", ".playing-screen")
  await pressAndSee(page, "t", ".dial")
  const mains = await page.run(() => parseFloat(document.querySelector(".figure").textContent))
  await pressAndSee(page, "t", ".towel")
  const coveredAgain = await page.run(look, control)
  await page.close()
  return { mains, along, atTheEnd: [along.at(-1), paused, coveredAgain] }
}

function expectAlike(what, flat, sharp) {
  const at = flat.tags.findIndex((tag, i) => tag !== sharp.tags[i])
  if (at < 0) return
  throw new Error(`With ${what}, at ${flat.time}: flat has ${flat.tags[at]}, and sharp ${sharp.tags[at]}`)
}

await withSite(process.env.SITE, async open => {
  for (const pair of pairs) {
    const flat = await play(open, pair, pair.flat)
    const sharp = await play(open, pair, pair.sharp)
    if (!(flat.mains < 50 && sharp.mains > 50)) {
      throw new Error(`With ${pair.what}, the mains ended at ${flat.mains} and ${sharp.mains} Hz`)
    }

    // The hall may show that it's out of tune, and along the way one of the two gets there first.
    flat.along.forEach((seen, i) => {
      if (seen.isGlaring === sharp.along[i].isGlaring) expectAlike(pair.what, seen, sharp.along[i])
    })
    flat.atTheEnd.forEach((seen, i) => expectAlike(pair.what, seen, sharp.atTheEnd[i]))
    console.log(`ok: with ${pair.what}, ${flat.mains} Hz looks like ${sharp.mains} Hz`)
  }
})
