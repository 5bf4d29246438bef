// What the scripts share for playing the page.
import { setTimeout as sleep } from "node:timers/promises"

// The browser runs in real time, so each check waits for what it expects, and not for a fixed while.
export async function eventually(what, isSo) {
  const deadline = Date.now() + 60_000
  while (!(await isSo())) {
    if (Date.now() > deadline) throw new Error(`Gave up waiting until ${what}`)
    await sleep(50)
  }
}

export function click(page, label) {
  return eventually(`there's a button for "${label}"`, () => page.run(wanted => {
    const button = [...document.querySelectorAll("button")]
      .find(it => (it.ariaLabel ?? it.textContent) === wanted)
    button?.click()
    return button !== undefined
  }, label, { userGesture: true }))
}

export function setGate(page, gate) {
  return page.run(percent => {
    const slider = document.querySelector("[aria-label='Water gate']")
    slider.value = percent
    slider.dispatchEvent(new Event("input", { bubbles: true }))
  }, gate)
}

// This doesn't wait for the screen between frames, which would take twelve seconds.
export async function playToTheReport(page) {
  await page.run(() => { window.isRushing = true })
  await eventually("the report is up", () => page.run(() => document.querySelector(".report") !== null))
  await page.run(() => { window.isRushing = false })
}

// A report takes no click for its first two seconds.
export const waitOutTheReport = () => sleep(2100)

// Returns where a second is on the report's strip, which it brings into view.
export function placeOf(page, second) {
  return page.run(share => {
    const plot = document.querySelector(".plot")
    plot.scrollIntoView({ block: "nearest" })
    const box = plot.getBoundingClientRect()
    return { x: box.x + box.width * share, y: box.y + box.height / 2 }
  }, second / 3600)
}

export async function lookAt(page, second) {
  const place = await placeOf(page, second)
  for (const type of ["mousePressed", "mouseReleased"]) await page.mouse(type, place)
  await eventually(`the moment is ${second} s past seven`, async () =>
    second === await page.run(() => Number(document.querySelector(".pen").ariaValueNow)))
}

// This runs in the page. The frames' time moves only while the script lets it, so the island holds
// still to be listened to, and the music runs on.
export function holdTheIsland() {
  const request = window.requestAnimationFrame.bind(window)
  let now = 0
  window.requestAnimationFrame = callback =>
    window.isRushing ? setTimeout(() => callback(now += 250)) : request(() => callback(now))
  window.passFrames = async count => {
    for (let frame = 0; frame < count + 2; frame++) {
      if (frame < count) now += 250
      await new Promise(request)
    }
  }
}
