#!/usr/bin/env node
// Plays the built site in Chromium, and measures the sound that reaches the loudspeakers. A page
// test can't hear the audio thread, so this is what checks web_audio.stet.
import { withSite } from "./support/chromium.mjs"
import { listen, loudestBurst, tapTheLoudspeakers } from "./support/ear.mjs"
import {
  click, eventually, holdTheIsland, lookAt, playToTheReport, setGate, waitOutTheReport,
} from "./support/playing.mjs"

async function expectSound(page, what, isRight) {
  await eventually(what, async () => {
    const ears = await listen(page)
    return ears.length === 2 && ears.every(isRight)
  })
  console.log(`ok: ${what}`)
}

const isSilent = heard => heard.peak < 0.0001

// The hum is at twice the mains' frequency. Monday's round keeps coming back to the G that's two
// octaves higher, where a singer is louder than the hum's overtone, and the piano's is at 400 Hz.
async function expectRehearsalAt(page, mains) {
  await expectSound(page, `the hum follows ${mains} Hz`, heard => heard.hasNote(2 * mains, 0.015))
  await expectSound(page, `the choir follows ${mains} Hz`, heard => heard.strength(8 * mains) > 0.025)
  await expectSound(page, `the piano ignores ${mains} Hz`, heard => heard.hasNote(400, 0.015))
}

// Sets the gate, and plays until the meter's reading will do. Returns that reading.
async function driveTheMains(page, gate, willDo) {
  await setGate(page, gate)

  let mains
  await eventually(`the gate at ${gate}% has moved the meter`, async () => {
    await page.run(() => passFrames(4))
    mains = await page.run(() => parseFloat(document.querySelector(".figure").textContent))
    return willDo(mains)
  })
  return mains
}

async function hearTheSamples(page) {
  await click(page, "Too little power")
  await expectRehearsalAt(page, 48.5)
  await click(page, "Too much")
  await expectRehearsalAt(page, 51.5)
  await click(page, "Too much")
  await expectSound(page, "a stopped sample is silent", isSilent)
}

async function hearAnEvening(page) {
  await click(page, "Play with the meters")
  const sharp = await driveTheMains(page, 100, mains => mains > 52)
  await expectRehearsalAt(page, sharp)

  await click(page, "Mute")
  await expectSound(page, "a muted page is silent", isSilent)
  const flat = await driveTheMains(page, 30, mains => mains < 48)
  await expectSound(page, "it stays silent as the mains move", isSilent)
  await click(page, "Unmute")
  await expectRehearsalAt(page, flat)

  // A phone suspends the sound of a page that's out of sight.
  await click(page, "Pause")
  await expectSound(page, "a paused page is silent", isSilent)
  await page.run(() => tap.context.suspend())
  await click(page, "Carry on")
  await expectRehearsalAt(page, flat)
}

// Nothing else is as loud at the highest of a breaker's notes.
const hearsABreaker = async page => await loudestBurst(page, 2210) > 0.03

async function hearTheEveningAgain(page) {
  await click(page, "Play by ear")
  await playToTheReport(page)
  await waitOutTheReport()
  await lookAt(page, 16 * 60)
  await click(page, "Listen from here")
  await expectRehearsalAt(page, 48.13)

  // A breaker is over in a moment, so a busy machine may need another try to catch it.
  await eventually("a breaker sounds as time runs through 7:16:19", async () => {
    await lookAt(page, 16 * 60 + 10)
    await page.run(() => passFrames(0).then(() => passFrames(2)))
    return hearsABreaker(page)
  })

  await lookAt(page, 43 * 60)
  if (await hearsABreaker(page)) throw new Error("A breaker sounded for a jump")
  await expectSound(page, "the hum follows the jump", heard => heard.hasNote(2 * 46.83, 0.015))
  await click(page, "Stop listening")
  await expectSound(page, "it falls quiet", isSilent)

  // This is the bell's minor third.
  await lookAt(page, 3600)
  if (await loudestBurst(page, 476) > 0.0001) throw new Error("The bell rang for a jump")
  await lookAt(page, 3590)
  await click(page, "Listen from here")
  await page.run(() => passFrames(0).then(() => passFrames(2)))
  await expectSound(page, "the bell rings as time runs up to eight", heard => heard.hasNote(476, 0.001))
}

// A page test can only make a capital with Shift, which is a different shortcut.
async function pauseWithCapsLock(page) {
  await click(page, "Play with the meters")
  await expectSound(page, "the evening has begun", heard => heard.hasNote(100, 0.015))
  await page.press("P")
  await expectSound(page, "a capital P pauses", isSilent)
  await page.press("P")
  await expectSound(page, "a capital P carries on", heard => heard.hasNote(100, 0.015))
}

async function expectWarning(page, isShown) {
  const warning = "This browser wouldn't make the sound. You can still play by the meters."
  const wanted = isShown ? warning : ""
  await eventually(`the page's warning is "${wanted}"`, async () => wanted === await page.run(() =>
    [...document.querySelectorAll("[role=alert]")].map(alert => alert.textContent).join("")))
}

// This runs in the page. A browser may refuse the sound for a while, as during a phone call.
function refuseWhileBusy() {
  window.isBusy = true
  const resume = AudioContext.prototype.resume
  AudioContext.prototype.resume = async function () {
    if (!window.isBusy) return resume.call(this)
    await this.suspend()
    throw new DOMException("The loudspeaker is busy", "InvalidStateError")
  }
}

// Each of the browser's two answers follows each, and the warning shows just when there's no sound.
async function hearAgainAfterARefusal(page) {
  await click(page, "Play with the meters")
  await expectWarning(page, true)
  for (const isBusy of [true, false, false, true, false]) {
    await page.run(it => { window.isBusy = it }, isBusy)
    await click(page, "Pause")
    await click(page, "Carry on")
    if (isBusy) await eventually("the sound has stopped", async () => !(await listen(page)).length)
    else await expectSound(page, "the sound is back", heard => heard.hasNote(100, 0.015))
    await expectWarning(page, isBusy)
  }
}

// These run in the page. The second is how a browser treats a site that has no https.
function withNoWebAudio() { delete window.AudioContext }
function withNoAudioThread() { delete BaseAudioContext.prototype.audioWorklet }

async function playByTheMeters(page) {
  await click(page, "Play with the meters")
  await expectWarning(page, true)
  await click(page, "Pause")
  await click(page, "Carry on")
  await driveTheMains(page, 100, mains => mains > 50.5)
  await expectWarning(page, true)
}

await withSite(process.env.SITE, async open => {
  for (const [play, ...setups] of [
    [hearTheSamples, tapTheLoudspeakers],
    [hearAnEvening, tapTheLoudspeakers],
    [hearTheEveningAgain, tapTheLoudspeakers],
    [pauseWithCapsLock, tapTheLoudspeakers],
    [hearAgainAfterARefusal, tapTheLoudspeakers, refuseWhileBusy],
    [playByTheMeters, withNoWebAudio],
    [playByTheMeters, withNoAudioThread],
  ]) {
    console.log([play, ...setups].map(it => it.name).join(", "))
    const page = await open(holdTheIsland, ...setups)
    await play(page)
    await page.close()
  }
})
