#!/usr/bin/env node
// Ends Chromium's GPU process, as a driver's reset would, and expects the same picture afterward.
// It compares the whole window, on every screen and sheet, so no canvas is left out.
import assert from "node:assert/strict"
import { until, withGame } from "./lib/player.mjs"

// These give a machine with no graphics card an accelerated canvas, which is the kind that's lost.
const flags = [
  "--enable-gpu", "--use-gl=angle", "--use-angle=swiftshader", "--enable-unsafe-swiftshader",
  "--ignore-gpu-blocklist", "--enable-gpu-rasterization", "--disable-gpu-process-crash-limit",
]

// The GPU doesn't always round a soft edge's color the same way, out of 255.
const rounding = 2

// This runs in the page, which can read a PNG.
async function greatestDifference(...pictures) {
  const [one, other] = await Promise.all(pictures.map(async png => {
    const bytes = Uint8Array.from(atob(png), it => it.charCodeAt())
    const image = await createImageBitmap(new Blob([bytes]))
    const { width, height } = image
    const pen = new OffscreenCanvas(width, height).getContext("2d", { willReadFrequently: true })
    pen.drawImage(image, 0, 0)
    return pen.getImageData(0, 0, width, height).data
  }))

  return one.reduce((most, value, at) => Math.max(most, Math.abs(value - other[at])), 0)
}

await withGame(flags, async (player, browser) => {
  async function picture() {
    await player.pass(0)
    return (await player.send("Page.captureScreenshot")).data
  }

  async function shows(earlier) {
    return await player.ask(greatestDifference, earlier, await picture()) <= rounding
  }

  async function resetGraphics() {
    await player.ask(() => {
      window.wasLost = false
      document.addEventListener("contextlost", () => { wasLost = true }, { capture: true })
    })

    await browser("Browser.crashGpuProcess")
    await until("the canvas is lost", () => player.ask(() => wasLost))
  }

  async function expectToComeBack(scene) {
    const before = await picture()
    await resetGraphics()
    await until(`${scene} comes back`, () => shows(before))
    return before
  }

  await player.resize(568, 320)
  await expectToComeBack("the title")

  // Picking a line cuts the view to that chair, so it always gives the same picture.
  async function returnToOldWen() {
    await player.press("Gossip")
    const lines = await player.texts(".chain button")
    assert.deepEqual(lines, ["The start: goat", "Old Wen: goat → boat"])
    await player.press("Old Wen")
  }

  await player.begin("1. Lather Lane")
  await player.playLegs("boat_at_wen")
  await returnToOldWen()
  const street = await expectToComeBack("the street")
  await player.hold("ArrowRight", true)
  await player.pass(30)
  await player.hold("ArrowRight", false)
  await returnToOldWen()
  assert.ok(await shows(street), "moving leaves no trail")

  await player.press("Gossip")
  const gossip = await expectToComeBack("the gossip")
  await player.press("Close")
  await resetGraphics()
  await player.press("Gossip")
  await until("a map opened in mid-reset is painted", () => shows(gossip))
  await player.press("Close")

  await player.pass(0.5)
  await player.playLegs("coat_at_osric", "note_at_bo", "note_through_lather_lane")
  assert.deepEqual(await player.texts(".words"), ["goat → boat → coat → note"])
  await expectToComeBack("the parade")
  await player.press("Streets")
  const album = await player.ask(() => localStorage.album)
  assert.equal((await player.texts("canvas.stamp")).length, 1)
  await expectToComeBack("the directory")
  assert.equal(await player.ask(() => localStorage.album), album)
})
