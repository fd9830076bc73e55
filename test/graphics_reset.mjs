#!/usr/bin/env node
// Ends Chromium's GPU process, as a driver's reset would, and expects the same picture afterward.
// It compares the whole window, on every screen and sheet, so no canvas is left out.
import assert from "node:assert/strict"
import { until, withGame } from "./lib/player.mjs"

// These give a machine with no graphics card an accelerated canvas, which is the kind that's lost.
const flags = [
  "--enable-gpu", "--use-gl=angle", "--use-angle=swiftshader", "--enable-unsafe-swiftshader",
  "--ignore-gpu-blocklist", "--enable-gpu-rasterization", "--disable-gpu-process-crash-limit",
]

await withGame(flags, async (player, browser) => {
  async function picture() {
    await player.pass(0)
    return (await player.send("Page.captureScreenshot")).data
  }

  async function resetGraphics() {
    await player.ask(() => {
      window.wasLost = false
      document.addEventListener("contextlost", () => { wasLost = true }, { capture: true })
    })

    await browser("Browser.crashGpuProcess")
    await until("the canvas is lost", () => player.ask(() => wasLost))
  }

  async function expectToComeBack(scene) {
    const before = await picture()
    await resetGraphics()
    await until(`${scene} comes back`, async () => await picture() === before)
    return before
  }

  await player.resize(568, 320)
  await expectToComeBack("the title")

  // Picking a line cuts the view to that chair, so it always gives the same picture.
  async function returnToOldWen() {
    await player.press("Gossip")
    const lines = await player.texts(".lines button")
    assert.deepEqual(lines, ["The start: goat", "Old Wen: goat → boat"])
    await player.press("Old Wen")
  }

  await player.begin("1. Lather Lane")
  await player.follow("R35 r5 R10 r15 R110 l1")
  await returnToOldWen()
  const street = await expectToComeBack("the street")
  await player.hold("ArrowRight", true)
  await player.pass(30)
  await player.hold("ArrowRight", false)
  await returnToOldWen()
  assert.ok(await picture() === street, "moving leaves no trail")

  await player.press("Gossip")
  const gossip = await expectToComeBack("the gossip")
  await player.press("Close")
  await resetGraphics()
  await player.press("Gossip")
  await until("a map opened in mid-reset is painted", async () => await picture() === gossip)
  await player.press("Close")

  await player.pass(0.5)
  await player.follow("r145 l2", "R210 l1", "R250 r5")
  assert.deepEqual(await player.texts(".chain"), ["goat → boat → coat → note"])
  await expectToComeBack("the parade")
  await player.press("Streets")
  const album = await player.ask(() => localStorage.album)
  assert.equal((await player.texts("canvas.stamp")).length, 1)
  await expectToComeBack("the list of streets")
  assert.equal(await player.ask(() => localStorage.album), album)
})
