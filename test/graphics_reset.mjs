#!/usr/bin/env node
// Ends Chromium's GPU process, as a driver's reset would, and expects the same picture afterward.
import assert from "node:assert/strict"
import { until, withGame } from "./lib/player.mjs"

// These give a machine with no graphics card an accelerated canvas, which is the kind that's lost.
const flags = [
  "--enable-gpu", "--use-gl=angle", "--use-angle=swiftshader", "--enable-unsafe-swiftshader",
  "--ignore-gpu-blocklist", "--enable-gpu-rasterization", "--disable-gpu-process-crash-limit",
]

await withGame(flags, async (player, browser) => {
  async function picture() {
    await player.pass(0)
    return (await player.send("Page.captureScreenshot")).data
  }

  async function resetGraphics() {
    await player.ask(() => {
      window.wasLost = false
      document.addEventListener("contextlost", () => { wasLost = true }, { capture: true })
    })

    await browser("Browser.crashGpuProcess")
    await until("the canvas is lost", () => player.ask(() => wasLost))
  }

  async function expectToComeBack(scene) {
    const before = await picture()
    await resetGraphics()
    await until(`${scene} comes back`, async () => await picture() === before)
  }

  // The GPU is drawn in software, so a route is played in a tiny window.
  async function follow(...legs) {
    await player.resize(160, 160)
    await player.follow(...legs)
    await player.resize(700, 600)
  }

  await player.begin("1. Lather Lane")
  await follow("R35 r5 R10 r15 R110 l1")
  await expectToComeBack("the street")
  await player.press("Gossip")
  assert.deepEqual(await player.texts(".lines button"), ["The start: goat", "Old Wen: goat → boat"])
})
