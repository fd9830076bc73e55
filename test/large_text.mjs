#!/usr/bin/env node
// Changes the browser's font size, and measures the bar and the gossip.
import assert from "node:assert/strict"
import { goRound, withGame } from "./lib/player.mjs"

// This function and the next run in the page, and list what's wrong.
function faultsOfBar() {
  const name = document.querySelector(".bar h1")
  const tools = [...document.querySelectorAll(".bar button")]
  const letters = document.createRange()
  letters.selectNodeContents(name)
  const lines = new Set([...letters.getClientRects()].map(box => box.top))
  const boxes = [name, ...tools].map(it => it.getBoundingClientRect())
  return [
    (lines.size > 1 || name.scrollWidth > name.clientWidth) && "the name isn't whole, on one line",
    (tools.length !== 8 || !tools.every(isInView)) && "a tool is out of view",
    tools.some(it => it.scrollWidth > it.clientWidth) && "a tool is squeezed",
    boxes.slice(1).some((box, at) => box.left < boxes[at].right - 1) && "the tools overlap",
  ].filter(Boolean)
}

function faultsOfGossip() {
  const lines = [...document.querySelectorAll(".chain button")]
  const canScrollTo = part => {
    part.scrollIntoView({ block: "nearest", inline: "nearest" })
    return isInView(part)
  }

  const canScrollToEachCornerOf = part => ["start", "end"].every(block => {
    return ["start", "end"].every(inline => {
      part.scrollIntoView({ block, inline })
      const box = part.getBoundingClientRect()
      const x = inline === "start" ? box.left + 2 : box.right - 2
      const y = block === "start" ? box.top + 2 : box.bottom - 2
      return part.contains(document.elementFromPoint(x, y))
    })
  })

  return [
    !isInView(document.querySelector("dialog header button")) && "Close is out of view",
    !isInView(lines.at(-1)) && "the latest line is out of view",
    !isInView(document.querySelector(".me")) && "you are out of view",
    lines.some(it => it.scrollWidth > it.clientWidth) && "a line is cut off",
    !lines.every(canScrollTo) && "a line can't be reached",
    ![...document.querySelectorAll(".strip li")].every(canScrollTo) && "a sign can't be reached",
    !canScrollToEachCornerOf(document.querySelector(".strip")) && "the map can't all be reached",
  ].filter(Boolean)
}

await withGame([], async player => {
  async function setUp(fontSize, width, height) {
    await player.send("Page.setFontSizes", { fontSizes: { standard: fontSize } })
    await player.resize(width, height)
    const actual = await player.ask(() => getComputedStyle(document.documentElement).fontSize)
    assert.equal(actual, `${fontSize}px`)
  }

  for (const width of [1280, 1024]) {
    await setUp(24, width, 600)
    await player.begin("3. Whistlers' Yard")
    await player.playLegs("note_at_hal", "boat_at_tam")
    assert.deepEqual(await player.texts(".bar h1"), ["3. Whistlers' Yard"])
    const faults = await player.ask(faultsOfBar)
    await player.press("Gossip")
    assert.equal((await player.texts(".chain button")).at(-1), "Twice-Told Tam: note → boat")
    assert.deepEqual([...faults, ...await player.ask(faultsOfGossip)], [])
    await player.press("Humming Hal: goat → note")
    assert.deepEqual(await player.texts(".advice strong, .news"), [
      "You are a note.", "Humming Hal whispers: “the mayor has a note.”",
    ])

    await player.press("Streets")
    await player.press("1. Lather Lane")
  }

  const faults = []
  const note = (where, found) => faults.push(...found.map(fault => `${where.join(" ")}: ${fault}`))
  const fontSizes = Array.from({ length: 16 }, (_, step) => 9 + step)

  // This street has the longest name, and "Unmute" is the longer label. The bar is at its tightest
  // where it begins to show more, so this finds each width at which a tool grows.
  await player.begin("7. Paper Screen Court")
  await player.press("Mute")
  for (const fontSize of fontSizes) {
    async function toolAt(width) {
      await setUp(fontSize, width, 1200)
      note([fontSize, width, 1200], await player.ask(faultsOfBar))
      return player.ask(() => document.querySelector(".bar button").offsetWidth)
    }

    async function narrowDown(low, lowTool, high, highTool) {
      if (lowTool === highTool || high - low === 1) return
      const middle = Math.floor((low + high) / 2), middleTool = await toolAt(middle)
      await narrowDown(low, lowTool, middle, middleTool)
      await narrowDown(middle, middleTool, high, highTool)
    }

    await narrowDown(1024, await toolAt(1024), 2880, await toolAt(2880))
  }

  // Small windows are drawn more often, since that's where the room runs out.
  let seed = 1
  const draw = (low, high) => {
    seed = seed * 48271 % 2147483647
    return low + Math.floor((seed / 2147483647) ** 3 * (high - low + 1))
  }

  async function tryWindows() {
    const drawn = Array.from({ length: 30 }, () => {
      return [24 - draw(0, 15), draw(1024, 2560), draw(600, 1440)]
    })

    for (const where of [...fontSizes.slice(7).map(it => [it, 1024, 600]), ...drawn]) {
      await setUp(...where)
      note(where, await player.ask(faultsOfBar))
      await player.press("Gossip")
      note(where, await player.ask(faultsOfGossip))
      await player.press("Close")
    }
  }

  // One chain is too long to show at once, and the other ends in a long line with a mark.
  await player.press("Streets")
  await player.press("1. Lather Lane")
  await goRound(player, 6)
  await tryWindows()
  await player.begin("3. Whistlers' Yard")
  await player.playLegs("note_at_hal", "boat_at_tam", "note_at_ko_from_tam")
  assert.equal((await player.texts(".notice")).length, 1)
  await player.send("Emulation.setTouchEmulationEnabled", { enabled: true })
  await tryWindows()
  assert.deepEqual(faults, [])
})
