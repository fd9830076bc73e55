#!/usr/bin/env node
// Changes the browser's font size, and measures the bar and the gossip.
import assert from "node:assert/strict"
import { withGame } from "./lib/player.mjs"

// This and the next run in the page, and list what's wrong.
function faultsOfBar() {
  const name = document.querySelector(".bar h1"), tools = [...document.querySelectorAll(".bar button")]
  const letters = document.createRange()
  letters.selectNodeContents(name)
  const lines = new Set([...letters.getClientRects()].map(box => box.top))
  const boxes = [name, ...tools].map(it => it.getBoundingClientRect())
  return [
    (lines.size > 1 || name.scrollWidth > name.clientWidth) && "the name isn't whole, on one line",
    (tools.length !== 8 || !tools.every(isInView)) && "a tool is out of view",
    tools.some(it => it.scrollWidth > it.clientWidth) && "a tool is squeezed",
    boxes.slice(1).some((box, at) => box.left < boxes[at].right - 1) && "the tools overlap",
  ].filter(Boolean)
}

function faultsOfGossip() {
  const lines = [...document.querySelectorAll(".lines button")]
  const canScrollTo = part => {
    part.scrollIntoView({ block: "nearest", inline: "nearest" })
    return isInView(part)
  }

  const canScrollToEachCornerOf = part => ["start", "end"].every(block => {
    return ["start", "end"].every(inline => {
      part.scrollIntoView({ block, inline })
      const box = part.getBoundingClientRect()
      const x = inline === "start" ? box.left + 2 : box.right - 2
      return part.contains(document.elementFromPoint(x, block === "start" ? box.top + 2 : box.bottom - 2))
    })
  })

  return [
    !isInView(document.querySelector("dialog header button")) && "Close is out of view",
    !isInView(lines.at(-1)) && "the latest line is out of view",
    !isInView(document.querySelector(".me")) && "you are out of view",
    lines.some(it => it.scrollWidth > it.clientWidth) && "a line is cut off",
    !lines.every(canScrollTo) && "a line can't be reached",
    ![...document.querySelectorAll(".strip li")].every(canScrollTo) && "a sign can't be reached",
    !canScrollToEachCornerOf(document.querySelector(".strip")) && "some of the map can't be reached",
  ].filter(Boolean)
}

await withGame([], async player => {
  async function setUp(fontSize, width, height) {
    await player.send("Page.setFontSizes", { fontSizes: { standard: fontSize } })
    await player.resize(width, height)
    assert.equal(await player.ask(() => getComputedStyle(document.documentElement).fontSize), `${fontSize}px`)
  }

  for (const width of [1280, 1024]) {
    await setUp(24, width, 600)
    await player.begin("3. Whistlers' Yard")
    await player.follow("r40", "R90 L20 N25 R105 l4")
    assert.deepEqual(await player.texts(".bar h1"), ["3. Whistlers' Yard"])
    const faults = await player.ask(faultsOfBar)
    await player.press("Gossip")
    assert.equal((await player.texts(".lines button")).at(-1), "Twice-Told Tam: note → boat")
    assert.deepEqual([...faults, ...await player.ask(faultsOfGossip)], [])
    await player.press("Humming Hal: goat → note")
    assert.deepEqual(await player.texts(".advice strong, .gossip"), [
      "You are a note.", "Humming Hal whispers: “the mayor has a note.”",
    ])

    await player.press("Streets")
    await player.press("1. Lather Lane")
  }
})
