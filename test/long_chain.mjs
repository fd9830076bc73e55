#!/usr/bin/env node
// Plays chains that would take a page test many minutes, and reads their cards.
import assert from "node:assert/strict"
import { goRound, withGame } from "./lib/player.mjs"

const asGoat = ["goat_at_shen", "goat_through_paper_screen_court"]
const asGhost = ["ghost_through_paper_screen_court"]
const shortened =
  "goat → ghost → toast → ghost → toast → ghost → … → ghost → toast → ghost → toast → ghost → goat"

// This runs in the page. The road is 530 of the painting's 800 units from its top.
function faultsOfCard() {
  const stage = document.querySelector(".stage").getBoundingClientRect()
  const card = document.querySelector(".parade-card"), buttons = [...card.querySelectorAll("button")]
  const road = Math.floor(stage.top + stage.height * 530 / 800)
  return [
    (stage.top < 0 || stage.height < 150) && "the parade has no room",
    road > card.getBoundingClientRect().top && "the card hides the parade",
    (buttons.length !== 4 || !buttons.every(isInView)) && "a button is out of view",
  ].filter(Boolean)
}

await withGame([], async player => {
  async function expectCard(moreRounds, wayOut, words, lineCount) {
    await goRound(player, moreRounds)
    await player.playLegs(...wayOut)
    for (const [width, height] of [[320, 568], [568, 320]]) {
      await player.resize(width, height)
      assert.deepEqual(await player.ask(faultsOfCard), [])
      assert.deepEqual(await player.texts(".words"), [words])
      await player.press("Gossip")
      assert.equal((await player.texts(".chain button")).length, lineCount)
      assert.ok(await player.ask(() => isInView(document.querySelector(".chain li:last-child"))))
      await player.press("Close")
    }
  }

  await player.resize(320, 568)
  await expectCard(45, asGoat, shortened, 95)
  await expectCard(5, asGoat, shortened, 15)
  await expectCard(5, asGhost, "goat → ghost" + " → toast → ghost".repeat(6), 14)
})
