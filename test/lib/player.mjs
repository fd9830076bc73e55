// Plays the built site in Chromium, for what a page test can't do to a browser. The game's clock
// moves only when `pass` is called, so a recorded route plays exactly.
import { spawn } from "node:child_process"
import { once } from "node:events"
import { mkdtemp, readFile, rm } from "node:fs/promises"
import { createServer } from "node:http"
import { tmpdir } from "node:os"
import { join } from "node:path"

const whisperTicks = 80
const contentTypes = { html: "text/html", js: "text/javascript", css: "text/css" }
const routes = await readFile(new URL("../../site/src/routes.tests", import.meta.url), "utf8")

// A leg's keys are in the last column of its row in routes.tests.
function keysOf(leg) {
  const row = routes.match(new RegExp(`^ +${leg} +\\|.*"(.+)"$`, "m"))
  if (!row) throw new Error(`routes.tests has no leg named ${leg}`)
  return row[1]
}

async function serveSite() {
  const server = createServer(async (request, response) => {
    const path = request.url === "/" ? "/index.html" : request.url
    const body = await readFile(join(process.env.SITE, path)).catch(() => null)
    const type = contentTypes[path.split(".").pop()] ?? "text/plain"
    response.writeHead(body ? 200 : 404, { "content-type": type }).end(body)
  })

  await once(server.listen(0, "127.0.0.1"), "listening")
  return server
}

// Returns a function that sends a DevTools command, and waits for its result.
function connect(chromium) {
  const waiting = new Map()
  let lastId = 0, unread = ""
  chromium.stdio[4].setEncoding("utf8").on("data", text => {
    const messages = (unread + text).split("\0")
    unread = messages.pop()
    for (const message of messages.map(JSON.parse)) waiting.get(message.id)?.(message)
  })

  return async (method, params = {}, sessionId) => {
    const id = ++lastId
    chromium.stdio[3].write(JSON.stringify({ id, method, params, sessionId }) + "\0")
    const { result, error } = await new Promise(resolve => waiting.set(id, resolve))
    waiting.delete(id)
    if (error) throw new Error(`${method}: ${error.message}`)
    return result
  }
}

// This runs in the page, before the game. Painting is slow, so the stage gets none while ticks
// pass. A frame of no ticks paints it, and moves nothing.
function takeOverFrames() {
  let waiting = [], now = 0
  window.requestAnimationFrame = callback => waiting.push(callback)
  window.passTicks = async ticks => {
    const pen = document.querySelector(".stage").getContext("2d")
    for (const name of ["fill", "fillRect", "drawImage"]) {
      if (ticks > 0) pen[name] = () => {}
      else delete pen[name]
    }

    do {
      const step = Math.min(ticks, 5)
      ticks -= step
      now += step * 1000 / 60
      for (const callback of waiting.splice(0)) callback(now)
      await new Promise(resolve => setTimeout(resolve))
    } while (ticks > 0)

    // These go by the real clock, and nothing should be measured in mid-slide.
    for (const animation of document.getAnimations()) animation.finish()
  }
}

// This is put in the page too. It's true if nothing cuts off or covers any side of an element.
function isInView(element) {
  const { left, top, right, bottom } = element.getBoundingClientRect()
  const [x, y] = [(left + right) / 2, (top + bottom) / 2]
  return [[left + 1.5, y], [right - 1.5, y], [x, top + 1.5], [x, bottom - 1.5]]
    .every(point => element.contains(document.elementFromPoint(...point)))
}

class Player {
  constructor(send) { this.send = send }

  // Calls a function in the page.
  async ask(question, ...values) {
    const expression = `(${question})(...${JSON.stringify(values)})`
    const { result, exceptionDetails } =
      await this.send("Runtime.evaluate", { expression, awaitPromise: true, returnByValue: true })
    if (exceptionDetails) throw new Error(result.description)
    return result.value
  }

  pass(ticks) { return this.ask(ticks => passTicks(ticks), ticks) }

  texts(selector) {
    return this.ask(css => [...document.querySelectorAll(css)].map(it => it.textContent), selector)
  }

  async resize(width, height) {
    const device = { width, height, deviceScaleFactor: 1, mobile: false }
    await this.send("Emulation.setDeviceMetricsOverride", device)
  }

  async press(label) {
    await this.ask(label => [...document.querySelectorAll("button")].findLast(button => {
      return (button.ariaLabel ?? button.textContent).startsWith(label)
    }).click(), label)
    await this.pass(0)
  }

  // Half a tick keeps each later frame well clear of the ticks.
  async begin(street) {
    await this.press("Streets")
    await this.press(street)
    await this.pass(0.5)
  }

  async hold(code, isDown) {
    if (this[code] === isDown) return
    this[code] = isDown
    const type = isDown ? "keyDown" : "keyUp"
    await this.send("Input.dispatchKeyEvent", { type, code, key: code })
  }

  // Plays these legs in turn. Each has to end in a chair, where this waits out the whisper.
  async playLegs(...legs) {
    for (const run of legs.flatMap(leg => `${keysOf(leg)} n${whisperTicks}`.split(" "))) {
      await this.hold("ArrowLeft", "lL".includes(run[0]))
      await this.hold("ArrowRight", "rR".includes(run[0]))
      await this.hold("ArrowUp", "LNR".includes(run[0]))
      await this.pass(Number(run.slice(1)))
    }
  }
}

// Opens the game with its decorations standing still, in a browser that lasts while `play` runs.
export async function withGame(flags, play) {
  const server = await serveSite()
  const profile = await mkdtemp(join(tmpdir(), "mayor-"))
  const chromium = spawn(process.env.CHROME_PATH ?? "chromium", [
    "--headless", "--remote-debugging-pipe", `--user-data-dir=${profile}`, ...flags,
    ...(process.getuid() === 0 ? ["--no-sandbox"] : []),
  ], { stdio: ["ignore", "ignore", "ignore", "pipe", "pipe"] })

  const send = connect(chromium)
  try {
    const { targetId } = await send("Target.createTarget", { url: "about:blank" })
    const { sessionId } = await send("Target.attachToTarget", { targetId, flatten: true })
    const player = new Player((method, params) => send(method, params, sessionId))
    await player.send("Page.enable")
    await player.send("Page.addScriptToEvaluateOnNewDocument", {
      source: `(${takeOverFrames})(); ${isInView}`,
    })

    await player.send("Emulation.setEmulatedMedia", {
      features: [{ name: "prefers-reduced-motion", value: "reduce" }],
    })

    await player.send("Page.navigate", { url: `http://127.0.0.1:${server.address().port}/` })
    await until("the title shows", async () => (await player.texts("button")).length > 0)
    await player.pass(0)
    await play(player, send)
  } finally {
    send("Browser.close")
    await once(chromium, "exit")
    server.close()
    await rm(profile, { recursive: true, force: true, maxRetries: 5 })
  }
}

export async function until(what, isSo) {
  const deadline = Date.now() + 60_000
  while (!await isSo()) {
    if (Date.now() > deadline) throw new Error(`a minute wasn't enough to see that ${what}`)
    await new Promise(resolve => setTimeout(resolve, 200))
  }
}

// Begins Paper Screen Court, sits with Nye, Hob and Pao, and then goes round Hob and Pao again.
export async function goRound(player, moreRounds) {
  await player.begin("7. Paper Screen Court")
  await player.playLegs("ghost_at_nye", "toast_at_hob", "ghost_at_pao")
  for (let round = 0; round < moreRounds; round++) {
    await player.playLegs("toast_at_hob_again", "ghost_at_pao")
  }
}
