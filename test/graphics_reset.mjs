#!/usr/bin/env node
// Restarts Chromium's graphics process under a still picture, which has to come back just as it
// was. A page test can't do that, so this drives the built site by the DevTools protocol.
import assert from "node:assert/strict"
import { spawn } from "node:child_process"
import { once } from "node:events"
import fs from "node:fs"
import http from "node:http"
import os from "node:os"
import path from "node:path"

// Each of these runs in the page, and leaves a picture to lose.
const pictures = {
  "the first screen": async () => {},
  "a tumble": async () => {
    await walk(80, 10)
    if (!document.querySelector(".verdict").innerText.includes("Tumbled on step 2")) {
      throw new Error("it didn't tumble on step 2")
    }
  },
  "a shadow": async () => {
    await walk(80, 10)
    await click("Try again")
  },
  "a moment of a replay": async () => {
    await walk(80, 10)
    await slide("Moment", 60)
  },
  "the editor": async () => {
    await click("Your stairs")
    await click("Edit stairs")
    await slide("Rise", 28)
  },
}

// This runs in the page before its own scripts.
function addHelpers() {
  window.frame = () => new Promise(requestAnimationFrame)
  window.until = async condition => { while (!condition()) await frame() }

  window.click = async label => {
    [...document.querySelectorAll("button")].find(it => it.innerText.trim() === label).click()
    await frame()
  }

  window.slide = async (name, value) => {
    const slider = document.querySelector(`input[aria-label="${name}"]`)
    slider.value = value
    slider.dispatchEvent(new Event("input", { bubbles: true }))
    await frame()
  }

  window.walk = async (arch, flick) => {
    await slide("Arch", arch)
    await slide("Flick", flick)
    await click("Let go")
    await until(() => document.querySelector(".verdict"))
  }

  // The picture is still once ten frames have painted nothing.
  let stillFrames = 0
  const fill = CanvasRenderingContext2D.prototype.fill
  CanvasRenderingContext2D.prototype.fill = function (...given) {
    stillFrames = 0
    fill.apply(this, given)
  }

  window.settle = async () => {
    for (stillFrames = 0; stillFrames < 10; stillFrames++) await frame()
  }

  // It reads a copy, since a canvas that's read from is taken off the graphics process.
  window.look = () => {
    const canvas = document.querySelector("canvas"), copy = document.createElement("canvas")
    Object.assign(copy, { width: canvas.width, height: canvas.height })
    copy.getContext("2d").drawImage(canvas, 0, 0)
    return { pixels: copy.toDataURL(), words: document.body.innerText }
  }
}

const types = { ".html": "text/html", ".js": "text/javascript", ".css": "text/css" }
const server = http.createServer((request, response) => {
  const file = path.join(process.env.SITE, request.url === "/" ? "index.html" : request.url)
  if (!fs.existsSync(file)) return response.writeHead(404).end()
  response.writeHead(200, { "content-type": types[path.extname(file)] ?? "text/plain" })
  response.end(fs.readFileSync(file))
})

// With no GPU, these still give the canvas to the graphics process.
const flags = [
  "--headless", "--remote-debugging-pipe", "--window-size=700,700", "--use-angle=swiftshader",
  "--enable-unsafe-swiftshader", "--ignore-gpu-blocklist", "--enable-gpu-rasterization",
  "--enable-gpu", ...(process.getuid() === 0 ? ["--no-sandbox"] : []),
]

// Each use has a browser of its own, since Chromium gives up on its graphics after a few crashes.
async function withBrowser(use) {
  const profile = fs.mkdtempSync(path.join(os.tmpdir(), "graphics-reset-"))
  const chromium = spawn(
    process.env.CHROME ?? process.env.CHROME_PATH ?? "chromium",
    [...flags, `--user-data-dir=${profile}`],
    { stdio: ["ignore", "ignore", "ignore", "pipe", "pipe"], timeout: 180_000 },
  )

  const ended = once(chromium, "close"), replies = []
  let unread = ""
  chromium.stdio[4].setEncoding("utf8").on("data", text => {
    const messages = (unread + text).split("\0")
    unread = messages.pop()
    for (const message of messages.map(it => JSON.parse(it))) replies[message.id]?.(message)
  })

  async function send(method, params, sessionId) {
    const reply = new Promise(resolve => replies.push(resolve))
    chromium.stdio[3].write(JSON.stringify({ id: replies.length - 1, method, params, sessionId }) + "\0")
    const { result, error } = await Promise.race([reply, ended.then(() => ({ error: "Chromium ended" }))])
    assert.ifError(error ?? result.exceptionDetails?.exception.description)
    return result
  }

  try {
    await use(send)
  } finally {
    await send("Browser.close").catch(() => {})
    await ended
    fs.rmSync(profile, { recursive: true, force: true, maxRetries: 5 })
  }
}

async function check(name, setUp, send) {
  const { targetId } = await send("Target.createTarget", { url: "about:blank" })
  const { sessionId } = await send("Target.attachToTarget", { targetId, flatten: true })
  const run = async code => {
    const params = { expression: `(${code})()`, awaitPromise: true, returnByValue: true }
    return (await send("Runtime.evaluate", params, sessionId)).result.value
  }

  await send("Page.enable", {}, sessionId)
  await send("Page.addScriptToEvaluateOnNewDocument", { source: `(${addHelpers})()` }, sessionId)
  await send("Page.navigate", { url: `http://127.0.0.1:${server.address().port}/` }, sessionId)
  await run(() => until(() => document.querySelector(".handle")))
  await run(setUp)

  for (const time of ["first", "second"]) {
    const before = await run(async () => {
      await settle()
      const canvas = document.querySelector("canvas")
      window.restored = new Promise(resolve => canvas.addEventListener("contextrestored", resolve))
      return look()
    })

    await send("Browser.crashGpuProcess")
    const after = await run(async () => {
      await restored
      await frame()
      await frame()
      return look()
    })

    assert.ok(after.pixels === before.pixels, `${name} didn't come back as it was, the ${time} time`)
    assert.equal(after.words, before.words)
  }

  console.log(`${name} came back`)
}

await once(server.listen(0, "127.0.0.1"), "listening")
try {
  for (const [name, setUp] of Object.entries(pictures)) {
    await withBrowser(send => check(name, setUp, send))
  }
} finally {
  server.close()
}
